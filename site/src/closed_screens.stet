// A closed round's results, and each feature's own page, as they stood when it closed.
import icons { Icon }
import locale
import ../../src/rounds
import ./feature_figures { FeatureFigures }
import ./layout { Shell }
import ./standings { RetiredList, Standings }

view ClosedRoundScreen(round: Int) at "/rounds/{round}" in Shell {
  live found = await Server.rounds.one(round)
  live results = @found.results

  <title>"Round {round} (closed)"</title>
  <header>
    <hgroup>
      <h1>"Round {round}"</h1>
      <p>{@results.response_count.with_noun("response", "responses")}</p>
    </hgroup>
    <a class="button" href="/rounds"><Icon name={icons.arrow_left}/>"All rounds"</a>
  </header>
  <ClosedNotice round={round} closed_at={@found.closed_at}/>
  if @results.entries.is_empty() {
    <p class="empty">"Every feature had been retired by then."</p>
  } else {
    <Standings results={@results} closed_round={round}/>
  }
  <RetiredList retired={@results.retired} closed_round={round}/>
}

view ClosedFeatureScreen(round: Int, id: Text) at "/rounds/{round}/{id}" in Shell {
  live found = await Server.rounds.feature(round, id)

  <title>"{@found.detail.feature.wording.name} in Round {round} (closed)"</title>
  <ClosedNotice round={round} closed_at={@found.closed_at}/>
  <FeatureFigures detail={@found.detail} closed_round={round}/>
}

view ClosedNotice(round: Int, closed_at: Moment) {
  <p class="alert closed">
    <Icon name={icons.lock}/>
    <span>
      "Round {round} closed on {locale.moment_date(closed_at)}, and this is how things stood. "
      <a href="/">"See the live results"</a>
    </span>
  </p>
}
