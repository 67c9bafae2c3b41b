// The first screen, which has the open round's results.
import icons { Icon }
import ../../share/scale { budget }
import ../../src/account
import ../../src/responses
import ../../src/results
import ./layout { Shell }
import ./repair_news { RateAgainNotice }
import ./response_status { response_status }
import ./round_notices { EarlyResultsNotice, NoResponsesYet, RespondAgainNotice }
import ./standings { RetiredList, Standings }

view ResultsScreen() at "/" in Shell {
  live found = await Server.results.all()
  live mine = await Server.responses.mine()
  live me = await Server.account.me()

  <title>"Repair list"</title>
  <header>
    <hgroup>
      <h1>"What to fix first"</h1>
      <p class="row">
        <span class="badge">"Round {@found.round}"</span>
        <span>
          "{@found.response_count.with_noun("response", "responses")} so far. Everyone gets {budget} points to spend."
        </span>
      </p>
    </hgroup>
    match response_status(@mine) {
      :from_earlier(_) => <a class="button primary" href="/respond">"Respond again"</a>
      :counted => <a class="button" href="/respond">"Change your response"</a>
      :no_response => if not @found.entries.is_empty() {
        <a class="button primary" href="/respond">"Spend your {budget} points"</a>
      }
    }
  </header>
  <RespondAgainNotice mine={@mine}/>
  <RateAgainNotice listed={@found.entries.map(entry => entry.feature)} mine={@mine}/>
  <EarlyResultsNotice results={@found}/>
  if @found.response_count == 0 and (@found.round > 1 or not @found.entries.is_empty()) {
    <NoResponsesYet round={@found.round}/>
  }
  if @found.entries.is_empty() {
    <div class="empty">
      <Icon name={icons.dumbbell}/>
      <p>"There's nothing to rate yet. The manager lists the features first."</p>
      if @me.is_manager {
        <a class="button primary" href="/features">"List your features"</a>
      }
    </div>
  } else if @found.response_count > 0 {
    <Standings results={@found}/>
  }
  <RetiredList retired={@found.retired}/>
}
