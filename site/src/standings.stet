// A round's repair list, chart and retired features, for the open round or a closed one.
// `closed_round` is none for the open one.
import ../../share/scale { top_mark }
import ../../src/results { Results, Retired }
import ./chart { Chart }
import ./figures { Bar, VerdictBadge, summary }
import ./highlights { Highlights }
import ./per_response { comparison }
import ./repair_news { StageStatus }

fn feature_address(id: Str, closed_round: Int?) -> Href {
  if closed_round is some(round) { "/rounds/{round}/{id}" } else { "/results/{id}" }
}

pub view Standings(results: Results, closed_round: Int? = none) {
  <Highlights entries={results.entries}/>
  <div class="columns results">
    <RepairList results={results} closed_round={closed_round}/>
    <Chart entries={results.entries}/>
  </div>
}

view RepairList(results: Results, closed_round: Int?) {
  live top_score = results.entries.first()?.tally.score else 0

  <section>
    <hgroup>
      <h2>"Repair list"</h2>
      <p>
        "The score is each member's points × how far their rating falls short of {top_mark}, added up."
      </p>
    </hgroup>
    <ol class="repairs">
      for entry in results.entries key entry.feature.id {
        <li class="verdict-{entry.verdict.name}">
          <span class="place">"{entry.place}"</span>
          <div class="row title">
            <a class="name" href={feature_address(entry.feature.id, closed_round)}>
              {entry.feature.wording.name}
            </a>
            <VerdictBadge verdict={entry.verdict}/>
            if entry.feature.news.stage is not :no_plans {
              <StageStatus stage={entry.feature.news.stage}/>
            }
          </div>
          <strong class="score">{entry.tally.score.with_commas()}</strong>
          <Bar value={entry.tally.score} most={@top_score}/>
          <small class="muted">{summary(entry.tally)}</small>
          if comparison(entry.tally, results) is some(text) {
            <span class="comparison">{text}</span>
          }
        </li>
      }
    </ol>
  </section>
}

pub view RetiredList(retired: List<Retired>, closed_round: Int? = none) {
  if retired.is_empty() { return }
  <section>
    <hgroup>
      <h2>"Retired features"</h2>
      if closed_round is none {
        <p>
          "These are no longer asked about. What a member said in this round stays until they respond again."
        </p>
      } else {
        <p>"These were no longer asked about when the round closed."</p>
      }
    </hgroup>
    <ul class="list retired">
      for it in retired key it.feature.id {
        <li>
          <div>
            <a class="name" href={feature_address(it.feature.id, closed_round)}>
              {it.feature.wording.name}
            </a>
            <small>{summary(it.tally)}</small>
          </div>
          <span>"Score {it.tally.score.with_commas()}"</span>
        </li>
      }
    </ul>
  </section>
}
