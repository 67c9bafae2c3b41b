// What members are told about where the open round stands.
import icons { Icon }
import ../../src/responses { MyResponse }
import ../../src/results { Results }
import ./response_status { response_status }

pub view RespondAgainNotice(mine: MyResponse) {
  :from_earlier(round) = response_status(mine) else return

  <p class="alert primary">
    "Your response is from Round {round}. Please respond again, so that it counts in Round {mine.open_round}."
  </p>
}

pub view NoResponsesYet(round: Int) {
  <div class="empty">
    <Icon name={icons.coins}/>
    if round == 1 {
      <p>"Nobody has responded yet. The list and the chart appear with the first response."</p>
    } else {
      <p>"Nobody has responded yet in Round {round}."</p>
      <a class="button" href="/rounds/{round - 1}">"See the results of Round {round - 1}"</a>
    }
  </div>
}

pub view EarlyResultsNotice(results: Results) {
  previous = results.previous else return
  count = results.response_count

  if 0 < 2 * count < previous.response_count {
    <p class="alert warning">
      "Early results: {count.with_noun("response", "responses")} so far, against {previous.response_count.with_commas()} in Round {results.round - 1}."
    </p>
  }
}
