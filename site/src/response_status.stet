// Whether a member has a response, and whether it counts. The screens ask this, and don't work it
// out from `saved_at` and `saved_round`.
import ../../src/responses { MyResponse }

// Only a response that was saved in the open round is counted.
pub type ResponseStatus = no_response | from_earlier(round: Int) | counted

pub fn response_status(mine: MyResponse) -> ResponseStatus {
  round = mine.saved_round else return :no_response
  if round == mine.open_round { :counted } else { :from_earlier(round) }
}
