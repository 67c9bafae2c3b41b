// What members are told about where the open round stands.
import ../../src/responses { MyResponse }

// The round that the member's saved response is from, if that has closed.
pub fn earlier_round(mine: MyResponse) -> Int? {
  if mine.saved_round == mine.open_round { none } else { mine.saved_round }
}

pub view RespondAgainNotice(mine: MyResponse) {
  round = earlier_round(mine) else return

  <p class="alert primary">
    "Your response is from Round {round}. Please respond again, so that it counts in Round {mine.open_round}."
  </p>
}
