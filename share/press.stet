// After an outage, a page takes an awaited call that's the same as its unanswered one for another
// try at that, even hours later, and the server only repeats its old reply. So a mutation that the
// page awaits, and that can be undone and asked for again, takes a Press, which makes each press a
// call of its own. The page's own retries have the same one, and are still saved only once.
//
// `features.move`, `people.set_role` and `people.set_disabled` need none, since the page doesn't
// await them, and so each of their calls is already its own. Give one a Press if you come to await
// it. src/lost_replies.tests asks for all three again.
//
// Nor do deleting, withdrawing or starting a round need one, since asking afresh names another id,
// time or round.

pub type Press = Int

pub fn new_press() -> Press { Random.below(1 << 50) }
