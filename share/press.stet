// After an outage, a page takes a call that's the same as its unanswered one for another try at
// that, even hours later, and the server only repeats its old reply. So a mutation that can be
// undone and asked for again takes a Press, which makes each press a call of its own. The page's
// own retries have the same one, and are still saved only once.

pub type Press = Int

pub fn new_press() -> Press { Random.below(1 << 50) }
