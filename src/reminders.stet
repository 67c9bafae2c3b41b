// A manager reminds people to respond. Nothing here looks at who has responded, so that no reply
// can give it away. reminder_mail.stet spares those people later, where no manager can see.
import calls
import server/backend { After, Staff, Tx }
import ../share/press { Press }
import ./account_mail
import ./reminder_mail
import ./state { is_active, State }

// This returns `After`, since a transaction can't check the mail settings.
export mutation remind(_: Staff, id: Text, _press: Press = 0) -> After<OnePerson, ()> {
  account_mail.check_can_send()
  After(OnePerson { id })
}

data OnePerson { id: Text }

OnePerson is backend.Change {
  fn save(self, _: Staff, edit db: State, edit tx: Tx) {
    claim succeeds == (has_something_to_rate(old db) and is_active((old tx).members, @id))
    claim if succeeds { db.is_reminded(@id) }
    claim db.reminders.differs_only_at((old db).reminders, @id)
    claim changes_only_reminders(old db, db)

    check_something_to_rate(db)
    if not is_active(tx.members, @id) {
      fail calls.invalid("Only someone with an active account can be reminded.")
    }

    remind_once(edit db, edit tx, @id)
  }
}

export mutation remind_everyone(_: Staff, _press: Press = 0) -> After<Everyone, ()> {
  account_mail.check_can_send()
  After(Everyone {})
}

data Everyone {}

Everyone is backend.Change {
  fn save(self, _: Staff, edit db: State, edit tx: Tx) {
    claim succeeds == has_something_to_rate(old db)
    claim changes_only_reminders(old db, db)

    check_something_to_rate(db)
    for id in tx.members.list().items.map(member => member.id) {
      if is_active(tx.members, id) { remind_once(edit db, edit tx, id) }
    }
  }
}

spec fn has_something_to_rate(db: State) -> Bool {
  any id: Text { db.features.row(id)?.is_retired == false }
}

// So it changes no response, and nothing that the results are worked out from.
spec fn changes_only_reminders(before: State, after: State) -> Bool {
  identical(after, State { ..before, reminders: after.reminders })
}

fn check_something_to_rate(db: State) {
  if db.features.all().values().all(it => it.is_retired) {
    fail calls.invalid("There's no feature to rate, so nobody was reminded.")
  }
}

fn remind_once(edit db: State, edit tx: Tx, member_id: Str) {
  claim if (old db).is_reminded(member_id) { reminder_mail.queue never called }
  claim db.is_reminded(member_id)

  if db.is_reminded(member_id) { return }
  round = db.open_round()
  db.reminders.put(member_id, round)
  reminder_mail.queue(edit tx, member_id, round)
}
