// Mails the reminders that managers have asked for. They wait in the store, so they outlast a
// restart or an outage of the relay.
import error
import json { Json }
import logging
import smtp
import server/backend { Tx }
import server/jobs
import server/mail
import server/members
import server/rules
import ./access
import ./account_mail
import ./mail_settings { Mailer }
import ./state { database, is_active, State }

data Reminder { member_id: Text, round: Int }

Reminder is Json { is_saved = true }

data Mails {}

Mails is jobs.Queue {
  name = "reminders"
  Value = Reminder
}

pub fn queue(edit tx: Tx, member_id: Str, round: Int) {
  Mails {}.add(edit tx, member_id, Reminder { member_id, round })
}

// A mail that may or may not have gone isn't sent again, so the rest are held back for a while. A
// shorter fault then loses only those that were already on their way.
const pause_length = 1m
const most_on_their_way = 8

// Runs until the server stops. `account_mail.send_links` logs what's wrong with the settings.
pub fn send_queued() {
  (mailer, site_url) = account_mail.read_settings() catch _ { return }

  // A manager can't ask a second time, so a mail is tried for as long as it's wanted.
  options = jobs.Options { give_up: :not_ever, max_concurrent: most_on_their_way }
  Mails {}.run_calls(database, :one_peer, job => send(mailer, site_url, job.value), options)
}

// If this fails, it's called again later.
fn send(mailer: Mailer, site_url: Href, reminder: Reminder) {
  if was_cut_short(reminder) {
    record_doubt("its last try was cut short")
    return
  }

  if not is_wanted(database.state(), database.members(), reminder) { return }
  put_off_if_paused()
  verdict = offer_to_relay(mailer, site_url, reminder)
  match verdict {
    :done(_) => {}
    :outcome_unknown(e) => record_doubt("{e}")
    :retry(_) | :busy(_) | :give_up(_, _) => try_again_later(reminder, verdict)
  }
}

// A try that ends either finishes the job or takes its hand-over back. So if one is on record as a
// try begins, an earlier try never ended, as when the server stopped just then.
fn was_cut_short(reminder: Reminder) -> Bool { is_mailed(database.state(), reminder) }

// The relay is sent the mail's last line only once that has been recorded. So a crash or a lost
// answer at that moment may lose the mail, but can't repeat it.
fn offer_to_relay(mailer: Mailer, site_url: Href, reminder: Reminder) -> error.Verdict<Text> {
  message = compose(mailer.sender, site_url, reminder)
  mail.try_send_smtp_if(mailer.relay, "", message, () => {
    database.change(rules.no_caller(), (db, tx) => hand_over(edit db, tx.members, reminder, tx.now))
  })
}

// For a mail that the relay certainly hasn't taken. This always fails, so that the job stays.
fn try_again_later(reminder: Reminder, verdict: error.Verdict<Text>) {
  undo_any_hand_over(reminder)

  // Another mail may have started a pause while this one was on its way, which `hand_over` obeys.
  // This one then waits just for the pause to end, and not as if the relay had failed.
  put_off_if_paused()
  jobs.require_sent(verdict)
}

// There's one only if the relay refused the mail after its last line. Asking first saves a change
// for each try that didn't get that far, as in an outage.
fn undo_any_hand_over(reminder: Reminder) {
  if not is_mailed(database.state(), reminder) { return }
  database.change(rules.no_caller(), (db, _) => take_back(edit db, reminder))
}

// The pause is saved before this try ends, so no other mail can take its place first.
fn record_doubt(reason: LogLine) {
  logging.warn("a reminder may not have gone, and won't be sent again: {reason}")
  database.change(rules.no_caller(), (db, tx) => pause(edit db, tx.now))
}

fn pause(edit db: State, now: Moment) {
  claim db.mail_paused_until >= now + 1m
  claim identical(db, State { ..old db, mail_paused_until: db.mail_paused_until })

  db.mail_paused_until = now + pause_length
}

fn put_off_if_paused() {
  left = database.state().mail_paused_until - Clock.now()
  if left > 0s { fail jobs.again_in(left) }
}

// Whether a hand-over of this reminder is on record. The relay may not have taken it.
fn is_mailed(db: State, reminder: Reminder) -> Bool {
  db.mailed.get(reminder.member_id) == reminder.round
}

// A mail that outlived its round would come on top of the next round's.
fn is_wanted(db: State, accounts: members.Members, reminder: Reminder) -> Bool {
  reminder.round == db.open_round()
    and not is_mailed(db, reminder)
    and is_active(accounts, reminder.member_id)
    and not access.has_responded(db, reminder.member_id)
}

// Returns whether the mail may go. It asks afresh, since the relay may have been slow to answer.
fn hand_over(edit db: State, accounts: members.Members, reminder: Reminder, now: Moment) -> Bool {
  spec id = reminder.member_id
  spec round = reminder.round
  spec is_pestering = (old db).mailed.row(id) == round or access.has_responded(old db, id)
  spec is_due = round == (old db).open_round() and now >= (old db).mail_paused_until
  claim result == (is_due and is_active(accounts, id) and not is_pestering)
  claim if result { db.mailed.row(id) == round }
  claim db.mailed.differs_only_at((old db).mailed, id)
  claim identical(db, State { ..old db, mailed: db.mailed })

  if now < db.mail_paused_until or not is_wanted(db, accounts, reminder) { return false }
  db.mailed.put(reminder.member_id, reminder.round)
  true
}

// A later round's mail may have been handed over meanwhile, and its record stays.
fn take_back(edit db: State, reminder: Reminder) {
  claim every id: Text {
    db.mailed.row(id) == (old db).mailed.row(id)
      or (id == reminder.member_id and (old db).mailed.row(id) == reminder.round)
  }

  claim identical(db, State { ..old db, mailed: db.mailed })

  if is_mailed(db, reminder) { db.mailed.remove(reminder.member_id) }
}

fn compose(sender: smtp.Address, site_url: Href, reminder: Reminder) -> smtp.Mail {
  member = database.members().get(reminder.member_id) else panic("an active account isn't removed")
  address = smtp.Address.parse_international(member.name)
    else fail jobs.give_up(error.other("a member's address can't be mailed"))

  club_name = copy database.state().club.name
  link: Href = "{site_url}/respond"
  smtp.Mail {
    sender: smtp.Mailbox { name: "", address: sender },
    to: [smtp.Mailbox { name: "", address }],
    subject: "{club_name}: have your say in Round {reminder.round}",
    text: "Please respond in Round {reminder.round}, to tell {club_name} what to fix first:\n\n{link}\n",
  }
}
