// What the server saves, and the rules that it follows. Rows are held in memory, and each change is
// synced to a log on disk before the reply is sent.
import unicode
import server/members
import server/private_rows { Private }
import server/saved_state
import server/store
import ./response { Response }
import ./results { Results }
import ./roles { Role }

// A form shows the message that follows each `where`.
pub type UserName = Text
  where not it.is_blank() and it.char_count() <= 100, "Enter a name of up to 100 characters."

pub type ClubName = Text
  where not it.is_blank() and it.char_count() <= 40, "Enter a name of up to 40 characters."

pub data Club { name: ClubName, anyone_may_join: Bool }

pub type FeatureName = Text
  where not it.is_blank() and it.char_count() <= 40, "Enter a name of up to 40 characters."

pub type Description = Text where it.char_count() <= 140, "Keep this to 140 characters."

pub type Stage = no_plans | planned | under_way | fixed
pub type Note = Text where it.char_count() <= 500, "Keep the note to 500 characters."

// A retired feature is no longer asked about, but what was said of it stays.
pub data Feature {
  name: FeatureName,
  description: Description = "",
  position: Int = 0,
  is_retired: Bool = false,
  stage: Stage = :no_plans,
  stage_since: Moment = Moment.epoch(),
  note: Note = "",
}

pub data FeatureIndexes { name: store.Index<Text> }

pub FeatureIndexes is store.Indexes<Text, Feature> {
  fn add_keys(edit self, _id: Text, feature: Feature) {
    @name.add_unique(unicode.name_key(feature.name))
  }
}

// What's inside a saved response. Only claims can call this.
pub spec fn opened(stored: Private<Response>) -> Response? {
  stored.read(private_rows.read_as(stored.owner))
}

pub spec fn rates(stored: Private<Response>, feature_id: Str) -> Bool {
  opened(stored) is some(response)
    and any answer in response.answers { answer.feature_id == feature_id }
}

// `rated` has the ids of the features that a response rates.
pub data ResponseIndexes { rated: store.Index<Text> }

pub ResponseIndexes is store.Indexes<Text, Private<Response>> {
  fn add_keys(edit self, _member_id: Text, stored: Private<Response>) {
    claim every id: Text {
      @rated.has(id) == ((old @rated).has(id) or rates(stored, id))
    }

    for answer in stored.read_for_index(@rated).answers { @rated.add(answer.feature_id) }
  }
}

// The results are kept just as every member was shown them, with their own copy of each feature, so
// that they depend on nothing that can change.
pub data ClosedRound { closed_at: Moment, results: Results }

// `rated` has the ids of the features that have ratings in a round.
pub data RoundIndexes { rated: store.Index<Text> }

pub RoundIndexes is store.Indexes<Int, ClosedRound> {
  fn add_keys(edit self, _round: Int, closed: ClosedRound) {
    claim every id: Text {
      @rated.has(id) == ((old @rated).has(id) or closed.results.rated_ids().has(id))
    }

    for id in closed.results.rated_ids() { @rated.add(id) }
  }
}

// Who last gave an invitation its role of manager. One that was saved before this was recorded
// counts as given by every manager.
pub type Sponsor = manager(id: Text) | every_manager

// Someone is active once they've joined or accepted their invitation, unless they're disabled.
fn active_member(accounts: members.Members, id: Str) -> members.Member? {
  member = try accounts.get(id)
  if member.invited or member.disabled { none } else { member }
}

pub fn is_active(accounts: members.Members, id: Str) -> Bool {
  claim result == (accounts.get(id)?.invited == false and accounts.get(id)?.disabled == false)

  active_member(accounts, id) is not none
}

// Someone who has only been invited isn't a manager yet.
pub fn is_active_manager(accounts: members.Members, id: Str) -> Bool {
  active_member(accounts, id) is some(member) and roles.with_rank(member.role) is :manager
}

pub type State {
  pub club: Club = Club { name: "Our club", anyone_may_join: true },

  // By user id. Show these to others, and not email addresses.
  pub names: store.Table<Text, UserName> = store.Table(),

  // By the user id of each person who is invited as a manager, until they accept.
  pub sponsors: store.Table<Text, Sponsor> = store.Table(),

  // By id.
  pub features: store.Table<Text, Feature, store.InMemory, FeatureIndexes> = store.Table(),

  // By user id, so an account can't have two.
  pub responses: store.Table<Text, Private<Response>, store.InMemory, ResponseIndexes> =
    store.Table(),

  // By number, from 1.
  pub closed_rounds: store.Table<Int, ClosedRound, store.InMemory, RoundIndexes> = store.Table(),

  // By user id, the last round in which they were reminded, whether or not that sent them a mail.
  pub reminders: store.Table<Text, Int> = store.Table(),

  // By user id, the last round in which the relay was handed their reminder. No query may read
  // this, since it tells who hadn't responded.
  pub mailed: store.Table<Text, Int> = store.Table(),

  // No reminder is handed to the relay before this. No query may read it either.
  pub mail_paused_until: Moment = Moment.epoch(),
}

pub State is store.Tables

pub fn State.open_round(self) -> Int { @closed_rounds.size() + 1 }

pub fn State.is_reminded(self, member_id: Str) -> Bool {
  claim result == (@reminders.row(member_id) == @open_round())

  @reminders.get(member_id) == @open_round()
}

// Each member's response, once.
pub spec fn State.saved_responses(self) -> [Response] {
  claim result.size == @responses.entries().size

  @responses.entries().filter_map(((_, stored)) => opened(stored))
}

// Those that the live figures count.
pub spec fn State.open_responses(self) -> [Response] {
  @saved_responses().filter(it => it.round == @open_round())
}

pub fn State.is_rated(self, feature_id: Str) -> Bool {
  spec in_a_response = any member_id: Text {
    @responses.row(member_id) is some(stored) and rates(stored, feature_id)
  }

  spec in_a_closed_round = any round: Int {
    @closed_rounds.row(round) is some(closed) and closed.results.rated_ids().has(feature_id)
  }

  claim result == (in_a_response or in_a_closed_round)

  @responses.count_by(it => it.rated, feature_id) > 0
    or @closed_rounds.count_by(it => it.rated, feature_id) > 0
}

pub fn State.is_asked_about(self, feature_id: Str) -> Bool {
  claim result == (@features.row(feature_id)?.is_retired == false)

  @features.get(feature_id) is some(feature) and not feature.is_retired
}

// Whether every saved answer is about a feature that's there, so that none drops out of the
// results.
spec fn State.has_every_rated_feature(self) -> Bool {
  every member_id: Text {
    every id: Text {
      if @responses.row(member_id) is some(stored) and rates(stored, id) {
        @features.row(id) is not none
      }
    }
  }
}

pub proof fn new_club_has_every_rated_feature() { claim State {}.has_every_rated_feature() }

// Whether no response is waiting to be counted in a round that hasn't opened.
pub spec fn State.has_no_response_ahead(self) -> Bool {
  every member_id: Text {
    if @responses.row(member_id) is some(stored) and opened(stored) is some(response) {
      response.round <= @open_round()
    }
  }
}

pub proof fn new_club_is_in_round_one() {
  claim State {}.open_round() == 1 and State {}.has_no_response_ahead()
}

pub const database = saved_state.Database<State>.new()

// Users sign in with an email address that they've shown is theirs. Their session is in a cookie.
pub const store_options: saved_state.Options = saved_state.Options {
  members: members.Options {
    token_transport: :cookie,
    names: :confirmed_emails,
    // So that a manager who leaves can be removed by another.
    top_role: Role.manager.rank(),
  },
}

pub State is saved_state.Stored {
  keeps_members = true
  keeps_jobs = true
  staff_role = Role.manager.rank()  // The lowest rank for an export that takes `Staff`.

  // This runs after every change, whichever mutation, job or sign-up made it. If a rule is broken,
  // nothing is saved.
  fn rules(before: State, after: State, edit tx: saved_state.Tx) {
    // A new table won't compile until it's listed here. Give it a rule below, if it needs one.
    State {
      club: _,
      names: _,
      sponsors: _,
      features: _,
      responses: _,
      closed_rounds: _,
      reminders: _,
      mailed: _,
      mail_paused_until: _,
    } = after

    account_rules(before, after, edit tx)
    settings_rules(before, after, edit tx)
    feature_rules(before, after, edit tx)
    response_rules(before, after, edit tx)
    round_rules(before, after, edit tx)
    reminder_rules(before, after, edit tx)

    // The harms that the rules on features, responses and rounds stop between them. Only tests skip
    // the proof (package.stet).
    if not tx.skips_proof {
      proved require if before.has_every_rated_feature() { after.has_every_rated_feature() }
      proved require if before.has_no_response_ahead() { after.has_no_response_ahead() }
    }
  }
}

// ## The rules, by subject

fn is_by_manager(tx: saved_state.Tx) -> Bool { tx.role >= Role.manager.rank() }

fn account_rules(before: State, after: State, edit tx: saved_state.Tx) {
  only_own_name =
    after.names.all_changes(before.names, (member_id, _, _) => member_id == tx.user_id)
  kept_names =
    tx.keeps_rule("only a manager can set someone else's name", only_own_name or is_by_manager(tx))
  proved require kept_names

  // This reads every sponsor, since a change that removes a manager needn't touch their rows.
  still_sponsored = after.sponsors.all().values().all(sponsor => match sponsor {
    :manager(id) => is_active_manager(tx.members, id)
    :every_manager => true
  })

  tx.guard_rule("an invitation's sponsor is still a manager", still_sponsored)

  is_recorded = tx.members.new_roles().all(given => {
    roles.with_rank(given.role) is not :manager
      or tx.members.get(given.id)?.invited != true
      or after.sponsors.get(given.id) == Sponsor.manager(tx.user_id)
  })

  tx.guard_rule("whoever makes an invitee a manager is their sponsor", is_recorded)
}

fn settings_rules(before: State, after: State, edit tx: saved_state.Tx) {
  may_set = is_by_manager(tx) or after.club == before.club
  kept_may_set = tx.keeps_rule("only a manager can change the settings", may_set)
  proved require kept_may_set
}

fn feature_rules(before: State, after: State, edit tx: saved_state.Tx) {
  may_change = after.features.all_changes(before.features, (_, _, _) => false) or is_by_manager(tx)
  kept_may_change = tx.keeps_rule("only a manager can change the features", may_change)
  proved require kept_may_change

  same_meaning = after.features.all_changes(before.features, (id, old_feature, new_feature) => {
    old_feature is none or old_feature?.name == new_feature?.name or not after.is_rated(id)
  })

  kept_same_meaning = tx.keeps_rule("a rated feature isn't renamed or deleted", same_meaning)
  proved require kept_same_meaning
}

// This opens responses, so the claim in main.stet lets only `State.rules` call it.
fn response_rules(before: State, after: State, edit tx: saved_state.Tx) {
  only_own = after.responses.all_changes(before.responses, (member_id, _, stored) => {
    member_id == tx.user_id and (stored is none or stored?.owner == member_id)
  })

  kept_only_own = tx.keeps_rule("nobody can change someone else's response", only_own)
  proved require kept_only_own

  only_listed = after.responses.all_changes(before.responses, (_, _, stored) => {
    row = stored else return true
    response = row.read(private_rows.read_as(row.owner)) else return false
    response.answers.all(answer => after.is_asked_about(answer.feature_id))
  })

  kept_only_listed = tx.keeps_rule("a new response rates only current features", only_listed)
  proved require kept_only_listed

  in_open_round = after.responses.all_changes(before.responses, (_, _, stored) => {
    row = stored else return true
    row.read(private_rows.read_as(row.owner))?.round == before.open_round()
  })

  kept_in_open_round = tx.keeps_rule("a new response is in the open round", in_open_round)
  proved require kept_in_open_round
}

fn round_rules(before: State, after: State, edit tx: saved_state.Tx) {
  same_history = after.closed_rounds.all_old_rows(before.closed_rounds, _ => false)
  kept_same_history = tx.keeps_rule("a closed round never changes", same_history)
  proved require kept_same_history

  may_close = after.closed_rounds.all_changes(before.closed_rounds, (round, old_row, _) => {
    old_row is not none or (is_by_manager(tx) and round == before.open_round())
  })

  kept_may_close = tx.keeps_rule("only a manager closes a round, and only the open one", may_close)
  proved require kept_may_close

  is_same_round = after.open_round() == before.open_round()
  same_responses = after.responses.all_changes(before.responses, (_, _, _) => false)
  kept_same_responses =
    tx.keeps_rule("starting a round changes no response", is_same_round or same_responses)
  proved require kept_same_responses

  // A round closes with exactly the results that were on show.
  if not tx.skips_proof {
    proved require every round: Int {
      if before.closed_rounds.row(round) is none
          and after.closed_rounds.row(round) is some(closed) {
        identical(closed.results, results.work_out(before))
      }
    }
  }
}

fn reminder_rules(before: State, after: State, edit tx: saved_state.Tx) {
  may_remind = after.reminders.all_changes(before.reminders, (member_id, _, _) => {
    is_by_manager(tx) and is_active(tx.members, member_id)
  })

  kept_may_remind = tx.keeps_rule("only a manager reminds, and only an active account", may_remind)
  proved require kept_may_remind

  mark_stays =
    after.reminders.all_changes(before.reminders, (_, _, round) => round == before.open_round())
  kept_mark_stays = tx.keeps_rule("a reminder is for the open round, and stays", mark_stays)
  proved require kept_mark_stays
}
