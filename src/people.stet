// What managers do to other people's accounts. They can demote or disable each other, but not
// themselves, so one is always left.
//
// Nothing here sets a password or an address, since whoever can do that can sign in as anyone, and
// read what's private to them. People choose their own passwords, by a link that's mailed to them.
import server/backend { After, Staff, Tx }
import server/members
import server/password_reset
import server/rules
import ../share/press { Press }
import ./account
import ./account { UserName }
import ./account_mail
import ./roles
import ./roles { Role }
import ./state { database, is_active_manager, Sponsor, State }

// If the role went to whoever joined first, a stranger could take over a new server. If no manager
// can sign in, a new ADMIN_EMAIL adds another, who can then disable the old ones.
pub fn add_first_manager() {
  members.add_admin_from_env_with(
    "ADMIN_EMAIL",
    "ADMIN_PASSWORD",
    database,
    Role.manager.rank(),
    (draft, manager) => { draft.state.names.insert(manager.id, "Manager") },
  )
}

// An earlier release didn't record sponsors, so its invitations count as given by every manager. If
// one of those has already been disabled, they lose their role now.
pub fn upgrade_old_invitations() {
  old_ids = invited_managers(database.members()).filter(id => not database.state().sponsors.has(id))
  if old_ids.is_empty() { return }

  database.change(rules.no_caller(), (db, tx) => {
    has_disabled_manager = tx.members.list().items.any(member => {
      roles.with_rank(member.role) is :manager and member.disabled and not member.invited
    })

    for id in old_ids {
      if has_disabled_manager {
        members.set_role(edit tx, id, Role.member.rank(), members.allowed_by_app(), database)
      } else {
        db.sponsors.put(id, :every_manager)
      }
    }
  })
}

pub data Person {
  key id: Text,
  name: Text,
  email: Text,
  role: Role,
  is_invited: Bool,
  is_disabled: Bool,
  is_reminded: Bool,
  may_change: Bool,
}

export query list(staff: Staff) -> List<Person> {
  database.members().list().items.map(member => Person {
    id: member.id,
    name: account.name_of(database.state(), member.id),
    email: member.name,
    role: roles.with_rank(member.role),
    is_invited: member.invited,
    is_disabled: member.disabled,
    is_reminded: database.state().is_reminded(member.id),
    may_change: member.id != staff.id,
  })
}

// Adds a member, and mails them a link. Until they've used it, inviting them again sends a new one.
// Checking the mail settings needs a port, which a transaction can't use. So this returns `After`,
// and Invitation's `save` is the transaction.
export mutation invite(
  _: Staff,
  name: UserName,
  email: Text,
  role: Role,
  _press: Press = 0,
) -> After<Invitation, ()> {
  account_mail.check_can_send()
  After(Invitation { name, email, role })
}

data Invitation { name: UserName, email: Text, role: Role }

Invitation is backend.Change {
  fn save(self, staff: Staff, edit db: State, edit tx: Tx) {
    member = password_reset.invite(edit tx, @email, members.as_staff(staff), database)
    give_role(staff, edit db, edit tx, member.id, @role)
    db.names.put(member.id, @name)
  }
}

// Removes someone who hasn't accepted, which ends their link and frees their address.
export mutation withdraw(staff: Staff, edit db: State, edit tx: Tx, id: Text) {
  members.withdraw_invitation(edit tx, id, members.as_staff(staff), database)
  db.names.remove(id)
  db.sponsors.remove(id)
}

export mutation set_role(staff: Staff, edit db: State, edit tx: Tx, id: Text, role: Role) {
  if role is not :manager { demote_invitees_of(staff, edit db, edit tx, id) }
  give_role(staff, edit db, edit tx, id, role)
}

// For someone who has left. They're signed out and can't sign in, and their response stays.
export mutation set_disabled(
  staff: Staff,
  edit db: State,
  edit tx: Tx,
  id: Text,
  is_disabled: Bool,
) {
  if is_disabled {
    demote_invitees_of(staff, edit db, edit tx, id)
    members.disable(edit tx, id, members.as_staff(staff), database)
  } else {
    members.enable(edit tx, id, members.as_staff(staff), database)
  }
}

fn give_role(staff: Staff, edit db: State, edit tx: Tx, id: Str, role: Role) {
  members.set_role(edit tx, id, role.rank(), members.as_staff(staff), database)
  if role is :manager and tx.members.get(id)?.invited == true {
    db.sponsors.put(id, :manager(staff.id))
  } else {
    db.sponsors.remove(id)
  }
}

// Keeps a manager who is about to be removed from coming back by an address that they've invited.
fn demote_invitees_of(staff: Staff, edit db: State, edit tx: Tx, leaver_id: Str) {
  if not is_active_manager(tx.members, leaver_id) { return }
  for (id, sponsor) in db.sponsors.all().to_list() {
    if sponsor is :every_manager or sponsor == Sponsor.manager(leaver_id) {
      give_role(staff, edit db, edit tx, id, :member)
    }
  }
}

// Returns their ids.
fn invited_managers(accounts: members.Members) -> List<Text> {
  accounts.list().items
    .filter(member => member.invited and roles.with_rank(member.role) is :manager)
    .map(member => member.id)
}
