// What becomes of invitations when a manager is removed. Meg and Bo begin as managers.
import calls { ExportCall }
import server/scenarios { TestClient, anonymous, checkpoint, kill, start }
import ./account { mailed_code, signed_in }
import ./main { play }
import ./people { id_of, invited }
import ./reset
import ./roles { Role }

with scenarios

// Returns the code in their link.
fn invite(manager: TestClient, name: Str, role: Role) -> Text {
  since = checkpoint()
  manager.send(Server.people.invite(name, "{name}@example.com", role))
  mailed_code(name, since)
}

fn accept(code: Str) {
  anonymous().send(Server.reset.set_password(code, "a-password"))
}

type Removal = disable | demote

fn removing(id: Str, removal: Removal) -> ExportCall<()> {
  match removal {
    :disable => Server.people.set_disabled(id, true)
    :demote => Server.people.set_role(id, :member)
  }
}

test "a removed manager can't take over the club by a spare address" {
  play(() => {
    (meg, (bo, bo_id)) = (signed_in("meg"), invited("bo", :manager))
    code = invite(bo, "spare", :manager)
    meg.send(removing(bo_id, each(:disable, :demote)))
    accept(code)
    expect signed_in("spare").send(removing(id_of(meg, "meg"), :disable)) fails e
      and e.kind is :forbidden
  })
}

// ## Against a plain model of NOTES.md

type Who = meg | bo | xi | yo
type Pick = Int where 0 <= it <= 2  // A position in a list of people, which wraps around.

type Deed = invite(Role) | make(Role) | disable | enable | withdraw

// `by` picks one of the active managers, and `to` one of the other people.
type Step = manage(by: Pick, to: Pick, deed: Deed) | accept(Who) | restart
type Steps = List<Step> where it.size <= 24

data Account {
  who: Who,
  role: Role,
  is_invited: Bool = false,
  is_disabled: Bool = false,
  role_from: Who? = none,
  code: Text? = none,
}

data Model { accounts: List<Account> }

test "everyone has the role that a plain model gives them" (
  givers: (Pick, Pick),
  steps: Steps,
  last_removal: Removal,
) {
  set_time_limit(3m)
  play(() => {
    _ = invited("bo", :manager)
    var model = Model { accounts: [Who.meg, :bo].map(who => Account { who, role: :manager }) }

    // Two are invited first and a manager is removed last, so that even a short run has both.
    model.take_step(:manage(by: givers.0, to: 1, deed: :invite(:manager)))
    model.take_step(:manage(by: givers.1, to: 2, deed: :invite(:manager)))
    for step in steps { model.take_step(step) }
    if model.managers() is [first, second, ..] {
      model.manage(first, second, if last_removal is :disable { :disable } else { :make(:member) })
      model.compare()
    }

    for who in Who.all { model.take_step(:accept(who)) }
  })
}

fn Model.managers(self) -> List<Who> {
  @accounts
    .filter(it => it.role is :manager and not it.is_invited and not it.is_disabled)
    .map(it => it.who)
}

fn Model.take_step(edit self, step: Step) {
  match step {
    :manage(by, to, deed) => {
      manager = @managers()[by % @managers().size]
      @manage(manager, Who.all.filter(it => it != manager)[to], deed)
    }
    :accept(who) => {
      at = @accounts.find_where(it => it.who == who) else return
      accept(@accounts[at].code.take() else return)
      @accounts[at].is_invited = false
    }
    :restart => {
      kill()
      start([])
    }
  }

  @compare()
}

// This skips a deed that the People screen wouldn't offer.
fn Model.manage(edit self, by: Who, who: Who, deed: Deed) {
  manager = signed_in(by.name)
  if deed is :invite(role) and not @accounts.any(it => it.who == who) {
    @accounts.push(Account { who, role, is_invited: true })
  }

  at = @accounts.find_where(it => it.who == who) else return
  was = @accounts[at]
  match deed {
    :invite(role) => if was.is_invited and not was.is_disabled {
      @accounts[at] = Account { ..was, role, role_from: by, code: invite(manager, who.name, role) }
    }
    :make(role) => {
      manager.send(Server.people.set_role(id_of(manager, who.name), role))
      @accounts[at] = Account { ..was, role, role_from: by }
    }
    :disable => {
      manager.send(Server.people.set_disabled(id_of(manager, who.name), true))
      @accounts[at] = Account { ..was, is_disabled: true, code: none }
    }
    :enable => {
      manager.send(Server.people.set_disabled(id_of(manager, who.name), false))
      @accounts[at].is_disabled = false
    }
    :withdraw => if was.is_invited {
      manager.send(Server.people.withdraw(id_of(manager, who.name)))
      @accounts.remove(at)
    }
  }

  remaining = @managers()
  for edit it in @accounts {
    if it.is_invited and not remaining.any(giver => it.role_from == giver) { it.role = :member }
  }
}

fn Model.compare(self) {
  listed = signed_in(@managers()[0].name).send(Server.people.list())
  expect listed.map(it => (it.email, it.role, it.is_invited, it.is_disabled)) == @accounts.map(
    it => (Text("{it.who.name}@example.com"), it.role, it.is_invited, it.is_disabled)
  )
}
