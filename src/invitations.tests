// What becomes of invitations when a manager is removed. Meg and Bo begin as managers.
import calls { ExportCall }
import tasks
import test_tabs { css }
import server/scenarios { TestClient, wait }
import ./helpers { accept, id_of, invite, invited, restart_if, restart_server, signed_in }
import ./main { play, play_in }
import ./people
import ./results
import ./roles { Role }

with scenarios

type Removal = disable | demote

fn removing(id: Str, removal: Removal) -> ExportCall<()> {
  match removal {
    :disable => Server.people.set_disabled(id, true)
    :demote => Server.people.set_role(id, :member)
  }
}

test "a removed manager can't take over the club by a spare address" {
  play(() => {
    (meg, (bo, bo_id)) = (signed_in("meg"), invited("bo", :manager))
    code = invite(bo, "spare", :manager)
    meg.send(removing(bo_id, each(:disable, :demote)))
    accept(code)
    expect signed_in("spare").send(removing(id_of(meg, "meg"), :disable)) fails e
      and e.kind is :forbidden
  })
}

// The role that the People screen is sent for them.
fn listed_role(manager: TestClient, name: Str) -> Role? {
  manager.send(Server.people.list()).first_where(it => it.email == "{name}@example.com")?.role
}

fn make(manager: TestClient, name: Str, role: Role) {
  manager.send(Server.people.set_role(id_of(manager, name), role))
}

fn may_manage(name: Str) -> Bool {
  _ = signed_in(name).send(Server.people.list()) catch e {
    expect e.kind is :forbidden
    return false
  }

  true
}

test "a link lasts a week, and inviting again sends a new one and sets the role afresh" {
  play(() => {
    code = invite(signed_in("meg"), "di", :manager)
    if each(true, false) {
      wait(167h)
      expect accept(code) succeeds
      return
    }

    wait(169h)
    meg = signed_in("meg")
    expect accept(code) fails _
    expect meg.send(Server.people.list()).count(it => it.is_invited) == 1
    accept(invite(meg, "di", :member))
    expect listed_role(meg, "di") == Role.member
  })
}

test "only the removed manager's invitations lose their role, and every link works" with test_tabs {
  (removal, restarts): (Removal, Bool) = (each(:disable, :demote), each(false, true))
  play(() => {
    (meg, (bo, _)) = (signed_in("meg"), invited("bo", :manager))
    codes = [invite(bo, "xi", :manager), invite(bo, "yo", :member), invite(meg, "zo", :manager)]
    restart_if(restarts)
    office = meg.open_tab("/people")
    office.click("Change bo@example.com")
    office.click(if removal is :disable { "Disable" } else { "Make member" })
    expect office.texts(css("tbody td")).chunks(6).map(row => row[..4].join(" "))[2..] == [
      "xi xi@example.com Member Invited",
      "yo yo@example.com Member Invited",
      "zo zo@example.com Manager Invited",
    ]

    for code in codes {
      restart_if(restarts)
      accept(code)
    }

    expect ["xi", "yo", "zo"].map(name => may_manage(name)) == [false, false, true]
  })
}

test "Make manager counts as giving the role, and bringing its giver back restores nothing" {
  play(() => {
    (meg, (bo, bo_id)) = (signed_in("meg"), invited("bo", :manager))
    code = invite(meg, "xi", :member)
    make(bo, "xi", :manager)
    meg.send(removing(bo_id, each(:disable, :demote)))
    make(meg, "bo", :manager)
    meg.send(Server.people.set_disabled(bo_id, false))
    accept(code)
    expect may_manage("bo") and not may_manage("xi")
  })
}

test "someone who has accepted, or whom another manager has invited again, stays a manager" {
  play(() => {
    (meg, (bo, bo_id)) = (signed_in("meg"), invited("bo", :manager))
    accept(invite(bo, "xi", :manager))
    _ = invite(bo, "yo", :manager)
    newer_code = invite(meg, "yo", :manager)
    meg.send(removing(bo_id, each(:disable, :demote)))
    accept(newer_code)
    expect may_manage("xi") and may_manage("yo")
  })
}

test "an invitation that's disabled loses its role too, but not by a removal that's refused" {
  removal: Removal = each(:disable, :demote)
  play(() => {
    (meg, (bo, bo_id)) = (signed_in("meg"), invited("bo", :manager))
    _ = invite(bo, "xi", :manager)
    bo.send(removing(id_of(bo, "xi"), :disable))
    expect bo.send(removing(bo_id, removal)) fails e and e.kind is :forbidden
    expect listed_role(meg, "xi") == Role.manager
    meg.send(removing(bo_id, removal))
    expect listed_role(meg, "xi") == Role.member
  })
}

test "nobody who is invited or accepts just as their sponsor goes becomes a manager afterwards" {
  play(() => {
    (meg, (bo, bo_id)) = (signed_in("meg"), invited("bo", :manager))
    code = invite(bo, "xi", :manager)
    removal = removing(bo_id, each(:disable, :demote))
    lists = simulate(only: [], () => tasks.map_index(3, i => {
      match i {
        0 => meg.send(removal)
        1 => accept(code)
        else => {
          reply = bo.post_call(Server.people.invite("yo", "yo@example.com", :manager))
          expect reply.status() is 200 | 401 | 403
        }
      }

      meg.send(Server.people.list()).filter(it => it.role is :manager)
    }))

    expect not lists[0].any(it => it.is_invited)
    expect meg.send(Server.people.list()).filter(it => it.role is :manager) == lists[0]
  })
}

test "through a crash, a manager and their invitation's role go together or not at all" {
  play(() => {
    (meg, (bo, bo_id)) = (signed_in("meg"), invited("bo", :manager))
    _ = invite(bo, "xi", :manager)
    _ = simulate(() => meg.post_call(removing(bo_id, :demote)))
    expect listed_role(meg, "xi") == listed_role(meg, "bo")
  })
}

// ## Clubs that were saved before sponsors were recorded

// Meg and Bo have responded, and Meg has invited Xi as a manager. In the club `bo_disabled`, she
// has then disabled Bo.
const xis_old_code = "0f750471bd6e12419dd7e57dbf657can"

test "an old club opens with its results" {
  play_in(each(:both_active, :bo_disabled), () => {
    entries = signed_in("meg").send(Server.results.all()).entries
    expect entries.map(
      it => "{it.place} {it.feature.wording.name} {it.tally.score} {it.verdict.name}"
    ) == ["1 Showers 76 problem", "2 Parking 12 valued", "3 Music 5 fine", "4 Hours 0 unrated"]
  })
}

test "an old invitation loses its role when any manager goes, and can be given it again" {
  (restarts, is_given_again) = (each(false, true), each(false, true))
  play_in(:both_active, () => {
    meg = signed_in("meg")
    restart_if(restarts)
    expect listed_role(meg, "xi") == Role.manager
    meg.send(removing(id_of(meg, "bo"), each(:disable, :demote)))
    expect listed_role(meg, "xi") == Role.member
    if is_given_again { make(meg, "xi", :manager) }
    restart_if(restarts)
    accept(xis_old_code)
    expect may_manage("xi") == is_given_again
  })
}

test "an old invitation keeps its role when someone goes who isn't a manager, or isn't one yet" {
  removal: Removal = each(:disable, :demote)
  play_in(:both_active, () => {
    (meg, (_, ann_id)) = (signed_in("meg"), invited("ann"))
    _ = invite(meg, "yo", :manager)
    for id in [ann_id, id_of(meg, "yo")] { meg.send(removing(id, removal)) }
    restart_if(each(false, true))
    accept(xis_old_code)
    expect may_manage("xi")
  })
}

test "an old invitation loses its role if a manager was disabled before the upgrade" {
  play_in(:bo_disabled, () => {
    expect listed_role(signed_in("meg"), "xi") == Role.member
    accept(xis_old_code)
    expect not may_manage("xi")
  })
}

// ## Against a plain model of NOTES.md

type Who = meg | bo | xi | yo
type Pick = Int where 0 <= it <= 2  // A position in a list of people, which wraps around.

type Deed = invite(Role) | make(Role) | disable | enable | withdraw

// `by` picks one of the active managers, and `to` one of the other people.
type Step = manage(by: Pick, to: Pick, deed: Deed) | accept(Who) | restart
type Steps = List<Step> where it.size <= 24

data Account {
  who: Who,
  role: Role,
  is_invited: Bool = false,
  is_disabled: Bool = false,
  role_from: Who? = none,
  code: Text? = none,
}

data Model { accounts: List<Account> }

test "everyone has the role that a plain model gives them" (
  givers: (Pick, Pick),
  steps: Steps,
  last_removal: Removal,
) {
  set_time_limit(3m)
  play(() => {
    _ = invited("bo", :manager)
    var model = Model { accounts: [Who.meg, :bo].map(who => Account { who, role: :manager }) }

    // Two are invited first and a manager is removed last, so that even a short run has both.
    model.take_step(:manage(by: givers.0, to: 1, deed: :invite(:manager)))
    model.take_step(:manage(by: givers.1, to: 2, deed: :invite(:manager)))
    for step in steps { model.take_step(step) }
    if model.managers() is [first, second, ..] {
      model.manage(first, second, if last_removal is :disable { :disable } else { :make(:member) })
      model.compare()
    }

    for who in Who.all { model.take_step(:accept(who)) }
  })
}

fn Model.managers(self) -> List<Who> {
  @accounts
    .filter(it => it.role is :manager and not it.is_invited and not it.is_disabled)
    .map(it => it.who)
}

fn Model.take_step(edit self, step: Step) {
  match step {
    :manage(by, to, deed) => {
      manager = @managers()[by % @managers().size]
      @manage(manager, Who.all.filter(it => it != manager)[to], deed)
    }
    :accept(who) => {
      at = @accounts.find_where(it => it.who == who) else return
      accept(@accounts[at].code.take() else return)
      @accounts[at].is_invited = false
    }
    :restart => restart_server()
  }

  @compare()
}

// This skips a deed that the People screen wouldn't offer.
fn Model.manage(edit self, by: Who, who: Who, deed: Deed) {
  manager = signed_in(by.name)
  if deed is :invite(role) and not @accounts.any(it => it.who == who) {
    @accounts.push(Account { who, role, is_invited: true })
  }

  at = @accounts.find_where(it => it.who == who) else return
  was = @accounts[at]
  match deed {
    :invite(role) => if was.is_invited and not was.is_disabled {
      @accounts[at] = Account { ..was, role, role_from: by, code: invite(manager, who.name, role) }
    }
    :make(role) => {
      manager.send(Server.people.set_role(id_of(manager, who.name), role))
      @accounts[at] = Account { ..was, role, role_from: by }
    }
    :disable => {
      manager.send(Server.people.set_disabled(id_of(manager, who.name), true))
      @accounts[at] = Account { ..was, is_disabled: true, code: none }
    }
    :enable => {
      manager.send(Server.people.set_disabled(id_of(manager, who.name), false))
      @accounts[at].is_disabled = false
    }
    :withdraw => if was.is_invited {
      manager.send(Server.people.withdraw(id_of(manager, who.name)))
      @accounts.remove(at)
    }
  }

  remaining = @managers()
  for edit it in @accounts {
    if it.is_invited and not remaining.any(giver => it.role_from == giver) { it.role = :member }
  }
}

fn Model.compare(self) {
  listed = signed_in(@managers()[0].name).send(Server.people.list())
  expect listed.map(it => (it.email, it.role, it.is_invited, it.is_disabled)) == @accounts.map(
    it => (Text("{it.who.name}@example.com"), it.role, it.is_invited, it.is_disabled)
  )
}
