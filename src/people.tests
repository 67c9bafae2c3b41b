import tasks
import test_tabs { css }
import server/scenarios { checkpoint }
import ./helpers { accept, id_of, invited, mailed_code, signed_in }
import ./main { play }

test "a manager invites another, demotes them, and disables them" with scenarios, test_tabs {
  play(() => {
    (office, since) = (signed_in("meg").open_tab("/account"), checkpoint())
    office.click("People")
    office.click("Invite someone")
    office.type("Their name", "ann")
    office.type("Their email", "ann@example.com")
    office.type("Their role", "manager")
    office.click("Invite")
    expect office.texts(css("td .status")) == ["Invited", "Active"]
    accept(mailed_code("ann", since))

    ann = signed_in("ann")
    expect ann.send(Server.people.list()).size == 2
    office.click("Change ann@example.com")
    office.click("Make member")
    expect ann.send(Server.people.list()) fails e and e.kind is :forbidden
    office.click("Change ann@example.com")
    office.click("Disable")
    expect office.texts(css("td .status")) == ["Disabled", "Active"]
    expect ann.send(Server.people.list()) fails e and e.kind is :signed_out
  })
}

test "a member isn't offered the manager's screens, and can't change an account"
    with scenarios, test_tabs {
  play(() => {
    ((ann, ann_id), (_, bo_id)) = (invited("ann"), invited("bo"))
    tab = ann.open_tab("/account")
    expect not tab.is_visible("People") and not tab.is_visible("Features")
    inviting = Server.people.invite("cy", "cy@example.com", :member)
    expect ann.send(inviting) fails e and e.kind is :forbidden
    expect ann.send(Server.people.set_role(ann_id, :manager)) fails e and e.kind is :forbidden
    expect ann.send(Server.people.set_disabled(bo_id, true)) fails e and e.kind is :forbidden
  })
}

test "a manager can disable another, even the first, but not themselves" with scenarios {
  play(() => {
    ((ann, ann_id), first) = (invited("ann", :manager), signed_in("meg"))
    ann.send(Server.people.set_disabled(id_of(ann, "meg"), true))
    expect first.send(Server.people.list()) fails e and e.kind is :signed_out
    expect ann.send(Server.people.set_disabled(ann_id, true)) fails e and e.kind is :forbidden
  })
}

test "if two managers remove each other at once, one is left" with scenarios {
  play(() => {
    ((ann, ann_id), meg) = (invited("ann", :manager), signed_in("meg"))
    (managers, targets) = ([ann, meg], [id_of(meg, "meg"), ann_id])
    is_demotion = each(true, false)
    replies = simulate(only: [], () => tasks.map_index(2, i => if is_demotion {
      managers[i].post_call(Server.people.set_role(targets[i], :member))
    } else {
      managers[i].post_call(Server.people.set_disabled(targets[i], true))
    }))

    expect replies.count(it => it.status() == 200) == 1 and replies.all(it => it.status() < 500)
    expect managers.count(it => it.post_call(Server.people.list()).status() == 200) == 1
  })
}
