// What becomes of invitations when a manager is removed. Meg and Bo begin as managers.
import calls { ExportCall }
import server/scenarios { TestClient, anonymous, checkpoint }
import ./account { mailed_code, signed_in }
import ./main { play }
import ./people { id_of, invited }
import ./reset
import ./roles { Role }

with scenarios

// Returns the code in their link.
fn invite(manager: TestClient, name: Str, role: Role) -> Text {
  since = checkpoint()
  manager.send(Server.people.invite(name, "{name}@example.com", role))
  mailed_code(name, since)
}

fn accept(code: Str) {
  anonymous().send(Server.reset.set_password(code, "a-password"))
}

type Removal = disable | demote

fn removing(id: Str, removal: Removal) -> ExportCall<()> {
  match removal {
    :disable => Server.people.set_disabled(id, true)
    :demote => Server.people.set_role(id, :member)
  }
}

test "a removed manager can't take over the club by a spare address" {
  play(() => {
    (meg, (bo, bo_id)) = (signed_in("meg"), invited("bo", :manager))
    code = invite(bo, "spare", :manager)
    meg.send(removing(bo_id, each(:disable, :demote)))
    accept(code)
    expect signed_in("spare").send(removing(id_of(meg, "meg"), :disable)) fails e
      and e.kind is :forbidden
  })
}
