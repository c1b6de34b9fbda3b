// An invitation lasts only as long as its sender keeps their account and their role.
import server/scenarios { TestClient, anonymous, checkpoint, kill, start, wait }
import ./account { mailed_code, signed_in }
import ./cast { actor }
import ./main { play }
import ./people { id_of }
import ./reset
import ./roles { Role }

with scenarios

// Returns the code in their link.
fn invite(sender: TestClient, name: Str, role: Role = :member) -> Text {
  since = checkpoint()
  sender.send(Server.people.invite(name, "{name}@example.com", role))
  mailed_code(name, since)
}

fn joins_by(code: Str) -> Bool {
  anonymous().send(Server.reset.set_password(code, "a-password")) catch refusal {
    expect refusal.code == "bad-link"
    return false
  }

  true
}

// Asks for a password reset, and returns the code if one is mailed.
fn asks_for_a_link(name: Str) -> Text? {
  wait(11m)  // Nothing is sent within ten minutes of another link.
  since = checkpoint()
  anonymous().send(Server.reset.send_link("{name}@example.com"))
  wait(1m)
  if since.outgoing_calls("MAIL {name}@example.com").is_empty() { return none }
  mailed_code(name, since)
}

fn accounts() -> List<Text> {
  signed_in("admin").send(Server.people.list()).map(it => it.name)
}

test "an admin who is disabled or demoted can't get back in by an invitation to themselves" {
  (is_demoted, restarts) = (each(false, true), each(false, true))
  play(() => {
    (admin, al) = (signed_in("admin"), actor("al", :admin))
    second = invite(al.client, "al2", :admin)
    expect joins_by(invite(al.client, "flo"))
    if restarts {
      kill()
      start([])
    }

    admin.send(
      if is_demoted {
        Server.people.set_role(al.id, :connector)
      } else {
        Server.people.set_disabled(al.id, true)
      }
    )

    expect not joins_by(second) and asks_for_a_link("al2") is none
    expect accounts() == ["Admin", "al", "flo"]
    expect signed_in("flo").send(Server.account.my_name()) == "flo"

    admin.send(Server.people.set_disabled(al.id, false))
    admin.send(Server.people.set_role(al.id, :admin))
    expect not joins_by(second) and asks_for_a_link("al2") is none
  })
}

test "an invitation belongs to whoever sent it last, and outlasts their promotion" {
  role = each<Role>(:member, :connector, :admin)
  play(() => {
    (cy, di) = (actor("cy", :connector), actor("di", :connector))
    (eves, _) = (invite(cy.client, "eve"), invite(cy.client, "fay"))
    fays = invite(di.client, "fay")
    signed_in("admin").send(Server.people.set_role(cy.id, role))
    expect joins_by(eves) == (role is not :member) and joins_by(fays)
    if role is :member { expect joins_by(invite(di.client, "eve")) }
  })
}

test "a disabled invitee stays disabled, and enabling them doesn't bring their invitation back" {
  play(() => {
    (admin, al, cy) = (signed_in("admin"), actor("al", :admin), actor("cy", :connector))
    code = invite(al.client, "al2", :admin)
    id = id_of(admin, "al2")
    for leaver_id in [id, al.id] { admin.send(Server.people.set_disabled(leaver_id, true)) }
    expect admin.send(Server.people.list()).any(it => it.id == id and it.is_disabled)
    expect invite(cy.client, "al2") fails e and e.code == "taken"

    for leaver_id in [al.id, id] { admin.send(Server.people.set_disabled(leaver_id, false)) }
    expect not joins_by(code) and asks_for_a_link("al2") is none
    expect joins_by(invite(cy.client, "al2"))
  })
}
