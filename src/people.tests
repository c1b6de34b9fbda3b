import test_tabs { css }
import server/scenarios { TestClient, checkpoint }
import ./cast { Actor, actor, five_people }
import ./joining { id_of, joins_by, mailed_code, signed_in }
import ./main { play }
import ./people
import ./roles { Role }

test "an admin invites someone as a connector, demotes them, and disables them"
    with scenarios, test_tabs {
  play(() => {
    (office, since) = (signed_in("admin").open_tab("/account"), checkpoint())
    office.click("Accounts")
    office.type("Their name", "ann")
    office.type("Their email", "ann@example.com")
    office.type("Their role", "connector")
    office.click("Invite")
    expect joins_by(mailed_code("ann", since))

    ann = signed_in("ann")
    expect ann.send(Server.people.list()).size == 2
    office.click("Change ann@example.com")
    office.click("Make member")
    expect ann.send(Server.people.list()) fails e and e.kind is :forbidden
    office.click("Change ann@example.com")
    office.click("Disable")
    expect ann.send(Server.people.list()) fails e and e.kind is :signed_out
  })
}

test "on Accounts, a connector can only invite a member, and cancel that"
    with scenarios, test_tabs {
  play(() => {
    tab = five_people().cy.client.open_tab("/people")
    expect tab.texts(css(".invitation option")) == ["member"]
    tab.type("Their name", "Eve")
    tab.type("Their email", "eve@example.com")
    tab.click("Invite")
    expect tab.texts(css("tbody tr:has(button)")) == ["Eve eve@example.com member invited"]

    tab.click("Change eve@example.com")
    expect tab.texts(css("[role=menuitem]")) == ["Cancel invitation"]
    tab.click("Cancel invitation")
    expect tab.texts(css("tbody tr > :first-child")) == ["Admin", "Bo", "Cy", "Di", "Gil", "Rae"]
  })
}

test "a connector can't give a role, or disable anyone" with scenarios {
  play(() => {
    (ann, _, _) = (actor("ann", :connector).client, actor("bo", :connector), actor("di"))
    inviting = Server.people.invite("cy", "cy@example.com", :connector)
    expect ann.send(inviting) fails e and e.kind is :forbidden
    for person in ann.send(Server.people.list()) {
      expect ann.send(Server.people.set_role(person.id, :connector)) fails e
        and e.kind is :forbidden
      expect ann.send(Server.people.set_disabled(person.id, true)) fails e and e.kind is :forbidden
    }
  })
}

test "an admin can disable another, even the first, but not themselves" with scenarios {
  play(() => {
    (Actor { client: ann, id: ann_id }, first) = (actor("ann", :admin), signed_in("admin"))
    ann.send(Server.people.set_disabled(id_of(ann, "admin"), true))
    expect first.send(Server.people.list()) fails e and e.kind is :signed_out
    expect ann.send(Server.people.set_disabled(ann_id, true)) fails e and e.kind is :forbidden
  })
}

test "a connector can't free an address that an admin has disabled" with scenarios {
  play(() => {
    (cy, admin) = (actor("cy", :connector).client, signed_in("admin"))
    inviting = Server.people.invite("di", "di@example.com", :member)
    cy.send(inviting)
    admin.send(Server.people.set_disabled(id_of(admin, "di"), true))
    expect cy.send(Server.people.withdraw(id_of(cy, "di"))) fails e and e.kind is :forbidden
    expect cy.send(inviting) fails e and e.code == "taken"
    expect di_as_listed_for(cy)?.may_change == false and di_as_listed_for(admin)?.may_change == true

    admin.send(Server.people.withdraw(id_of(admin, "di")))
    cy.send(inviting)
  })
}

type Standing = pending | joined | disabled_pending | disabled_joined

fn add_di(role: Role, standing: Standing) {
  admin = signed_in("admin")
  if standing is :joined | :disabled_joined {
    _ = actor("di", role)
  } else {
    admin.send(Server.people.invite("di", "di@example.com", role))
  }

  if standing is :disabled_pending | :disabled_joined {
    admin.send(Server.people.set_disabled(id_of(admin, "di"), true))
  }
}

fn di_as_listed_for(staff: TestClient) -> Person? {
  staff.send(Server.people.list()).first_where(it => it.email == "di@example.com")
}

test "the only account that a connector can change is a member's open invitation" with scenarios {
  role = each<Role>(:member, :connector, :admin)
  standing = each<Standing>(:pending, :joined, :disabled_pending, :disabled_joined)
  play(() => {
    cy = actor("cy", :connector).client
    add_di(role, standing)
    di = di_as_listed_for(cy) else panic("she was just added")
    is_open_to_cy = role is :member and standing is :pending
    _ = cy.post_call(
      each(Server.people.invite("Diana", "di@example.com", :member), Server.people.withdraw(di.id))
    )
    expect (di_as_listed_for(cy) != di) == is_open_to_cy
  })
}
