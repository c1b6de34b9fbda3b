import server/scenarios { wait }
import ./account { signed_in }
import ./cast { Actor, Cast, actor, usual_cast }
import ./main { play }
import ./people

with scenarios

fn availability(connector: Actor, member: Actor) -> Availability? {
  connector.client.send(Server.directory.members())
    .first_where(it => it.id == member.id)?.availability
}

test "only connectors get the directory, and it has only people who can be proposed" {
  play(() => {
    Cast { cy, ann, bo } = usual_cast()
    expect ann.refusal(Server.directory.members()) == "That's only for connectors."
    admin = signed_in("admin")
    admin.send(Server.people.set_disabled(bo.id, true))
    admin.send(Server.people.invite("di", "di@example.com", :member))
    expect cy.client.send(Server.directory.members()).map(it => it.name).sorted()
      == ["Admin", "ann"]
  })
}

test "a busy member's date follows their limit, and counts other connectors' requests" {
  play(() => {
    Cast { cy, ann, bo } = usual_cast()
    first = ann.look_at(cy.ask(ann, bo)).asked_at
    wait(72h)
    second = ann.look_at(actor("di", :connector).ask(ann, bo)).asked_at
    expect availability(cy, ann)
      == Availability { topics: ["Hiring"], limit: 2, used: 2, opening: :busy(first + 720h) }

    ann.welcome(["Hiring"], 1)
    expect availability(cy, ann)?.opening == :busy(second + 720h)
    ann.welcome(["Hiring"], 3)
    expect availability(cy, ann)?.opening == :available
    ann.welcome(["Hiring"], 0)
    expect availability(cy, ann)?.opening == :paused
    expect availability(cy, bo)?.opening == :no_topics
  })
}
