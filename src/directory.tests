import server/scenarios { move_clock, wait }
import ./calendar { set_clock }
import ./cast { Actor, Cast, actor, asking, usual_cast }
import ./joining { signed_in }
import ./main { play }
import ./people

with scenarios

fn availability(connector: Actor, member: Actor) -> Availability? {
  connector.client.send(Server.directory.members())
    .first_where(it => it.id == member.id)?.availability
}

test "only connectors get the directory, and it has only people who can be proposed" {
  play(() => {
    Cast { cy, ann, bo } = usual_cast()
    expect ann.refusal(Server.directory.members()) == "That's only for connectors."
    bo.set_disabled(true)
    signed_in("admin").send(Server.people.invite("di", "di@example.com", :member))
    expect cy.client.send(Server.directory.members()).map(it => it.name).sorted()
      == ["Admin", "ann"]
  })
}

test "a busy member's date follows their limit, and counts other connectors' requests" {
  play(() => {
    Cast { cy, ann, bo } = usual_cast()
    first = ann.asked_at(cy.ask(ann, bo))
    wait(72h)
    second = ann.asked_at(actor("di", :connector).ask(ann, bo))
    expect availability(cy, ann)
      == Availability { topics: ["Hiring"], limit: 2, used: 2, opening: :busy(first + 720h) }

    ann.welcome(["Hiring"], 1)
    expect availability(cy, ann)?.opening == :busy(second + 720h)
    ann.welcome(["Hiring"], 3)
    expect availability(cy, ann)?.opening == :available
    ann.welcome(["Hiring"], 0)
    expect availability(cy, ann)?.opening == :paused
    expect availability(cy, bo)?.opening == :no_topics
  })
}

test "a busy member is refused a second before the moment that's shown, and asked at it" {
  play(() => {
    Cast { cy, ann, bo } = usual_cast()
    ann.say_no(cy.ask(ann, bo))
    move_clock(72h)
    ann.say_no(cy.ask(ann, bo))
    ann.welcome(["Hiring"], each(1, 2))
    some(:busy(shown)) = availability(cy, ann)?.opening else panic("she has had two requests")

    set_clock(shown - 1m)
    cy_again = Actor { ..cy, client: signed_in("cy") }
    set_clock(shown - 1s)
    expect availability(cy_again, ann)?.opening == :busy(shown)
    expect cy_again.refusal(asking(ann, bo)).starts_with("ann has reached their limit")

    set_clock(shown)
    expect availability(cy_again, ann)?.opening == :available
    expect cy_again.asked_at(cy_again.ask(ann, bo)) < shown + 1s
  })
}
