import sim
import tasks
import server/scenarios { anonymous, kill, start, wait }
import ./cast { Actor, Cast, Five, actor, asking, five_people, lining_up, usual_cast }
import ./introductions
import ./joining { signed_in }
import ./main { play }

with scenarios

const full_for_a_month = "ann has reached their limit, and can be asked again in about 30 days."

fn inbox_size(member: Actor) -> Int { member.client.send(Server.introductions.inbox()).size }

test "a proposal reaches its giver, and nobody else" {
  play(() => {
    Cast { cy, ann, bo } = usual_cast()
    id = cy.ask(ann, bo)
    expect ann.client.send(Server.introductions.inbox()).map(it => it.reason)
      == ["They need a first baker."]
    expect cy.client.send(Server.introductions.sent()).map(it => it.stage) == [:asking_giver]
    for outsider in [bo, actor("di", :admin)] {
      expect inbox_size(outsider) == 0
      expect outsider.client.send(Server.introductions.sent()).is_empty()
      expect outsider.refusal(Server.introductions.one(id)) == "There's no such proposal."
    }
  })
}

test "only a connector can propose" {
  play(() => {
    Cast { cy, ann, bo } = usual_cast()
    expect bo.refusal(asking(ann, cy)) == "That's only for connectors."
    expect anonymous().send(asking(ann, bo)) fails e and e.kind is :signed_out
  })
}

test "a connector is told what's wrong with a proposal, and it uses up nothing" {
  play(() => {
    Cast { cy, ann, bo } = usual_cast()
    _ = cy.ask(ann, bo)
    expect cy.refusal(asking(ann, bo)).starts_with("You've already proposed this")
    expect cy.refusal(asking(ann, ann)) == "Choose two different people."
    expect cy.refusal(asking(ann, cy)).starts_with("You can't be in your own proposal.")
    expect cy.refusal(asking(cy, ann)).starts_with("You can't be in your own proposal.")
    expect cy.refusal(asking(bo, ann)) == "bo doesn't welcome requests about “Hiring”."

    di = actor("di")
    expect cy.refusal(asking(ann, di, "Funding")) == "ann doesn't welcome requests about “Funding”."
    _ = cy.ask(ann, di)
  })
}

test "a topic with other capitals or spacing is accepted, and saved in the member's spelling" {
  play(() => {
    Five { cy, di, gil, rae, bo } = five_people()
    gil.welcome(["Cash flow"], 1)
    expect gil.look_at(cy.client.send(asking(gil, rae, "cash  FLOW"))).topic == "Cash flow"
    waiting = di.look_at(di.line_up(gil, bo, "CASH FLOW"))
    expect waiting.wait?.place?.number == 1 and waiting.topic == "Cash flow"
    expect cy.refusal(lining_up(gil, bo, "Cashflow"))
      == "Gil doesn't welcome requests about “Cashflow”."
  })
}

test "spacing doesn't count toward a topic's length, and a blank or endless one is refused" {
  play(() => {
    Five { cy, gil, rae, .. } = five_people()
    longest = "W".repeat(38) + " W"
    gil.welcome([longest], 1)
    for topic in [Text(""), " ", longest.repeat(100)] {
      expect cy.refusal(asking(gil, rae, topic)).starts_with("Gil doesn't welcome")
    }

    expect gil.look_at(cy.client.send(asking(gil, rae, longest.replace(" ", "  ")))).topic
      == longest
  })
}

test "someone who is disabled, or was never there, can't be proposed" {
  play(() => {
    Cast { cy, ann, bo } = usual_cast()
    bo.set_disabled(true)
    for call in [asking(ann, bo), asking(bo, ann), asking(ann, Actor { ..bo, id: "nobody" })] {
      expect cy.refusal(call) == "That person isn't in the network."
    }
  })
}

test "a member who is taking a break can't be asked" {
  play(() => {
    Cast { cy, ann, bo } = usual_cast()
    ann.welcome(["Hiring"], 0)
    expect cy.refusal(asking(ann, bo)) == "ann is taking a break from requests."
  })
}

test "the limit counts every connector's requests, through a restart, for thirty days" {
  play(() => {
    Cast { cy, ann, bo } = usual_cast()
    (di, ed) = (actor("di", :connector), actor("ed", :connector))
    _ = cy.ask(ann, bo)
    wait(24h * 10)
    _ = di.ask(ann, bo)
    kill()
    start([])
    expect ed.refusal(asking(ann, bo)).ends_with("can be asked again in about 20 days.")
    wait(24h * 20 - 5m)
    ed_again = Actor { ..ed, client: signed_in("ed") }
    expect ed_again.refusal(asking(ann, bo)).ends_with("can be asked again within a day.")
    wait(5m)
    _ = ed_again.ask(ann, bo)
    expect ed_again.refusal(asking(ann, cy)).ends_with("can be asked again in about 10 days.")
  })
}

// Stet tries few orders for a scene this long, so the seed is there to give it many more.
test "five connectors race for two openings, and exactly two get through" (_order: sim.Seed) {
  play(() => {
    Cast { ann, bo, .. } = usual_cast()
    connectors = ["di", "ed", "flo", "gus", "hal"].map(name => actor(name, :connector))
    simulate(only: [], () => {
      replies =
        tasks.map_index(connectors.size, i => connectors[i].client.post_call(asking(ann, bo)))
      expect replies.count(reply => reply.status() == 200) == 2
      expect replies.count(reply => reply.contains(full_for_a_month)) == 3
      expect inbox_size(ann) == 2
    })
  })
}

test "a proposal is saved and counted once, even if the server crashes or its disk fails" {
  play(() => {
    Cast { cy, ann, bo } = usual_cast()
    (di, ed) = (actor("di"), actor("ed"))
    same_call = cy.client.with_header("idempotency-key", "first-proposal")
    _ = simulate(() => same_call.post_call(asking(ann, bo)))
    _ = same_call.send(asking(ann, bo))
    expect inbox_size(ann) == 1
    _ = cy.ask(ann, di)
    expect cy.refusal(asking(ann, ed)) == full_for_a_month
  })
}

test "a proposal that has several things wrong with it is refused for the first that's checked" {
  play(() => {
    Five { cy, di, gil, rae, bo } = five_people()
    gil.welcome(["Hiring", "Leases"], 1)
    gil.say_no(di.ask(gil, rae))
    unwelcome = "Gil doesn't welcome requests about “Funding”."
    expect cy.refusal(asking(gil, rae, "Funding"))
      == "Gil has reached their limit, and can be asked again in about 30 days."
    expect cy.refusal(lining_up(gil, rae, "Funding")) == unwelcome

    _ = (cy.line_up(gil, rae), cy.line_up(gil, bo))
    expect cy.refusal(lining_up(gil, di, "Funding")) == unwelcome

    gil.welcome(["Hiring", "Leases"], 0)
    for third in [asking(gil, di, "Funding"), lining_up(gil, di, "Funding")] {
      expect cy.refusal(third) == "Gil is taking a break from requests."
    }

    for repeat in [asking(gil, rae, "Funding"), lining_up(gil, rae, "Funding")] {
      expect cy.refusal(repeat) == "You've already proposed this, and it's still in line."
    }
  })
}
