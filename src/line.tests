// Waiting in line. Each scene starts from gils_line.tests.
import sim
import tasks
import server/scenarios
import ./account { signed_in }
import ./answering
import ./cast { Cast, actor, asking, lining_up, usual_cast, withdrawing }
import ./gils_line { GilsLine, gils_line, set_clock }
import ./introductions
import ./main { play }
import ./people

with scenarios

test "a proposal in line uses no request, sends no mail, and is only its connector's to see" {
  play(() => {
    scene = gils_line()
    GilsLine { cy, di, gil, rae, bo, a, b, c, .. } = scene
    expect scene.stages() == [:in_line, :in_line, :in_line]
    expect cy.client.send(Server.introductions.sent()).map(it => it.id)[..2] == [c, a]
    expect di.client.send(Server.introductions.sent())
        .filter(it => it.stage is :in_line)
        .map(it => it.id)
      == [b]
    expect scene.gils_own().used == 2 and scene.mailed() == []
    expect [gil, rae, bo].map(it => it.client.send(Server.introductions.inbox()).size) == [2, 0, 0]
    for outsider in [gil, rae, bo, di] {
      expect outsider.client.send(Server.introductions.waiting_count()) == 0
      expect outsider.refusal(Server.introductions.one(a)) == "There's no such proposal."
      expect outsider.refusal(Server.answering.answer(a, true, "")) == "There's no such proposal."
      expect outsider.refusal(withdrawing(a, :in_line)) == "There's no such proposal."
    }
  })
}

test "a third from one connector, a repeat and an ordinary proposal are all refused" {
  play(() => {
    GilsLine { cy, di, gil, rae, bo, .. } = gils_line()
    expect cy.refusal(lining_up(gil, di)) == "You already have two proposals in line for Gil."
    for repeat in [lining_up(gil, bo, "Leases"), asking(gil, bo)] {
      expect di.refusal(repeat) == "You've already proposed this, and it's still in line."
    }

    // It's 55 days to May 4.
    expect di.refusal(asking(gil, rae))
      == "Gil has reached their limit, and can be asked again in about 55 days."
    expect di.client.send(Server.introductions.sent()).size == 2
    expect di.look_at(di.line_up(gil, rae)).stage is :in_line
  })
}

test "a connector's two places are for each line, and a withdrawal frees one" {
  play(() => {
    GilsLine { cy, di, gil, rae, bo, a, .. } = gils_line()
    bo.welcome(["Hiring"], 1)
    _ = di.ask(bo, rae)
    expect cy.look_at(cy.line_up(bo, rae)).stage is :in_line
    cy.client.send(withdrawing(a, :in_line))
    expect cy.look_at(cy.line_up(gil, rae)).stage is :in_line
  })
}

test "waiting in line is checked like any proposal, and refused during a pause" {
  play(() => {
    GilsLine { cy, di, gil, rae, bo, .. } = gils_line()
    expect bo.refusal(lining_up(gil, rae)) == "That's only for connectors."
    expect di.refusal(lining_up(gil, gil)) == "Choose two different people."
    expect di.refusal(lining_up(gil, di)).starts_with("You can't be in your own proposal.")
    expect di.refusal(lining_up(gil, rae, "Funding"))
      == "Gil doesn't welcome requests about “Funding”."
    signed_in("admin").send(Server.people.set_disabled(rae.id, true))
    expect di.refusal(lining_up(gil, rae)) == "That person isn't in the network."
    gil.welcome(["Hiring"], 0)
    expect di.refusal(lining_up(gil, cy)) == "Gil is taking a break from requests."
  })
}

test "a member who has become free is asked at once" {
  play(() => {
    Cast { cy, ann, bo } = usual_cast()
    id = cy.line_up(ann, bo)
    expect ann.look_at(id).may_answer
    expect cy.refusal(lining_up(ann, bo)).ends_with("it's still waiting for an answer.")
  })
}

test "a connector who sends four at once gets just two places" (_order: sim.Seed) {
  play(() => {
    GilsLine { cy, di, gil, rae, bo, .. } = gils_line()
    (ed, receivers) = (actor("ed", :connector), [cy, di, rae, bo])
    simulate(only: [], () => {
      replies = tasks.map(receivers, receiver => ed.client.post_call(lining_up(gil, receiver)))
      expect replies.count(reply => reply.status() == 200) == 2
      expect replies.count(reply => reply.contains("You already have two")) == 2
    })
  })
}

test "a withdrawal from the line costs nothing, and the giver never learns of it" {
  play(() => {
    scene = gils_line()
    GilsLine { cy, gil, a, .. } = scene
    set_clock("03-12")
    cy.client.send(withdrawing(a, :in_line))
    expect scene.stages() == [:withdrawn, :in_line, :in_line]
    expect scene.mailed() == [] and scene.gils_own().used == 2
    expect gil.client.send(Server.introductions.inbox()).size == 2
    expect gil.refusal(Server.introductions.one(a)) == "There's no such proposal."
  })
}
