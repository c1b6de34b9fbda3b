import calls { ExportCall }
import sim
import tasks
import server/scenarios
import ./cast { Cast, actor, asking, usual_cast, withdrawing }
import ./introductions
import ./main { play }

with scenarios

const hidden = "There's no such proposal."

fn saying_yes(id: Str) -> ExportCall<()> { Server.answering.answer(id, true, "") }

test "the first yes reveals the proposal, and the second reveals their addresses" {
  play(() => {
    Cast { cy, ann, bo } = usual_cast()
    id = cy.ask(ann, bo)
    ann.say_yes(id, "Mornings are best.")
    offer = bo.look_at(id)
    expect bo.client.send(Server.introductions.inbox()) == [offer]
    expect offer.stage is :asking_receiver and offer.giver_reply?.note == "Mornings are best."
    expect offer.giver.email is none and ann.look_at(id).receiver.email is none

    bo.say_yes(id)
    expect cy.look_at(id).stage is :introduced
    expect bo.look_at(id).giver.email == "ann@example.com"
    expect ann.look_at(id).receiver.email == "bo@example.com"
  })
}

test "a proposal that's unanswered, declined or withdrawn first stays hidden from the receiver" {
  play(() => {
    Cast { cy, ann, bo } = usual_cast()
    id = cy.ask(ann, bo)
    match each("unanswered", "declined", "withdrawn") {
      "declined" => ann.say_no(id)
      "withdrawn" => cy.client.send(withdrawing(id))
      else => {}
    }

    expect bo.client.send(Server.introductions.inbox()).is_empty()
    expect bo.refusal(Server.introductions.one(id)) == hidden
    expect bo.refusal(saying_yes(id)) == hidden and bo.refusal(withdrawing(id)) == hidden
  })
}

test "declined and withdrawn requests still count against the limit" {
  play(() => {
    Cast { cy, ann, bo } = usual_cast()
    ann.say_no(cy.ask(ann, bo))
    cy.client.send(withdrawing(cy.ask(ann, bo)))
    expect actor("di", :connector)
      .refusal(asking(ann, bo))
      .starts_with("ann has reached their limit")
  })
}

test "a note that comes with a no is only for the connector" {
  play(() => {
    Cast { cy, ann, bo } = usual_cast()
    id = cy.ask(ann, bo)
    ann.say_yes(id)
    bo.say_no(id, "We've fallen out.")
    expect cy.look_at(id).receiver_reply?.note == "We've fallen out."
    expect bo.look_at(id).receiver_reply?.note == "We've fallen out."
    expect ann.look_at(id).stage is :receiver_declined
    expect ann.look_at(id).receiver_reply?.note == "" and bo.look_at(id).giver.email is none
  })
}

test "nobody answers for another, answers twice, or answers what was withdrawn" {
  play(() => {
    Cast { cy, ann, bo } = usual_cast()
    first = cy.ask(ann, bo)
    expect cy.refusal(saying_yes(first)) == "You can't answer for someone else."
    expect actor("di", :admin).refusal(saying_yes(first)) == hidden
    ann.say_no(first)
    expect ann.refusal(saying_yes(first)) == "You've already answered this."

    second = cy.ask(ann, bo)
    cy.client.send(withdrawing(second))
    expect ann.refusal(saying_yes(second)).starts_with("This has been withdrawn")
  })
}

test "only its connector withdraws a proposal, and only as they last saw it" {
  play(() => {
    Cast { cy, ann, bo } = usual_cast()
    id = cy.ask(ann, bo)
    expect ann.refusal(withdrawing(id)) == "Only its connector can withdraw a proposal."
    ann.say_yes(id)
    expect cy.client.send(withdrawing(id)) fails e and e.code == "changed_elsewhere"

    // Cy can still tidy up after they've stopped being a connector.
    cy.set_role(:member)
    cy.client.send(withdrawing(id, :asking_receiver))
    expect bo.look_at(id).stage is :withdrawn
    expect cy.refusal(withdrawing(id, :withdrawn)).starts_with("This is already closed")
    expect cy.refusal(asking(ann, bo)) == "That's only for connectors."
  })
}

test "a member who has paused can still answer, but can't say yes to someone who has left" {
  play(() => {
    Cast { cy, ann, bo } = usual_cast()
    (for_bo, for_di) = (cy.ask(ann, bo), cy.ask(ann, actor("di")))
    ann.welcome([], 0)
    ann.say_yes(for_di)
    bo.set_disabled(true)
    expect ann.refusal(saying_yes(for_bo)).starts_with("bo has left the network")
    ann.say_no(for_bo)
  })
}

// Stet tries few orders for a scene this long, so the seed is there to give it many more.
test "when a yes and a withdrawal cross, one wins, and the receiver hears only of a yes" (
  _order: sim.Seed,
) {
  play(() => {
    Cast { cy, ann, bo } = usual_cast()
    id = cy.ask(ann, bo)
    simulate(only: [], () => {
      worked = tasks.map_index(2, i => {
        reply = if i == 0 {
          ann.client.post_call(saying_yes(id))
        } else {
          cy.client.post_call(withdrawing(id))
        }

        reply.status() == 200
      })

      expect worked[0] != worked[1]
      expect bo.client.send(Server.introductions.inbox()).size == Int(worked[0])
    })
  })
}
