import server/scenarios { Checkpoint, checkpoint, last_as_reply, wait }
import ./account { signed_in }
import ./cast { Cast, usual_cast, withdrawing }
import ./main { play }
import ./people

with scenarios

// Returns the names of those who are mailed because of `step`.
fn mailed_by(step: fn()) -> Text {
  wait(1m)
  since = checkpoint()
  step()
  wait(1m)
  ["cy", "ann", "bo"]
    .filter(name => not since.outgoing_calls("MAIL {name}@example.com").is_empty())
    .join(" ")
}

test "the giver's email has a link, and not the reason" {
  play(() => {
    Cast { cy, ann, bo } = usual_cast()
    since = checkpoint()
    id = cy.ask(ann, bo)
    wait(1m)
    expect last_as_reply(since.outgoing_calls("MAIL ann@example.com")).body.lines() == [
      "cy asks if you'd help bo, who hears nothing unless you say yes.",
      "",
      "https://app.example/introductions/{id}",
    ]
    expect since.outgoing_calls("MAIL bo@example.com").is_empty()
  })
}

test "the receiver isn't mailed about a no, or an early withdrawal" {
  play(() => {
    Cast { cy, ann, bo } = usual_cast()
    first = cy.ask(ann, bo)
    expect mailed_by(() => ann.say_no(first)) == "cy"
    second = cy.ask(ann, bo)
    expect mailed_by(() => cy.client.send(withdrawing(second))) == "ann"
  })
}

test "from the first yes on, each step is mailed to the other two" {
  play(() => {
    Cast { cy, ann, bo } = usual_cast()
    first = cy.ask(ann, bo)
    expect mailed_by(() => ann.say_yes(first)) == "cy bo"
    expect mailed_by(() => cy.client.send(withdrawing(first, :asking_receiver))) == "ann bo"
    second = cy.ask(ann, bo)
    ann.say_yes(second)
    expect mailed_by(() => bo.say_yes(second)) == "cy ann"
  })
}

test "someone who has been disabled gets no more mail" {
  play(() => {
    Cast { cy, ann, bo } = usual_cast()
    id = cy.ask(ann, bo)
    signed_in("admin").send(Server.people.set_disabled(cy.id, true))
    expect mailed_by(() => ann.say_yes(id)) == "bo"
  })
}
