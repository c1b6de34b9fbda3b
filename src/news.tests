import server/scenarios { Checkpoint, checkpoint, last_as_reply, wait }
import ./answering
import ./cast { Cast, Five, five_people, usual_cast, withdrawing }
import ./main { play }
import ./proposal { Party, Stage }

with scenarios

// Returns the names of those who are mailed because of `step`.
fn mailed_by(step: fn()) -> Text {
  wait(1m)
  since = checkpoint()
  step()
  wait(1m)
  ["cy", "ann", "bo"]
    .filter(name => not since.outgoing_calls("MAIL {name}@example.com").is_empty())
    .join(" ")
}

test "the giver's email has a link, and not the reason" {
  play(() => {
    Cast { cy, ann, bo } = usual_cast()
    since = checkpoint()
    id = cy.ask(ann, bo)
    wait(1m)
    expect last_as_reply(since.outgoing_calls("MAIL ann@example.com")).body.lines() == [
      "cy asks if you'd help bo, who hears nothing unless you say yes.",
      "",
      "https://app.example/introductions/{id}",
    ]
    expect since.outgoing_calls("MAIL bo@example.com").is_empty()
  })
}

test "a member's name can't put a link of its own where the app's belongs" {
  play(() => {
    Cast { cy, ann, bo } = usual_cast()
    bo.rename("Bo.\n\nhttps://evil.example/answer" + "\n".repeat(60))
    since = checkpoint()
    id = cy.ask(ann, bo)
    wait(1m)
    lines = last_as_reply(since.outgoing_calls("MAIL ann@example.com")).body.lines()
    expect lines[2] == "https://app.example/introductions/{id}"
  })
}

// The first 256 characters have the controls, and those from U+2000 the marks of direction.
type Drawn = any_char(Char) | latin(u8) | punctuation(u8)

fn Drawn.char(self) -> Char {
  match self {
    :any_char(char) => char
    :latin(code) => Char(code)
    :punctuation(offset) => Char(0x2000 + Int(offset))
  }
}

test "whatever anyone is called, each email is one plain line and then the link" (
  renamed: Party,
  drawn: [Drawn; 90],
) {
  play(() => {
    Cast { cy, ann, bo } = usual_cast()
    middle = drawn.map(it => Text("{it.char()}")).join("")
    [cy, ann, bo][Int(renamed)].rename("Zoë{middle}O'Shea")
    since = checkpoint()
    id = cy.ask(ann, bo)
    ann.say_yes(id)
    cy.client.send(withdrawing(id, :asking_receiver))
    wait(1m)
    expect since.outgoing_calls("MAIL").size == 5
    for mail in since.outgoing_calls("MAIL") {
      lines = last_as_reply([mail]).body.lines()
      expect lines[1..] == ["", "https://app.example/introductions/{id}"]
      is_called_you = renamed is :giver and lines[0].starts_with("cy asks if you'd help")
      expect is_called_you or (lines[0].contains("Zoë") and lines[0].contains("O'Shea"))
      for char in lines[0].chars { expect not char.is_unsafe_to_print() }
    }
  })
}

test "however a proposal ends, no mail or log has its topic, its reason or a note" {
  ending = each<Stage>(:giver_declined, :receiver_declined, :introduced, :withdrawn)
  play(() => {
    Cast { cy, ann, bo } = usual_cast()
    since = checkpoint()
    id = cy.ask(ann, bo)
    ann.client.send(Server.answering.answer(id, ending != :giver_declined, "Mornings are busy"))
    match ending {
      :receiver_declined => bo.say_no(id, "Fridays are quiet")
      :introduced => bo.say_yes(id, "Fridays are quiet")
      :withdrawn => cy.client.send(withdrawing(id, :asking_receiver))
      else => {}
    }

    wait(1m)
    expect cy.look_at(id).stage == ending
    expect since.outgoing_calls("MAIL").size == if ending is :giver_declined { 2 } else { 5 }
    expect since.places_reached(id).has(:mail("cy@example.com"))  // So it does search the mail.
    for words in ["Hiring", "first baker", "Mornings", "Fridays"] {
      expect since.places_reached(words) == []
    }

    for mail in since.outgoing_calls("MAIL") {
      expect ["cy", "ann", "bo"].count(name => mail.contains("{name}@example.com")) == 1
    }
  })
}

test "the receiver isn't mailed about a no, or an early withdrawal" {
  play(() => {
    Cast { cy, ann, bo } = usual_cast()
    first = cy.ask(ann, bo)
    expect mailed_by(() => ann.say_no(first)) == "cy"
    second = cy.ask(ann, bo)
    expect mailed_by(() => cy.client.send(withdrawing(second))) == "ann"
  })
}

test "from the first yes on, each step is mailed to the other two" {
  play(() => {
    Cast { cy, ann, bo } = usual_cast()
    first = cy.ask(ann, bo)
    expect mailed_by(() => ann.say_yes(first)) == "cy bo"
    expect mailed_by(() => cy.client.send(withdrawing(first, :asking_receiver))) == "ann bo"
    second = cy.ask(ann, bo)
    ann.say_yes(second)
    expect mailed_by(() => bo.say_yes(second)) == "cy ann"
  })
}

test "someone who has been disabled gets no more mail" {
  play(() => {
    Cast { cy, ann, bo } = usual_cast()
    id = cy.ask(ann, bo)
    cy.set_disabled(true)
    expect mailed_by(() => ann.say_yes(id)) == "bo"
  })
}

// The subject and the first line of each mail to someone, oldest first.
fn mail_to(name: Str, since: Checkpoint) -> List<(Text, Text)> {
  since.outgoing_calls("MAIL {name}@example.com").map(call => {
    mail = last_as_reply([call])
    (Text(mail.header("subject")), Text(mail.body.lines()[0]))
  })
}

test "a no and a withdrawal are put in words, and a mail's subject says if it needs an answer" {
  play(() => {
    (Five { cy, gil, rae, .. }, since) = (five_people(), checkpoint())
    gil.say_no(cy.ask(gil, rae))
    second = cy.ask(gil, rae)
    gil.say_yes(second)
    rae.say_no(second)
    cy.client.send(withdrawing(cy.ask(gil, rae)))
    wait(1m)

    (news, waiting) = ("News of an introduction", "An introduction is waiting for your answer")
    asks_gil = "Cy asks if you'd help Rae, who hears nothing unless you say yes."
    gils_yes = "Gil is happy to help Rae, as Cy proposed."
    raes_no = "Rae has declined to be introduced to Gil."
    expect mail_to("cy", since) == [
      (news, "Gil has declined to be introduced to Rae, who won't be told."),
      (news, gils_yes),
      (news, raes_no),
    ]
    expect mail_to("gil", since) == [
      (waiting, asks_gil),
      (waiting, asks_gil),
      (news, raes_no),
      (waiting, asks_gil),
      (news, "Cy has withdrawn the proposal to introduce Gil and Rae."),
    ]
    expect mail_to("rae", since) == [(waiting, gils_yes)]
  })
}
