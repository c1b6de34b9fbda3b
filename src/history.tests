// Which proposals each reader is told have passed between two people.
import server/scenarios { wait }
import ./calendar { morning_of, set_clock }
import ./cast { Actor, Five, asking, five_people, withdrawing }
import ./main { play }

with scenarios

fn History.ids(self) -> (List<Text>, Int) { (@newest.map(it => it.id), @more) }

fn on_form(reader: Actor, one: Actor, other: Actor) -> (List<Text>, Int) {
  reader.client.send(Server.history.between(one.id, other.id)).ids()
}

fn beside(reader: Actor, id: Str) -> (List<Text>, Int) {
  reader.client.send(Server.history.around(id)).ids()
}

test "only proposals between exactly those two are listed, either way round" {
  play(() => {
    Five { cy, gil, rae, bo, .. } = five_people()
    a = cy.introduce(gil, rae)
    (b, for_bo, _) = (cy.ask(rae, gil), cy.ask(gil, bo), cy.ask(rae, bo))
    expect on_form(cy, gil, rae) == ([b, a], 0) and on_form(cy, rae, gil) == ([b, a], 0)
    expect on_form(cy, bo, gil) == ([for_bo], 0) and on_form(cy, gil, gil) == ([], 0)
    for reader in [cy, rae] {
      expect beside(reader, a) == ([b], 0) and beside(reader, b) == ([a], 0)
    }

    expect beside(gil, for_bo) == ([], 0)
  })
}

test "a receiver's list neither has nor counts those that the giver didn't say yes to" {
  play(() => {
    Five { cy, gil, rae, .. } = five_people()
    a = cy.introduce(gil, rae)
    for _ in 0..3 { gil.say_no(cy.ask(gil, rae)) }
    cy.client.send(withdrawing(cy.ask(gil, rae)))
    unanswered = cy.ask(gil, rae)
    expect beside(gil, a).1 == 2 and beside(rae, a) == ([], 0)
    expect rae.refusal(Server.history.around(unanswered)) == "There's no such proposal."
    expect rae.refusal(Server.history.around("none")) == "There's no such proposal."

    gil.say_yes(unanswered)
    expect beside(rae, a) == ([unanswered], 0)
  })
}

test "a connector's list neither has nor counts another's, even if they're an admin" {
  play(() => {
    Five { cy, di, gil, rae, .. } = five_people()
    a = cy.introduce(gil, rae)
    di.set_role(:admin)
    for _ in 0..3 { gil.say_no(cy.ask(gil, rae)) }
    expect on_form(di, gil, rae) == ([], 0)

    dis = di.ask(gil, rae)
    expect on_form(di, gil, rae) == ([dis], 0) and beside(di, dis) == ([], 0)
    expect not beside(cy, a).0.has(dis) and on_form(cy, gil, rae).1 == 1
  })
}

// Otherwise she could try each id in the directory, and so find the address of whoever it's for.
test "a connector who has been asked can't use the form's query to find whom it's for" {
  play(() => {
    Five { cy, di, gil, rae, .. } = five_people()
    _ = cy.introduce(gil, rae)
    di.welcome(["Hiring"], 1)
    _ = cy.ask(di, rae)
    expect on_form(di, di, rae) == ([], 0)
  })
}

test "only its connector gets one that's in line, was withdrawn from there or has lapsed" {
  play(() => {
    Five { cy, gil, rae, .. } = five_people()
    a = cy.introduce(gil, rae)
    gil.welcome(["Hiring", "Leases"], 1)
    withdrawn = cy.line_up(gil, rae)
    cy.client.send(withdrawing(withdrawn, :in_line))
    lapsed = cy.line_up(gil, rae, "Leases")
    gil.welcome(["Hiring"], 2)
    wait(1m)
    gil.welcome(["Hiring"], 1)
    in_line = cy.line_up(gil, rae)
    expect [in_line, lapsed].map(id => cy.look_at(id).stage) == [:in_line, :not_asked]
    expect beside(cy, a) == ([in_line, lapsed, withdrawn], 0)
    for reader in [gil, rae] { expect beside(reader, a) == ([], 0) }
  })
}

test "one that waited goes by when it was made for its connector, and when it was asked for others" {
  play(() => {
    Five { cy, gil, rae, .. } = five_people()
    a = cy.introduce(gil, rae)
    gil.welcome(["Hiring"], 1)
    waited = cy.line_up(gil, rae)
    set_clock(morning_of("03-02"))
    direct = cy.client.send(asking(rae, gil, "Leases"))
    rae.say_yes(direct)
    set_clock(morning_of("03-03"))
    gil.welcome(["Hiring"], 2)
    wait(1m)
    gil.say_yes(waited)
    expect beside(cy, a) == ([direct, waited], 0)
    for reader in [gil, rae] { expect beside(reader, a) == ([waited, direct], 0) }
  })
}
