// What becomes of a proposal when one of its people is disabled.
import test_tabs { css }
import server/scenarios { becomes_true, checkpoint, wait }
import ./cast { Five, five_people }
import ./joining { signed_in }
import ./main { play }

with scenarios, test_tabs

test "a receiver whose giver has left is told so, and can say yes once they're back" {
  play(() => {
    Five { cy, gil, bo, .. } = five_people()
    id = cy.ask(gil, bo)
    gil.say_yes(id)
    wait(1m)  // for the mail to go out
    (bos, cys, since) = (bo.client.open_tab("/"), cy.client.open_tab("/proposals"), checkpoint())
    gil.set_disabled(true)

    expect becomes_true(10s, () => bos.is_visible("Nobody is waiting on you."))
    expect bos.count(css(".count")) == 0
    expect bos.texts(css(".earlier .status")) == ["Gil has left the network"]
    wait(1s)
    bos.click(css(".earlier a"))
    expect bos.texts(css("main .status, .step-waiting"))
      == ["Gil has left the network", "Gil has left the network"]
    expect bos.count(css("main button")) == 0 and bos.texts(css("h3")) == ["The proposal"]
    expect cys.texts(css("tbody .status")) == ["Gil has left the network"]
    expect cys.texts(css(".stats dd")) == ["0", "0", "1", "0", "0"]

    gil.set_disabled(false)
    wait(1m)
    expect since.outgoing_calls("MAIL").is_empty()
    expect cys.texts(css("tbody .status")) == ["Waiting for Bo"]
      and bos.texts(css(".count")) == ["1"]
    bos.click("Say yes to Gil")
    bos.click("Send my yes")
    expect cy.look_at(id).stage is :introduced
  })
}

test "one whose receiver has left still counts, stays hidden from them, and can be withdrawn" {
  play(() => {
    Five { cy, gil, rae, .. } = five_people()
    id = cy.ask(gil, rae)
    rae.set_disabled(true)
    (gils, cys) = (gil.client.open_tab("/"), cy.client.open_tab("/introductions/{id}"))
    expect gils.texts(css(".earlier .status")) == ["Rae has left the network"]
    expect gils.is_visible("1 of 10 used")
    expect cys.texts(css("main .status")) == ["Rae has left the network"]

    rae.set_disabled(false)
    raes = signed_in("rae").open_tab("/")
    expect raes.is_visible("Nobody is waiting on you.") and not raes.is_visible("Earlier")
    raes.visit("/introductions/{id}")
    expect raes.is_visible("There's no such proposal.")

    rae.set_disabled(true)
    wait(5s)
    cys.click("Withdraw")
    cys.click("Withdraw it")
    expect cys.texts(css("main .status")) == ["Withdrawn"]
  })
}

test "it has the name that it kept, and the giver's if both have left, between these two as well" {
  play(() => {
    Five { cy, gil, rae, .. } = five_people()
    (first, second) = (cy.ask(gil, rae), cy.ask(rae, gil))
    gil.rename("Gilbert")
    gil.set_disabled(true)
    raes = rae.client.open_tab("/")
    expect raes.texts(css(".earlier .status")) == ["Gil has left the network"]

    rae.set_disabled(true)
    for (id, own, other) in [(first, "Gil", "Rae"), (second, "Rae", "Gil")] {
      expect cy.client.open_tab("/introductions/{id}").texts(css("main .status"))
        == ["{own} has left the network", "{other} has left the network"]
    }
  })
}

test "a no from a screen that's out of date is still accepted" {
  play(() => {
    Five { cy, gil, rae, .. } = five_people()
    id = cy.ask(gil, rae)
    tab = gil.client.open_tab("/")
    tab.click("Say no to Rae")
    tab.set_network(:late_request(2s))
    tab.click("Send my no")
    rae.set_disabled(true)
    expect becomes_true(10s, () => tab.texts(css(".earlier .status")) == ["You declined"])
    expect cy.look_at(id).stage is :giver_declined
  })
}

test "one in line keeps its place when its receiver leaves, and lapses at its turn" {
  play(() => {
    Five { cy, di, gil, rae, bo } = five_people()
    gil.welcome(["Hiring", "Leases"], 1)
    gil.say_no(di.ask(gil, bo))
    id = cy.line_up(gil, rae)
    rae.set_disabled(true)
    tab = cy.client.open_tab("/introductions/{id}")
    expect tab.texts(css("main .status")) == ["1st in line"]

    gil.welcome(["Hiring", "Leases"], 2)
    expect becomes_true(1m, () => tab.texts(css("main .status")) == ["Not asked"])
    expect tab.texts(css(".timeline :is(strong, .note)")) == [
      "It joined the line",
      "It lapsed at its turn",
      "Rae had left the network.",
      "Gil and Rae were never told",
    ]
    expect gil.client.open_tab("/").is_visible("1 of 2 used")
  })
}

test "a proposal goes ahead without its connector, and an introduction outlasts one of its two" {
  play(() => {
    Five { cy, gil, rae, .. } = five_people()
    id = cy.ask(gil, rae)
    cy.set_disabled(true)
    expect gil.client.open_tab("/").texts(css(".count")) == ["1"]
    for person in [gil, rae] { person.say_yes(id) }
    expect rae.look_at(id).stage is :introduced

    rae.set_disabled(true)
    tab = gil.client.open_tab("/introductions/{id}")
    expect tab.texts(css("main .status")) == ["Introduced"]
    expect tab.is_visible("You can reach Rae at rae@example.com")
  })
}
