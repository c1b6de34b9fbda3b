// "Between these two", through the page.
import test_tabs { BrowserTab, css }
import server/scenarios { wait }
import ./calendar { morning_of, set_clock }
import ./cast { Actor, Five, asking, five_people, withdrawing }
import ./introductions
import ./main { play }
import ./proposal_form { choose, form_for, give_reason, giver_field, reason_field, receiver_field }

with scenarios, test_tabs

const heading = "Between these two"

// All of the list's words below its heading, which is there only if they are.
fn listed(tab: BrowserTab) -> List<Text> {
  lines = tab.texts(css(".history > :not(h2, ul), .history li"))
    .map(line => line.replace(" Opens in a new tab", ""))
  expect tab.is_visible(heading) != lines.is_empty()
  lines
}

fn screen_of(reader: Actor, id: Str) -> BrowserTab { reader.client.open_tab("/introductions/{id}") }

const cys_a = "Gil helping Rae Hiring · Proposed by Cy on Mar 1, 2027 Introduced"

test "the only proposal between two people has no list" {
  play(() => {
    Five { cy, gil, rae, .. } = five_people()
    a = cy.introduce(gil, rae)
    for reader in [cy, gil, rae] { expect listed(screen_of(reader, a)) == [] }
  })
}

test "a proposal lists an older or a newer one, in each reader's words and without its note" {
  play(() => {
    Five { cy, gil, rae, .. } = five_people()
    a = cy.introduce(gil, rae)
    set_clock(morning_of("03-05"))
    b = cy.client.send(asking(rae, gil, "Leases"))
    expect rae.client.open_tab("/").is_visible("1 of 10 used")
    raes = screen_of(rae, b)
    expect listed(raes) == [cys_a]

    rae.say_yes(b)
    gil.say_no(b, "Not this year.")
    raes.click(css(".history a"))
    expect raes.address().ends_with("/introductions/{a}")
    expect listed(raes) == ["Rae helping Gil Leases · Proposed by Cy on Mar 5, 2027 Gil declined"]
    expect listed(screen_of(cy, a))
      == ["Rae helping Gil Leases · Proposed by you on Mar 5, 2027 Gil declined"]
    expect listed(screen_of(gil, a))
      == ["Rae helping Gil Leases · Proposed by Cy on Mar 5, 2027 You declined"]
  })
}

// Cy proposes that Gil help Bo on each of March 2 to 6. This returns their ids, in that order.
fn five_noes(cy: Actor, gil: Actor, bo: Actor) -> List<Text> {
  [2, 3, 4, 5, 6].map(day => {
    set_clock(morning_of("03-0{day}"))
    id = cy.ask(gil, bo)
    gil.say_no(id)
    id
  })
}

test "a proposal lists the newest three of the others, and counts the rest" {
  play(() => {
    Five { cy, gil, rae, bo, .. } = five_people()
    _ = cy.introduce(gil, rae)
    entries = [6, 4, 3].map(
      day => Text("Gil helping Bo Hiring · Proposed by Cy on Mar {day}, 2027 You declined")
    )
    expect listed(screen_of(gil, five_noes(cy, gil, bo)[3])) == entries + ["and 1 more"]
  })
}

test "the two see an earlier connector's proposal, and the later connector doesn't" {
  play(() => {
    Five { cy, di, gil, rae, .. } = five_people()
    _ = cy.introduce(gil, rae)
    set_clock(morning_of("03-08"))
    id = di.client.send(asking(gil, rae, "Leases"))
    gils = screen_of(gil, id)
    expect listed(gils) == [cys_a]
    gils.click("Say yes to Rae")
    gils.click("Send my yes")
    expect listed(screen_of(rae, id)) == [cys_a]
    expect listed(screen_of(di, id)) == []
  })
}

test "one that waited appears on an open screen once it's asked, and is dated by that" {
  play(() => {
    Five { cy, gil, rae, .. } = five_people()
    a = cy.introduce(gil, rae)
    gil.welcome(["Hiring"], 1)
    _ = cy.line_up(gil, rae)
    set_clock(morning_of("03-03"))
    (gils, raes) = (screen_of(gil, a), screen_of(rae, a))
    expect listed(gils) == []

    gil.welcome(["Hiring"], 2)
    wait(1m)
    expect listed(gils)
      == ["Gil helping Rae Hiring · Proposed by Cy on Mar 3, 2027 Waiting for you"]
    expect listed(raes) == []
    expect listed(screen_of(cy, a))
      == ["Gil helping Rae Hiring · Proposed by you on Mar 1, 2027 Waiting for Gil"]
  })
}

const my_a = "Gil helping Rae Hiring · Proposed by you on Mar 1, 2027 Introduced"

test "the form's list follows the choice of people, and what's been typed stays" {
  play(() => {
    Five { cy, gil, rae, .. } = five_people()
    a = cy.introduce(gil, rae)
    tab = cy.client.open_tab("/proposals/new")
    choose(tab, giver_field, "gil")
    expect listed(tab) == []
    tab.type(reason_field, "A first hire.")
    choose(tab, receiver_field, "rae")
    expect listed(tab) == [my_a]
    expect tab.screen().cut_text(heading).1?.contains(reason_field) == true

    choose(tab, receiver_field, "bo")
    expect listed(tab) == [] and tab.value(reason_field) == "A first hire."
    choose(tab, giver_field, "rae")
    choose(tab, receiver_field, "gil")
    expect listed(tab) == [my_a] and tab.value(reason_field) == "A first hire."

    expect tab.attribute(css(".history a"), "href") == "/introductions/{a}"
  })
}

test "a connector who opens an entry still has the form as they left it" {
  play(() => {
    Five { cy, gil, rae, .. } = five_people()
    _ = cy.introduce(gil, rae)
    tab = form_for(cy, "gil", "rae")
    give_reason(tab, "Leases")
    tab.click(css(".history a"))
    expect tab.value(reason_field) == "A first hire." and tab.is_checked("Leases")
    expect listed(tab) == [my_a]
  })
}

test "the form lists the newest three, and counts the rest" {
  play(() => {
    Five { cy, gil, rae, bo, .. } = five_people()
    _ = cy.introduce(gil, rae)
    _ = five_noes(cy, gil, bo)
    entries = [6, 5, 4].map(
      day => Text("Gil helping Bo Hiring · Proposed by you on Mar {day}, 2027 Gil declined")
    )
    expect listed(form_for(cy, "gil", "bo")) == entries + ["and 2 more"]
  })
}

test "the form lists one that's in line, which is still refused as a repeat" {
  play(() => {
    Five { cy, gil, rae, .. } = five_people()
    _ = cy.introduce(gil, rae)
    gil.welcome(["Hiring", "Leases"], 1)
    set_clock(morning_of("03-10"))
    id = cy.line_up(gil, rae, "Leases")
    tab = form_for(cy, "gil", "rae")
    entry = "Gil helping Rae Leases · Proposed by you on Mar 10, 2027"
    expect listed(tab) == ["{entry} 1st in line", my_a]

    give_reason(tab, "Leases", "A new lease.")
    tab.click("Wait in line")
    expect tab.is_visible("You've already proposed this, and it's still in line.")

    cy.client.send(withdrawing(id, :in_line))
    wait(5s)
    expect listed(tab) == ["{entry} Withdrawn", my_a] and tab.value(reason_field) == "A new lease."
  })
}

test "the form goes by who people are, and not by what they're called" {
  play(() => {
    Five { cy, gil, rae, bo, .. } = five_people()
    _ = cy.introduce(gil, rae)
    rae.rename("Rachel")
    bo.rename("Rae")
    expect listed(form_for(cy, "gil", "rae")) == [my_a]
    expect listed(form_for(cy, "gil", "bo")) == []
  })
}

test "a list that's slow to come is never another pair's, and doesn't hold up the form" {
  play(() => {
    Five { cy, gil, rae, .. } = five_people()
    _ = cy.introduce(gil, rae)
    tab = form_for(cy, "gil", "rae", "Hiring")
    tab.set_network(:late_request(20s), only: "history/between")
    choose(tab, receiver_field, "bo")
    expect listed(tab) == []

    tab.set_network(:ok)
    tab.click("Ask Gil first")
    expect cy.client.send(Server.introductions.sent()).map(it => it.receiver.name) == ["Bo", "Rae"]
    wait(20s)  // for the late request to arrive
  })
}

test "a list that can't be fetched doesn't stop the form, and comes once it can be" {
  play(() => {
    Five { cy, gil, rae, .. } = five_people()
    _ = cy.introduce(gil, rae)
    tab = form_for(cy, "gil", "bo", "Hiring")
    tab.set_network(:lost_request(1_000), only: "history/between")
    choose(tab, receiver_field, "rae")
    wait(1m)
    expect listed(tab) == []
    if each(true, false) {
      tab.click("Ask Gil first")
      expect listed(tab) == [my_a] and tab.is_visible("Waiting for Gil")
    } else {
      tab.set_network(:ok)
      wait(30s)
      expect listed(tab) == [my_a] and tab.value(reason_field) == "A first hire."
    }
  })
}
