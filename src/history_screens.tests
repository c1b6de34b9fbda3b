// "Between these two", through the page.
import test_tabs { BrowserTab, css }
import server/scenarios { wait }
import ./cast { Actor, asking }
import ./gil_and_rae { GilAndRae, gil_and_rae }
import ./gils_line { set_clock }
import ./main { play }

with scenarios, test_tabs

const heading = "Between these two"

// All of the list's words below its heading, which is there only if they are.
fn listed(tab: BrowserTab) -> List<Text> {
  lines = tab.texts(css(".history > :not(h2, ul), .history li"))
  expect tab.is_visible(heading) != lines.is_empty()
  lines
}

fn screen_of(reader: Actor, id: Str) -> BrowserTab { reader.client.open_tab("/introductions/{id}") }

const cys_a = "Gil helping Rae Hiring · Proposed by Cy on Mar 1, 2027 Introduced"

test "the only proposal between two people has no list" {
  play(() => {
    GilAndRae { cy, gil, rae, a, .. } = gil_and_rae()
    for reader in [cy, gil, rae] { expect listed(screen_of(reader, a)) == [] }
  })
}

test "a proposal lists an older or a newer one, in each reader's words and without its note" {
  play(() => {
    GilAndRae { cy, gil, rae, a, .. } = gil_and_rae()
    set_clock("03-05")
    b = cy.client.send(asking(rae, gil, "Leases"))
    expect rae.client.open_tab("/").is_visible("1 of 10 used")
    raes = screen_of(rae, b)
    expect listed(raes) == [cys_a]

    rae.say_yes(b)
    gil.say_no(b, "Not this year.")
    raes.click(css(".history a"))
    expect raes.address().ends_with("/introductions/{a}")
    expect listed(raes) == ["Rae helping Gil Leases · Proposed by Cy on Mar 5, 2027 Gil declined"]
    expect listed(screen_of(cy, a))
      == ["Rae helping Gil Leases · Proposed by you on Mar 5, 2027 Gil declined"]
    expect listed(screen_of(gil, a))
      == ["Rae helping Gil Leases · Proposed by Cy on Mar 5, 2027 You declined"]
  })
}

// Cy proposes that Gil help Bo on each of March 2 to 6. This returns their ids, in that order.
fn five_noes(cy: Actor, gil: Actor, bo: Actor) -> List<Text> {
  [2, 3, 4, 5, 6].map(day => {
    set_clock("03-0{day}")
    id = cy.ask(gil, bo)
    gil.say_no(id)
    id
  })
}

test "a proposal lists the newest three of the others, and counts the rest" {
  play(() => {
    GilAndRae { cy, gil, bo, .. } = gil_and_rae()
    entries = [6, 4, 3].map(
      day => Text("Gil helping Bo Hiring · Proposed by Cy on Mar {day}, 2027 You declined")
    )
    expect listed(screen_of(gil, five_noes(cy, gil, bo)[3])) == entries + ["and 1 more"]
  })
}

test "the two see an earlier connector's proposal, and the later connector doesn't" {
  play(() => {
    GilAndRae { di, gil, rae, .. } = gil_and_rae()
    set_clock("03-08")
    id = di.client.send(asking(gil, rae, "Leases"))
    gils = screen_of(gil, id)
    expect listed(gils) == [cys_a]
    gils.click("Say yes to Rae")
    gils.click("Send my yes")
    expect listed(screen_of(rae, id)) == [cys_a]
    expect listed(screen_of(di, id)) == []
  })
}

test "one that waited appears on an open screen once it's asked, and is dated by that" {
  play(() => {
    GilAndRae { cy, gil, rae, a, .. } = gil_and_rae()
    gil.welcome(["Hiring"], 1)
    _ = cy.line_up(gil, rae)
    set_clock("03-03")
    (gils, raes) = (screen_of(gil, a), screen_of(rae, a))
    expect listed(gils) == []

    gil.welcome(["Hiring"], 2)
    wait(1m)
    expect listed(gils)
      == ["Gil helping Rae Hiring · Proposed by Cy on Mar 3, 2027 Waiting for you"]
    expect listed(raes) == []
    expect listed(screen_of(cy, a))
      == ["Gil helping Rae Hiring · Proposed by you on Mar 1, 2027 Waiting for Gil"]
  })
}
