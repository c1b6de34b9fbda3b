// A connector's list of proposals, through the page.
import test_tabs { BrowserTab, css }
import server/scenarios { becomes_true, wait }
import ./answering
import ./cast { Cast, Five, five_people, usual_cast, withdrawing }
import ./high_street { high_street }
import ./introductions
import ./main { play }
import ./proposal { Stage }

with scenarios, test_tabs

test "a connector sees where each of their own proposals stands, newest first" {
  play(() => {
    tab = high_street().connector.client.open_tab("/proposals")
    expect tab.texts(css(".stats dd")) == ["0", "2", "1", "1", "2"]
    expect tab.texts(css("tbody .status")) == [
      "Waiting for Ben Lindqvist",
      "Waiting for Amara Okafor",
      "Waiting for Ben Lindqvist",
      "Withdrawn",
      "Dev Patel declined",
      "Introduced",
    ]
    expect tab.texts(css("tbody strong"))[..4]
      == ["Ben Lindqvist", "Dev Patel", "Amara Okafor", "Tom Whelan"]
    expect tab.is_visible("Mar 4, 2027")
    tab.click("Dev Patel and Grace Liu")
    expect tab.is_visible("I act for her landlord.")
  })
}

test "the board starts empty, and follows each answer as it comes" {
  play(() => {
    Cast { cy, ann, bo } = usual_cast()
    tab = cy.client.open_tab("/proposals")
    expect tab.is_visible("You haven't proposed an introduction yet.")
    id = cy.ask(ann, bo)
    ann.say_yes(id)
    expect becomes_true(10s, () => tab.texts(css(".stats dd")) == ["0", "0", "1", "0", "0"])
    bo.say_no(id)
    expect becomes_true(10s, () => tab.texts(css(".stats dd")) == ["0", "0", "0", "0", "1"])
    expect tab.is_visible("bo declined")
  })
}

test "a former connector can still reach their proposals, but isn't offered a new one" {
  play(() => {
    Cast { cy, ann, bo } = usual_cast()
    _ = cy.ask(ann, bo)
    cy.set_role(:member)
    tab = cy.client.open_tab("/")
    tab.click("Proposals")
    expect tab.is_visible("Waiting for ann") and not tab.is_visible("Propose an introduction")
  })
}

// Where each row that the search finds stands.
fn found_by(tab: BrowserTab, search: Str) -> List<Text> {
  tab.type(css("input[type=search]"), search)
  wait(1s)
  tab.texts(css("tbody .status"))
}

test "the search finds those that were declined or withdrawn, as well as those that are closed" {
  play(() => {
    Five { cy, gil, rae, bo, .. } = five_people()
    gil.say_no(cy.ask(gil, bo))
    second = cy.ask(gil, rae)
    gil.say_yes(second)
    rae.say_no(second)
    cy.client.send(withdrawing(cy.ask(gil, bo)))
    _ = cy.ask(gil, bo)

    tab = cy.client.open_tab("/proposals")
    expect found_by(tab, "declined") == ["Rae declined", "Gil declined"]
    expect found_by(tab, "withdrawn") == ["Withdrawn"]
    expect found_by(tab, "closed") == ["Withdrawn", "Rae declined", "Gil declined"]
    expect found_by(tab, "first yes") == ["Waiting for Gil"]
    expect tab.texts(css(".stats dd")) == ["0", "1", "0", "0", "3"]
  })
}

test "wherever a proposal stands, the words in its row find it" {
  play(() => {
    Five { cy, di, gil, rae, bo } = five_people()
    answers: List<List<Bool>> = [[false], [true, false], [true, true], [true]]
    for given in answers {
      id = cy.ask(gil, rae)
      for turn, is_yes in given {
        [gil, rae][turn].client.send(Server.answering.answer(id, is_yes, ""))
      }
    }

    cy.client.send(withdrawing(cy.ask(gil, bo)))
    _ = (cy.ask(gil, bo), cy.ask(rae, di))
    rae.welcome(["Hiring", "Leases"], 1)
    _ = (cy.line_up(rae, gil, "Leases"), cy.line_up(rae, bo))
    rae.welcome(["Hiring"], 2)
    wait(1m)
    _ = cy.line_up(rae, gil)
    di.set_disabled(true)
    sent = cy.client.send(Server.introductions.sent())
    expect Stage.all.all(stage => sent.any(it => it.stage == stage))

    tab = cy.client.open_tab("/proposals")
    shown = tab.texts(css("tbody .status"))
    expect shown.has("Di has left the network")
    expect shown.filter(words => not found_by(tab, words).has(words)) == []
  })
}
