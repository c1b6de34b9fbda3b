// The layout on a phone, which takes a real browser. Unlike widths.tests, this has a touch screen.
import test_tabs { BrowserTab, css, open_blank_tab }
import server/scenarios { wait }
import ./cast { Actor, Cast, actor, asking, usual_cast, withdrawing }
import ./fitting { longest_topic, scrolls_sideways, use_longest_words }
import ./gils_line { gils_line }
import ./high_street { high_street }
import ./main { play }

with scenarios, test_tabs

fn on_a_phone(person: Actor, path: Str) -> BrowserTab {
  person.client.open_tab("/", browser: "phone").close()
  tab = open_blank_tab(browser: "phone")
  tab.add_touch_screen()  // Controls are taller for a finger.
  tab.resize(390, 800)
  tab.visit(path)
  tab
}

test "the directory has each topic's word whole, and a long one doesn't widen the page" {
  play(() => {
    Cast { cy, ann, .. } = usual_cast()
    ann.welcome(
      ["PR", "Bookkeeping", "Telecommunications", "Antidisestablishmentarianisms", longest_topic()],
      2,
    )
    tab = on_a_phone(cy, "/members")
    tab.resize(each(390, 667), 800)  // The second is as wide as a phone on its side.
    heights = tab.bounding_boxes(css(".topics .badge")).map(box => box.height)
    expect heights[1..4].all(height => height == heights[0])
    expect not scrolls_sideways(tab)
  })
}

test "a word in the directory breaks only if it needs more than the whole row" {
  set_time_limit(2m)
  limit = each(1, 2)  // At 1 she's busy, and her row has the wider button.
  play(() => {
    Cast { cy, ann, bo } = usual_cast()
    _ = cy.ask(ann, bo)
    tab = on_a_phone(cy, "/members")
    for size in 1..=40 by 3 {
      word = "B".repeat(size)  // This sorts between Admin and bo.
      ann.rename(word, word)
      ann.welcome([word], limit)
      tab.reload()
      row = "tbody tr:nth-child(2)"
      for part in [".topics .badge", ".name-tag strong", ".name-tag small"] {
        box = tab.bounding_box(css("{row} {part}", text: word))
        is_one_line = box.height < 30.0
        expect is_one_line or box.width >= tab.bounding_box(css("table")).width
      }

      expect not scrolls_sideways(tab)
    }
  })
}

test "the longest words don't make any screen scroll sideways" {
  set_time_limit(2m)
  play(() => {
    (cy, di, bo) = (actor("cy", :connector), actor("di", :connector), actor("bo"))
    topic = longest_topic()
    for person in [cy, di, bo] { use_longest_words(person, 30) }

    (id, _) = (cy.client.send(asking(di, bo, topic)), di.client.send(asking(cy, bo, topic)))
    bo.welcome([topic], 1)
    cy.client.send(withdrawing(cy.client.send(asking(bo, di, topic))))
    in_line = cy.line_up(bo, di, topic)
    tab = on_a_phone(cy, "/")
    var too_wide: List<Text> = []
    paths: List<Text> = [
      "/",
      "/proposals",
      "/proposals/new?ask={di.id}",
      "/proposals/new?ask={bo.id}",
      "/introductions/{id}",
      "/introductions/{in_line}",
      "/members",
      "/preferences",
      "/people",
    ]
    for path in paths {
      tab.visit(path)
      if scrolls_sideways(tab) { too_wide.push(path) }
    }

    expect too_wide == []
  })
}

test "Proposals has all five totals, and its first proposal begins in the top half" {
  play(() => {
    tab = on_a_phone(high_street().connector, "/proposals")
    expect tab.texts(css(".stats > div")) == [
      "In line 0",
      "Waiting for a first yes 2",
      "Waiting for a second yes 1",
      "Introduced 1",
      "Closed 2",
    ]
    first = tab.bounding_box(css("tbody tr:first-child"))
    expect tab.bounding_boxes(css(".stats > div")).all(total => total.y + total.height <= first.y)
    expect not scrolls_sideways(tab)
    expect first.y < 400.0
  })
}

test "Proposals has its totals and begins in the top half when some are in line too" {
  play(() => {
    tab = on_a_phone(gils_line().people.cy, "/proposals")
    expect tab.texts(css(".stats dd")) == ["2", "0", "0", "0", "1"]
    first = tab.bounding_box(css("tbody tr:first-child"))
    expect tab.bounding_boxes(css(".stats > div")).all(total => total.y + total.height <= first.y)
    expect_rows_in_top_half(tab)
  })
}

test "however a list is searched, filtered or sorted, it begins in the top half" {
  set_time_limit(2m)
  play(() => {
    tab = on_a_phone(high_street().connector, "/members")
    expect_rows_in_top_half(tab)
    tab.click("Proposals")
    expect_rows_in_top_half(tab)

    tab.type("Sort by", "Topic, ascending")
    expect tab.texts(css("tbody .badge"))[..3] == ["Bookkeeping", "Finding suppliers", "Funding"]
    expect_rows_in_top_half(tab)

    for (choice, rows) in [
      ("Waiting for a first yes", 2),
      ("Waiting for a second yes", 3),
      ("Closed", 5),
    ] {
      tab.click(css(".table-toolbar button", showing: "Where it stands"))
      tab.click(css("label", showing: choice))
      tab.press("escape")
      expect tab.count(css("tbody tr")) == rows
      expect_rows_in_top_half(tab)
    }

    tab.type(css("input[type=search]"), "amara")
    wait(1s)
    expect tab.texts(css("tbody .badge")) == ["Bookkeeping"]
    expect_rows_in_top_half(tab)
  })
}

fn expect_rows_in_top_half(tab: BrowserTab) {
  expect tab.bounding_box(css("tbody tr:first-child")).y < 400.0
  expect not scrolls_sideways(tab)
}
