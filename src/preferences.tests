import test_tabs { css }
import server/scenarios { wait }
import ./cast { actor, asking }
import ./main { play }

with scenarios

const chips = ".chip > :first-child"

test "a member picks, types and removes topics, and sets their limit" with test_tabs {
  play(() => {
    ann = actor("ann").client
    tab = ann.open_tab("/preferences")
    expect tab.value("Requests you'll consider in any 30 days") == "3"
    tab.type("Topics you welcome", "hir")
    tab.click("Hiring")
    tab.type("Topics you welcome", "Sourdough")
    tab.press("enter")
    tab.type("Requests you'll consider in any 30 days", "2")
    tab.type("What you do", "Baker")
    tab.click("Save preferences")
    expect ann.send(Server.preferences.mine())
      == Preferences { name: "ann", business: "Baker", topics: ["Hiring", "Sourdough"], limit: 2 }

    tab.click(css(".chip:first-child .chip-remove"))
    tab.click("Save preferences")
    expect ann.send(Server.preferences.mine()).topics == ["Sourdough"]
  })
}

test "a limit or a topic that doesn't fit is explained" with test_tabs {
  play(() => {
    tab = actor("ann").client.open_tab("/preferences")
    tab.type("Requests you'll consider in any 30 days", "31")
    tab.type("Topics you welcome", "x".repeat(41))
    tab.press("enter")
    tab.click("Save preferences")
    expect tab.has_text(css("form"), "Choose a number from 0 to 30.")
    expect tab.has_text(css("form"), "A topic can have up to 40 characters.")
  })
}

test "a screen that's out of date can't undo a pause" {
  play(() => {
    ann = actor("ann").client
    seen = ann.send(Server.preferences.mine())
    _ = ann.send(Server.preferences.save(Edit.of(seen, Preferences { ..seen, limit: 0 })))
    late_edit = Edit.of(seen, Preferences { ..seen, business: "Baker" })
    expect ann.send(Server.preferences.save(late_edit)) fails e and e.code == "changed_elsewhere"
    expect ann.send(Server.preferences.mine()).limit == 0
  })
}

test "a member who types PR and presses Enter doesn't welcome Pricing" with test_tabs {
  play(() => {
    ann = actor("ann").client
    tab = ann.open_tab("/preferences")
    tab.type("Topics you welcome", "PR")
    tab.press("enter")
    tab.click("Save preferences")
    expect ann.send(Server.preferences.mine()).topics == ["PR"]
  })
}

test "a space and Enter add no topic" with test_tabs {
  play(() => {
    tab = actor("ann").client.open_tab("/preferences")
    tab.type("Topics you welcome", " ")
    tab.press("enter")
    expect tab.count(css(".chip")) == 0
  })
}

type PieceSize = Int where 1 <= it <= 5

// Each is cut from a suggestion, so that the list has something else to offer.
test "a topic that's typed is saved in the member's own words" (
  pick: u8,
  offset: u8,
  size: PieceSize,
  is_repeated: Bool,
) with test_tabs {
  set_time_limit(2m)
  play(() => {
    ann = actor("ann").client
    tab = ann.open_tab("/preferences")
    tab.press_in("Topics you welcome", "down")
    suggestions = tab.texts(css("[role=option]"))
    suggestion = suggestions[pick % suggestions.size]
    start = offset % (suggestion.size - size + 1)
    typed = suggestion[start..start + size]

    for _ in 0..=Int(is_repeated) {
      tab.type("Topics you welcome", typed)
      tab.press("enter")
    }

    tab.click("Save preferences")
    expect ann.send(Server.preferences.mine()).topics.join(", ") == typed.trim()
  })
}

test "topics that aren't saved yet are still there after a look at the inbox" with test_tabs {
  play(() => {
    ann = actor("ann").client
    tab = ann.open_tab("/preferences")
    tab.type("Topics you welcome", "Sourdough")
    tab.press("enter")
    tab.click("Inbox")
    tab.back()
    tab.click("Save preferences")
    expect ann.send(Server.preferences.mine()).topics == ["Sourdough"]
  })
}

test "a topic with a comma, a semicolon or quotes is one topic" with test_tabs {
  play(() => {
    (cy, bo, rae) = (actor("Cy", :connector), actor("Bo"), actor("Rae"))
    written: List<Text> = ["Hiring, but not interns", "Loans under $10,000", `Tax; "VAT"`]
    tab = bo.client.open_tab("/preferences")
    tab.type("Topics you welcome", written[0])
    tab.press("enter")
    tab.paste("Topics you welcome", written[1])
    tab.press("enter")
    tab.type("Topics you welcome", written[2])
    tab.click("Save preferences")
    expect tab.texts(css(chips)) == written
    tab.reload()
    expect tab.texts(css(chips)) == written
    expect cy.client.open_tab("/members").texts(css(".topics .badge")) == written

    for piece in ["Hiring", "000"] {
      expect cy.refusal(asking(bo, rae, piece)) == "Bo doesn't welcome requests about “{piece}”."
    }

    expect cy.look_at(cy.client.send(asking(bo, rae, written[0]))).topic == written[0]
  })
}

type Ending = enter | leaving | saving | correcting

// Between them, these have every mark on a keyboard, and some from other languages.
const marked: List<Text> = [
  "a, b; c: d. e! f? g/h\\i|j", `"a" 'b' (c) [d] {e} <f> ""g`, "a@b#c$d%e^f&g*h-i_j+k=l~m`n",
  ",a;", `"a, b"`, "甲，乙、丙；丁 «é» “f” — g…",
]

test "whatever is in a topic, and however it's entered, it's saved as it was written"
    with test_tabs {
  set_time_limit(2m)
  (is_pasted, ending) = (each(false, true), Ending.all[each(0..Ending.all.size)])
  play(() => {
    ann = actor("ann").client
    tab = ann.open_tab("/preferences")
    for done, topic in marked {
      if is_pasted {
        tab.paste("Topics you welcome", topic)
      } else {
        tab.type("Topics you welcome", topic)
      }

      if ending is :enter | :correcting { tab.press("enter") }
      if ending is :leaving { tab.focus("Your name") }
      if ending is :correcting {
        tab.press("backspace")
        expect tab.value("Topics you welcome") == topic
      }

      tab.click("Save preferences")
      expect ann.send(Server.preferences.mine()).topics == marked[..done + 1]
    }
  })
}

test "a tab or a line break in what's pasted is saved as a space" with test_tabs {
  play(() => {
    ann = actor("ann").client
    tab = ann.open_tab("/preferences")
    tab.paste("Topics you welcome", "Hiring{each("\t", "\n", "\r\n")}bakers")
    tab.click("Save preferences")
    expect ann.send(Server.preferences.mine()).topics == ["Hiring bakers"]
  })
}

test "a topic can be corrected, and stays as it was until the correction is entered"
    with test_tabs {
  play(() => {
    ann = actor("ann")
    ann.welcome(["Rye", "Spelt", "Oats"], 3)
    tab = ann.client.open_tab("/preferences")
    tab.click("Rye")
    expect tab.is_focused("Topics you welcome") and tab.value("Topics you welcome") == "Rye"
    tab.type("Topics you welcome", "Rye bread")
    tab.press("escape")
    expect tab.texts(css(chips)) == ["Rye", "Spelt", "Oats"]
      and tab.value("Topics you welcome") == ""

    tab.click("Rye")
    tab.type("Topics you welcome", "Rye bread")
    tab.press("enter")
    expect tab.texts(css(chips)) == ["Rye bread", "Spelt", "Oats"]
    tab.click("Spelt")
    tab.type("Topics you welcome", "")
    tab.click("Save preferences")
    expect ann.client.send(Server.preferences.mine()).topics == ["Rye bread", "Oats"]
  })
}

// The button mustn't slip from under the pointer as the last topic takes up another line.
test "one press of Save takes a topic that's still in the field" with test_tabs {
  is_touched = each(false, true)
  play(() => {
    ann = actor("ann")
    ann.welcome(["Rye"], 3)
    tab = ann.client.open_tab("/preferences")
    tab.resize(390, 1200)
    tab.type("Topics you welcome", "W".repeat(40))
    if is_touched {
      tab.tap("Save preferences")
    } else {
      tab.point_at("Save preferences", 20.0, 10.0)
      tab.pointer_down()
      wait(100ms)
      tab.pointer_up()
    }

    expect ann.client.send(Server.preferences.mine()).topics == ["Rye", "W".repeat(40)]
  })
}
