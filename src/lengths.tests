// The most that each field takes, and how the page refuses more.
import test_tabs { BrowserTab, css }
import server/scenarios
import ./cast { Five, actor, five_people }
import ./main { play }
import ./preferences
import ./proposal_form { form_for, give_reason, reason_field }

with scenarios, test_tabs

fn refusals(tab: BrowserTab) -> List<Text> { tab.texts(css(".field-error")) }

test "a member can save 12 topics, and not 13" {
  play(() => {
    bo = actor("Bo").client
    tab = bo.open_tab("/preferences")
    for number in 1..=13 {
      tab.type("Topics you welcome", "Topic {number}")
      tab.press("enter")
      if number >= 12 { tab.click("Save preferences") }
    }

    expect tab.has_text(css("form"), "Choose up to 12 topics.")
    expect bo.send(Server.preferences.mine()).topics.size == 12
  })
}

test "a name and a business can each have 100 characters" {
  play(() => {
    bo = actor("Bo").client
    tab = bo.open_tab("/preferences")
    for size in [100, 101] {
      for field in ["Your name", "What you do"] { tab.type(field, "é".repeat(size)) }
      tab.click("Save preferences")
    }

    expect refusals(tab)
      == ["Enter a name of up to 100 characters.", "Keep this to 100 characters."]
    saved = bo.send(Server.preferences.mine())
    expect saved.name == "é".repeat(100) and saved.business == "é".repeat(100)
  })
}

test "a reason can have 1,000 characters, and can't be blank" {
  refused = each("x".repeat(1_001), "   ")
  play(() => {
    tab = form_for(five_people().cy, "gil", "rae")
    give_reason(tab, "Hiring", refused)
    tab.click("Ask Gil first")
    expect refusals(tab) == ["Give a reason, in up to 1,000 characters."]

    tab.type(reason_field, "é".repeat(1_000))
    tab.click("Ask Gil first")
    expect tab.texts(css(".reason")) == ["é".repeat(1_000)]
  })
}

test "a note can have 500 characters" {
  play(() => {
    Five { cy, gil, rae, .. } = five_people()
    id = cy.ask(gil, rae)
    tab = gil.client.open_tab("/")
    tab.click("Say yes to Rae")
    tab.type("Note (optional)", "é".repeat(501))
    tab.click("Send my yes")
    expect refusals(tab) == ["Keep the note to 500 characters."]

    tab.type("Note (optional)", "é".repeat(500))
    tab.click("Send my yes")
    expect cy.look_at(id).giver_reply?.note == "é".repeat(500)
  })
}
