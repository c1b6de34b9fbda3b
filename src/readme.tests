// The example in README.md, step by step in one tab.
import test_tabs { BrowserTab, open_tab }
import server/scenarios { checkpoint }
import ./joining { mailed_code, sign_in_by_form }
import ./main { play }
import ./proposal_form { choose, give_reason, receiver_field }

with scenarios, test_tabs

fn switch_to(tab: BrowserTab, name: Str) {
  tab.click("Sign out")
  sign_in_by_form(tab, name, "a-password")
}

test "the example leads from a new server to a first introduction" {
  set_time_limit(2m)
  play(() => {
    (tab, since) = (open_tab("/"), checkpoint())
    sign_in_by_form(tab, "admin", "a-password")
    tab.click("Accounts")
    for name in ["Gil", "Rae"] {
      tab.type("Their name", name)
      tab.type("Their email", "{name.lower_ascii()}@example.com")
      tab.click("Invite")
    }

    for name in ["Rae", "Gil"] {
      tab.visit("/reset#{mailed_code(name, since)}")
      tab.type("Password", "a-password")
      tab.click("Set password")
    }

    tab.click("Sign in with it")
    sign_in_by_form(tab, "gil", "a-password")
    tab.click("Preferences")
    tab.type("Topics you welcome", "Hiring")
    tab.click("Save preferences")

    switch_to(tab, "admin")
    tab.click("Members")
    tab.click("Ask Gil")
    choose(tab, receiver_field, "rae")
    give_reason(tab, "Hiring")
    tab.click("Ask Gil first")

    switch_to(tab, "gil")
    expect tab.is_visible("Would you help Rae?")
    tab.click("Say yes to Rae")
    tab.click("Send my yes")

    switch_to(tab, "rae")
    tab.click("Say yes to Gil")
    tab.click("Send my yes")
    expect tab.is_visible("You can reach Gil at gil@example.com")
  })
}
