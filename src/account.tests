import test_tabs { css, open_tab }
import server/scenarios { anonymous, checkpoint, wait }
import ./cast { actor }
import ./joining { invite, post_join, sign_in_by_form }
import ./main { play }
import ./people

test "signing in takes the right password, which its owner can change" with scenarios, test_tabs {
  play(() => {
    (_, tab) = (actor("ann"), open_tab("/"))
    sign_in_by_form(tab, "ann", "a-wrong-one")
    expect tab.is_visible("Those details don't match an account.")
    sign_in_by_form(tab, "ann", "a-password")
    tab.visit("/account")
    tab.type("Current password", "a-password")
    tab.type("New password", "another-password")
    tab.click("Change password")
    expect tab.is_visible("Your password has been changed.")
  })
}

test "a request to join is refused alike for any address, and only an invitation lets it in"
    with scenarios, test_tabs {
  play(() => {
    (cy, _) = (actor("cy", :connector).client, actor("gil"))
    (accounts, since) = (cy.send(Server.people.list()), checkpoint())
    code = each<Text?>(none, "k7qm-2x9d-ht4b")
    (strangers, gils) = (post_join("dee", code), post_join("gil", code))
    expect strangers.status() == 403 and strangers.contains("You need an invitation to join.")
    expect gils.status() == 403 and gils.body == strangers.body
    old_request = `{"name":"Dee","email":"dee@example.com","password":"a-password"}`
    expect anonymous().post("/_calls/account/join", old_request).body == strangers.body
    wait(1m)
    expect since.outgoing_calls("MAIL").is_empty() and cy.send(Server.people.list()) == accounts

    tab = open_tab("/reset#{invite(cy, "Dee")}")
    tab.type("Password", "a-password")
    tab.click("Set password")
    tab.click("Sign in with it")
    sign_in_by_form(tab, "dee", "a-password")
    expect tab.is_visible("Sign out")
  })
}

test "a visitor is told to ask for an invitation, and can only sign in" with scenarios, test_tabs {
  play(() => {
    tab = open_tab("/")
    expect tab.texts(css("button, a")) == ["Sign in", "Forgot your password?"]
    expect tab.is_visible("New here? Ask a connector for an invitation.")
  })
}
