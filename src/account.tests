// Scenes get their users from `joined` and `signed_in`, and from people.tests.
import test_tabs { BrowserTab, css, open_tab }
import server/scenarios {
  Checkpoint, Reply, TestClient, anonymous, as_user, becomes_true, checkpoint, last_as_reply, wait,
}
import ./main { play }
import ./people { invited }

// `Server.FILE.NAME(…)` makes the call that the page would. A client's `send` sends it and returns
// the result, or fails as it would on the page. `post_call` returns the whole reply.
pub fn joined(name: Str) -> TestClient { invited(name).0 }

pub fn post_join(name: Str, code: Text?) -> Reply {
  anonymous().post_call(Server.account.join(name, "{name}@example.com", "a-password", code))
}

// Returns the code in the newest mail to them.
pub fn mailed_code(name: Str, since: Checkpoint) -> Text {
  to_them: Text = "MAIL {name.lower_ascii()}@example.com"
  expect becomes_true(20s, () => not since.outgoing_calls(to_them).is_empty())
  code_in(last_as_reply(since.outgoing_calls(to_them)))
}

// The mail starts with a link that ends in the code.
pub fn code_in(mail: Reply) -> Text {
  Text(mail.body.lines()[0].cut('#').1 else panic("the mail has no code"))
}

// The settings in `play` add an admin, who is `signed_in("admin")`.
pub fn signed_in(name: Str) -> TestClient {
  signing_in = Server.account.sign_in("{name}@example.com", "a-password")
  as_user(name).with_login(anonymous().post_call(signing_in))
}

pub fn sign_in_by_form(tab: BrowserTab, name: Str, password: Str) {
  tab.type("Email", "{name}@example.com")
  tab.type("Password", password)
  tab.click("Sign in")
}

test "signing in takes the right password, which its owner can change" with scenarios, test_tabs {
  play(() => {
    (_, tab) = (joined("ann"), open_tab("/"))
    sign_in_by_form(tab, "ann", "a-wrong-one")
    expect tab.is_visible("Those details don't match an account.")
    sign_in_by_form(tab, "ann", "a-password")
    tab.visit("/account")
    tab.type("Current password", "a-password")
    tab.type("New password", "another-password")
    tab.click("Change password")
    expect tab.is_visible("Your password has been changed.")
  })
}

test "a request to join is refused alike for any address, and only an invitation lets it in"
    with scenarios, test_tabs {
  play(() => {
    ((cy, _), _) = (invited("cy", :connector), invited("gil"))
    (accounts, since) = (cy.send(Server.people.list()), checkpoint())
    code = each<Text?>(none, "k7qm-2x9d-ht4b")
    (strangers, gils) = (post_join("dee", code), post_join("gil", code))
    expect strangers.status() == 403 and strangers.contains("You need an invitation to join.")
    expect gils.status() == 403 and gils.body == strangers.body
    old_request = `{"name":"Dee","email":"dee@example.com","password":"a-password"}`
    expect anonymous().post("/_calls/account/join", old_request).body == strangers.body
    wait(1m)
    expect since.outgoing_calls("MAIL").is_empty() and cy.send(Server.people.list()) == accounts

    cy.send(Server.people.invite("Dee", "dee@example.com", :member))
    tab = open_tab("/reset#{mailed_code("dee", since)}")
    tab.type("Password", "a-password")
    tab.click("Set password")
    tab.click("Sign in with it")
    sign_in_by_form(tab, "dee", "a-password")
    expect tab.is_visible("Sign out")
  })
}

test "a visitor is told to ask for an invitation, and can only sign in" with scenarios, test_tabs {
  play(() => {
    tab = open_tab("/")
    expect tab.texts(css("button, a")) == ["Sign in", "Forgot your password?"]
    expect tab.is_visible("New here? Ask a connector for an invitation.")
  })
}
