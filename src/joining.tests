// The steps by which someone gets an account. Most scenes need only `cast.actor`, which takes them
// all.
//
// `Server.FILE.NAME(…)` makes the call that the page would. A client's `send` sends it and returns
// the result, or fails as it would on the page. `post_call` returns the whole reply.
import test_tabs { BrowserTab }
import server/scenarios {
  Checkpoint, Reply, TestClient, anonymous, as_user, becomes_true, checkpoint, last_as_reply,
}
import ./account
import ./people
import ./reset
import ./roles { Role }

// `who` is a whole address, or else a name, such as "Ann" for ann@example.com.
fn address_of(who: Str) -> Text {
  if who.has('@') { who } else { "{who.lower_ascii()}@example.com" }
}

// Invites someone, who then joins. Returns the reply that signs them in.
pub fn sign_up(sender: TestClient, name: Str, role: Role = :member, email: Str? = none) -> Reply {
  expect joins_by(invite(sender, name, role, email))
  post_sign_in(email else name)
}

// Returns the code in their link.
pub fn invite(sender: TestClient, name: Str, role: Role = :member, email: Str? = none) -> Text {
  (address, since) = (address_of(email else name), checkpoint())
  sender.send(Server.people.invite(name, address, role))
  mailed_code(address, since)
}

// Chooses a password by this code, and returns whether that's accepted.
pub fn joins_by(code: Str) -> Bool {
  anonymous().send(Server.reset.set_password(code, "a-password")) catch refusal {
    expect refusal.code == "bad-link"
    return false
  }

  true
}

// Asks for an account without an invitation, as a page from before those were needed would.
pub fn post_join(name: Str, code: Text?) -> Reply {
  anonymous().post_call(Server.account.join(name, address_of(name), "a-password", code))
}

// Returns the code in the newest mail to them.
pub fn mailed_code(who: Str, since: Checkpoint) -> Text {
  to_them: Text = "MAIL {address_of(who)}"
  expect becomes_true(20s, () => not since.outgoing_calls(to_them).is_empty())
  code_in(last_as_reply(since.outgoing_calls(to_them)))
}

// The mail starts with a link that ends in the code.
pub fn code_in(mail: Reply) -> Text {
  Text(mail.body.lines()[0].cut('#').1 else panic("the mail has no code"))
}

// The settings in `play` add an admin, who is `signed_in("admin")`.
pub fn signed_in(name: Str) -> TestClient { as_user(name).with_login(post_sign_in(name)) }

fn post_sign_in(who: Str) -> Reply {
  anonymous().post_call(Server.account.sign_in(address_of(who), "a-password"))
}

pub fn sign_in_by_form(tab: BrowserTab, name: Str, password: Str) {
  tab.type("Email", address_of(name))
  tab.type("Password", password)
  tab.click("Sign in")
}

pub fn id_of(staff: TestClient, who: Str) -> Text {
  everyone = staff.send(Server.people.list())
  copy (everyone.first_where(it => it.email == address_of(who)) else panic("not listed")).id
}
