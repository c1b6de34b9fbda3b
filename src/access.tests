import server/access_test { Customer }
import server/scenarios { anonymous, as_user, wait }
import server/two_worlds
import ./account
import ./answering
import ./cast { Actor, Cast, actor, asking, lining_up, usual_cast, withdrawing }
import ./history
import ./introductions
import ./joining { sign_up, signed_in }
import ./main { play }
import ./people
import ./proposing

with scenarios

// This fails if a user can see or change what's another's, or use what's only for connectors. It
// finds each export by itself. Whatever the app is meant to share is listed here.
test "each route keeps users apart" {
  set_time_limit(5m)
  access_test.run(play, set_up_users, [:shared("/_calls/account/join"), :shared("/_calls/reset/*")])
}

// Each of the following tests plays a scene twice, changing only a secret, and fails if any route
// then sends an outsider something different.

test "the receiver can't tell that a proposal was made, unless the giver says yes" {
  set_time_limit(5m)
  fate = each("unanswered", "declined", "withdrawn")
  two_worlds.run(play, worlds => {
    Cast { cy, ann, bo } = usual_cast()
    _ = worlds.secretly(owner: ann.client, outsiders: [bo.client, anonymous()], () => {
      reply = cy.client.post_call(asking(ann, bo))
      id = copy ann.client.send(Server.introductions.inbox())[0].id
      if fate == "declined" { ann.say_no(id, "Not them.") }
      if fate == "withdrawn" { cy.client.send(withdrawing(id)) }
      reply
    })

    _ = bo.client.post_call(asking(ann, cy))
  })
}

// An id or a number that counted the hidden proposal would show here.
test "a proposal that does reach the receiver has no trace of an earlier one that didn't" {
  set_time_limit(5m)
  two_worlds.run(play, worlds => {
    Cast { cy, ann, bo } = usual_cast()
    _ = worlds.secretly(owner: ann.client, outsiders: [bo.client], () => {
      ann.client.post_call(Server.answering.answer(cy.ask(ann, bo), false, "Not them."))
    })

    ann.say_yes(cy.ask(ann, bo))
  })
}

test "what has passed between two people has no trace of a proposal that's hidden from them" {
  set_time_limit(5m)
  fate = each("declined", "in line")
  two_worlds.run(play, worlds => {
    Cast { cy, ann, bo } = usual_cast()
    ann.welcome(["Hiring"], if fate == "in line" { 1 } else { 2 })
    known = cy.ask(ann, bo)
    for person in [ann, bo] { person.say_yes(known) }
    outsiders: List<Actor> = if fate == "in line" { [ann, bo] } else { [bo] }
    _ = worlds.secretly(owner: cy.client, outsiders: outsiders.map(it => it.client), () => {
      reply = cy.client.post_call(lining_up(ann, bo))
      if fate == "declined" {
        ann.say_no(ann.client.send(Server.introductions.inbox())[0].id)
      }

      reply
    })

    for outsider in outsiders { _ = outsider.client.post_call(Server.history.around(known)) }

    // Ann goes on to try a higher limit, which would rightly put the one in line to her.
    ann.welcome(["Leases"], 1)
  })
}

// Connectors can see that the giver's total has gone up, so here the secret is whom it was for.
test "an admin can't tell that a proposal was meant for them" {
  set_time_limit(5m)
  fate = each("unanswered", "declined", "withdrawn")
  two_worlds.run(play, worlds => {
    Cast { cy, ann, bo } = usual_cast()
    di = actor("di", :admin)
    _ = worlds.secretly_either(
      owner: ann.client,
      outsiders: [di.client],
      () => cy.client.post_call(asking(ann, di)),
      () => cy.client.post_call(asking(ann, bo)),
    )
    id = copy ann.client.send(Server.introductions.inbox())[0].id
    if fate == "declined" { ann.say_no(id) }
    if fate == "withdrawn" { cy.client.send(withdrawing(id)) }

    _ = di.client.post_call(Server.people.withdraw(bo.id))
    _ = di.client.post_call(asking(ann, di))
    di.client.send(withdrawing(di.ask(ann, bo)))
  })
}

test "neither the giver nor the receiver can tell that a proposal joined the line" {
  set_time_limit(5m)
  fate = each("in line", "withdrawn", "lapsed")
  two_worlds.run(play, worlds => {
    Cast { cy, ann, bo } = usual_cast()
    di = actor("di", :connector)
    ann.welcome(["Hiring"], 1)
    ann.say_no(di.ask(ann, cy))

    // So that Ann tries the directory too.
    ann.set_role(:admin)
    _ = worlds.secretly(owner: cy.client, outsiders: [ann.client, bo.client], () => {
      reply = cy.client.post_call(lining_up(ann, bo))
      id = copy cy.client.send(Server.introductions.sent())[0].id
      if fate == "withdrawn" { cy.client.send(withdrawing(id, :in_line)) }
      reply
    })

    for outsider in [ann, bo] { _ = outsider.client.post_call(Server.people.withdraw(di.id)) }
    ann.welcome(["Leases"], if fate == "lapsed" { 2 } else { 1 })
    wait(1m)
  })
}

test "another connector can't tell whose a place in line is, or whom it's for" {
  set_time_limit(5m)
  two_worlds.run(play, worlds => {
    Cast { cy, ann, bo } = usual_cast()
    (di, ed) = (actor("di", :admin), actor("ed", :connector))
    ann.welcome(["Hiring", "Leases"], 1)
    ann.say_no(cy.ask(ann, bo))
    _ = worlds.secretly_either(
      owner: cy.client,
      outsiders: [di.client],
      () => cy.client.post_call(lining_up(ann, di)),
      () => ed.client.post_call(lining_up(ann, bo, "Leases")),
    )

    _ = di.client.post_call(Server.people.withdraw(bo.id))
    _ = di.client.post_call(asking(ann, bo))
    di.client.send(withdrawing(di.line_up(ann, bo), :in_line))
    _ = (di.line_up(ann, bo), di.line_up(ann, cy))
  })
}

test "only the connector can tell what note came with someone else's no" {
  set_time_limit(5m)
  author = each<Party>(:giver, :receiver)
  two_worlds.run(play, worlds => {
    Cast { cy, ann, bo } = usual_cast()
    id = cy.ask(ann, bo)
    if author is :receiver { ann.say_yes(id) }
    (decliner, other) = if author is :giver { (ann, bo) } else { (bo, ann) }
    _ = worlds.secretly_either(
      owner: cy.client,
      outsiders: [other.client, signed_in("admin")],
      () => decliner.client.post_call(Server.answering.answer(id, false, "We've fallen out.")),
      () => decliner.client.post_call(Server.answering.answer(id, false, "")),
    )

    for outsider in [other.client, signed_in("admin")] { _ = outsider.post_call(withdrawing(id)) }
  })
}

test "the giver and the receiver can't tell each other's address before both have said yes" {
  set_time_limit(5m)
  hidden = each<Party>(:giver, :receiver)

  // The test would have Ann sign in with Di's real password, so the scene has her guess instead.
  two_worlds.run(play, except: ["POST /_calls/account/sign_in"], worlds => {
    (admin, cy, ann) = (signed_in("admin"), actor("cy", :connector), actor("ann"))
    login = worlds.secretly_either(
      owner: admin,
      outsiders: [ann.client],
      () => sign_up(admin, "Di", email: "di@example.com"),
      () => sign_up(admin, "Di", email: "diana@example.com"),
    )

    di_id = copy admin.send(Server.people.list()).filter(it => it.name == "Di")[0].id
    di = Actor { client: as_user("di").with_login(login), id: di_id }
    (giver, receiver) = if hidden is :giver { (di, ann) } else { (ann, di) }
    giver.welcome(["Hiring"], 30)
    stop_short_of_an_introduction(cy, giver, receiver, watcher: ann)
    _ = ann.client.post_call(Server.account.sign_in("di@example.com", "a-wrong-guess"))
    _ = ann.client.post_call(lining_up(di, cy))

    // One more is left waiting for Ann. Di has gone by then, so not even a yes may reveal anything.
    id = cy.ask(giver, receiver)
    if hidden is :giver { di.say_yes(id) }
    di.set_disabled(true)
    expect ann.refusal(Server.answering.answer(id, true, "")).contains("has left the network")
    expect ann.refusal(withdrawing(id)).contains("Only its connector")
  })
}

// Takes proposals through every stage but the second yes. The watcher reads each while it's open.
fn stop_short_of_an_introduction(connector: Actor, giver: Actor, receiver: Actor, watcher: Actor) {
  for ending in ["giver's no", "early withdrawal", "receiver's no", "late withdrawal"] {
    id = connector.ask(giver, receiver)
    if ending is "receiver's no" | "late withdrawal" { giver.say_yes(id) }
    _ = watcher.client.post_call(Server.introductions.inbox())
    _ = watcher.client.post_call(Server.introductions.one(id))
    match ending {
      "giver's no" => giver.say_no(id)
      "receiver's no" => receiver.say_no(id)
      else => connector.client.send(withdrawing(id, connector.look_at(id).stage))
    }
  }
}

test "only connectors can tell what a stranger's email address is" {
  set_time_limit(5m)
  two_worlds.run(play, worlds => {
    (admin, Actor { client: bo, id: bo_id }) = (signed_in("admin"), actor("bo"))
    _ = worlds.secretly_either(
      owner: admin,
      outsiders: [bo, anonymous()],
      () => admin.post_call(Server.people.invite("Ann", "ann@example.com", :member)),
      () => admin.post_call(Server.people.invite("Ann", "amy@example.com", :member)),
    )
    _ = bo.post_call(Server.proposing.propose(bo_id, "ann@example.com", "Hiring", "A guess"))
    _ = bo.post_call(Server.proposing.wait_in_line(bo_id, "ann@example.com", "Hiring", "A guess"))
  })
}

// What a connector may use comes after `except`, so that a route that's added later is refused too.
const only_for_admins = """
  /_calls/people/* except /_calls/people/list /_calls/people/invite /_calls/people/withdraw
  """

// Someone who is no longer a connector may still withdraw their own.
const only_for_connectors: List<Text> = [
  "/_calls/people/*",
  "/_calls/proposing/* except /_calls/proposing/withdraw",
  "/_calls/directory/members",
]

// This is called for each of two users, on one server.
fn set_up_users(name: Str) -> Customer {
  (user, signed_out, admin) = (actor(name), actor("old-{name}").client, signed_in("admin"))
  expect signed_out.post("/_calls/sign_out", "").status() == 204
  (connector, leaver) = (actor("connector-{name}", :connector), actor("left-{name}", :connector))
  friend = actor("friend-{name}")
  user.welcome(["Hiring"], 30)
  proposing_it = Server.proposing.propose(user.id, friend.id, "Hiring", "A reason for {name}")
  connector.client.send(withdrawing(connector.client.send(proposing_it)))
  _ = leaver.client.send(proposing_it)

  // The user was once a connector, and so has proposals of their own. They were put to the leaver.
  leaver.welcome(["Hiring"], 30)
  user.set_role(:connector)
  sending_it = Server.proposing.propose(leaver.id, friend.id, "Hiring", "Sent by {name}")
  leaver.say_no(user.client.send(sending_it))
  _ = user.client.send(Server.history.around(user.client.send(sending_it)))
  _ = user.client.send(Server.history.between(leaver.id, friend.id))
  second_thought = user.ask(leaver, connector)
  user.set_role(:member)
  user.client.send(withdrawing(second_thought))

  Customer {
    people: [user.client],
    staff: [copy admin, copy connector.client],
    staff_only: only_for_connectors,
    refused: [(signed_out, "/_calls/account/my_name"), (connector.client, only_for_admins)],
    leavers: [(leaver.client, admin.new_call(Server.people.set_disabled(leaver.id, true)))],
  }
}
