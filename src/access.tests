import server/access_test { Customer }
import server/scenarios { anonymous }
import server/two_worlds
import ./account { joined, signed_in }
import ./cast { Actor, Cast, actor, asking, usual_cast, withdrawing }
import ./main { play }
import ./people { invited }
import ./introductions
import ./proposing

with scenarios

// This fails if a user can see or change what's another's, or use what's only for connectors. It
// finds each export by itself. Whatever the app is meant to share is listed here.
test "each route keeps users apart" {
  set_time_limit(5m)
  access_test.run(play, set_up_users, [:shared("/_calls/account/join"), :shared("/_calls/reset/*")])
}

// Each of the following tests plays a scene twice, changing only a secret, and fails if any route
// then sends an outsider something different.

test "the receiver can't tell that a proposal was made, unless the giver says yes" {
  set_time_limit(5m)
  fate = each("unanswered", "declined", "withdrawn")
  two_worlds.run(play, worlds => {
    Cast { cy, ann, bo } = usual_cast()
    _ = worlds.secretly(owner: ann.client, outsiders: [bo.client, anonymous()], () => {
      reply = cy.client.post_call(asking(ann, bo))
      id = copy ann.client.send(Server.introductions.inbox())[0].id
      if fate == "declined" { ann.say_no(id, "Not them.") }
      if fate == "withdrawn" { cy.client.send(withdrawing(id)) }
      reply
    })

    _ = bo.client.post_call(asking(ann, cy))
  })
}

// Connectors can see that the giver's total has gone up, so here the secret is whom it was for.
test "an admin can't tell that a proposal was meant for them" {
  set_time_limit(5m)
  is_declined = each(false, true)
  two_worlds.run(play, worlds => {
    Cast { cy, ann, bo } = usual_cast()
    di = actor("di", :admin)
    _ = worlds.secretly_either(
      owner: ann.client,
      outsiders: [di.client],
      () => cy.client.post_call(asking(ann, di)),
      () => cy.client.post_call(asking(ann, bo)),
    )
    if is_declined {
      ann.say_no(ann.client.send(Server.introductions.inbox())[0].id)
    }

    _ = di.client.post_call(Server.people.withdraw(bo.id))
    _ = di.client.post_call(asking(ann, di))
    di.client.send(withdrawing(di.ask(ann, bo)))
  })
}

test "only connectors can tell what a stranger's email address is" {
  set_time_limit(5m)
  two_worlds.run(play, worlds => {
    (admin, (bo, bo_id)) = (signed_in("admin"), invited("bo"))
    _ = worlds.secretly_either(
      owner: admin,
      outsiders: [bo, anonymous()],
      () => admin.post_call(Server.people.invite("Ann", "ann@example.com", :member)),
      () => admin.post_call(Server.people.invite("Ann", "amy@example.com", :member)),
    )
    _ = bo.post_call(Server.proposing.propose(bo_id, "ann@example.com", "Hiring", "A guess"))
  })
}

// List what a lower role may use after `except`, so that a route that's added later is refused too.
const only_for_admins = """
  /_calls/people/* except /_calls/people/list /_calls/people/invite /_calls/people/withdraw
  """

// This is called for each of two users, on one server.
fn set_up_users(name: Str) -> Customer {
  (user, signed_out, admin) = (actor(name), joined("old-{name}"), signed_in("admin"))
  expect signed_out.post("/_calls/sign_out", "").status() == 204
  (connector, leaver) = (actor("connector-{name}", :connector), actor("left-{name}", :connector))
  friend = actor("friend-{name}")
  user.welcome(["Hiring"], 30)
  proposing_it = Server.proposing.propose(user.id, friend.id, "Hiring", "A reason for {name}")
  connector.client.send(withdrawing(connector.client.send(proposing_it)))
  _ = leaver.client.send(proposing_it)

  Customer {
    people: [user.client],
    staff: [copy admin, copy connector.client],
    staff_only: ["/_calls/people/*", "/_calls/proposing/*", "/_calls/directory/members"],
    refused: [(signed_out, "/_calls/account/my_name"), (connector.client, only_for_admins)],
    leavers: [(leaver.client, admin.new_call(Server.people.set_disabled(leaver.id, true)))],
  }
}
