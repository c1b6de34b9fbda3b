// The server on data that an earlier program saved, when anyone could join and proposals kept no
// names. Commit 9002dea wrote test/old_data/ in a scene, so a newer build can't write it again.
//
// Rae joined by herself, and Cy proposed that Gil help her. Bo was asked to help Gil five times,
// with a different outcome each time. Di has an invitation. Ed has been mailed a code to join, and
// Flo's is still waiting to be sent.
import server/scenarios { anonymous, checkpoint, move_clock, wait }
import ./account
import ./cast { Actor, actor, latest_news }
import ./directory
import ./history
import ./introductions
import ./joining { id_of, invite, joins_by, post_join, signed_in }
import ./main { play_on }
import ./people
import ./reset

with scenarios

const first_journal: [u8] = embed "../test/old_data/state.0"
const second_journal: [u8] = embed "../test/old_data/state.1"
const journal_end: [u8] = embed "../test/old_data/state.end"

const eds_code = "iuje-jec8-f8hm"
const dis_invitation = "88c979bf1689f4f2d6b5270f4e3b67an"

fn play_on_old_data(scene: fn()) {
  files: [(Str, [u8])] = [
    ("data/state.0", first_journal),
    ("data/state.1", second_journal),
    ("data/state.end", journal_end),
  ]

  play_on(files, () => {
    move_clock(10m)  // to after it was saved
    scene()
  })
}

test "old data still has every account, and its invitation works" {
  play_on_old_data(() => {
    expect signed_in("cy").send(Server.people.list()).map(it => "{it.name} {it.role.name}")
      == ["Admin admin", "Cy connector", "Gil member", "Bo member", "Rae member", "Di member"]
    expect joins_by(dis_invitation)
    for name in ["Admin", "Cy", "Gil", "Bo", "Rae", "Di"] {
      expect signed_in(name.lower_ascii()).send(Server.account.my_name()) == name
    }
  })
}

test "old data still has every proposal, answer and count" {
  play_on_old_data(() => {
    sent = signed_in("cy").send(Server.introductions.sent())
    expect sent.map(it => it.stage) == [
      :asking_giver, :asking_receiver, :introduced, :receiver_declined, :withdrawn, :giver_declined,
    ]
    expect sent.filter_map(it => it.giver_reply?.note)
      == ["", "Mornings are best.", "", "Too busy."]
    expect sent.filter_map(it => it.receiver_reply?.note) == ["", "Not now."]
    expect signed_in("rae").send(Server.introductions.inbox()).is_empty()

    counts = ["gil", "bo", "rae"].map(it => signed_in(it).send(Server.directory.my_availability()))
    expect counts.map(it => (it.used, it.limit)) == [(1, 5), (5, 6), (0, 3)]
  })
}

fn returning(name: Str) -> Actor {
  Actor { client: signed_in(name), id: id_of(signed_in("admin"), name) }
}

test "an old invitation outlasts whoever sent it, unless it has been sent again" {
  is_sent_again = each(false, true)
  play_on_old_data(() => {
    wait(48h)  // for the old idempotency keys to expire
    (al, cy) = (actor("al", :admin), returning("cy"))
    code: Text = if is_sent_again { invite(cy.client, "Di") } else { dis_invitation }
    for id in [cy.id, id_of(al.client, "admin")] {
      al.client.send(Server.people.set_disabled(id, true))
    }

    expect joins_by(code) != is_sent_again
  })
}

test "an old proposal goes on showing present names, even once it's been answered" {
  play_on_old_data(() => {
    wait(48h)  // Every scene uses the same idempotency keys, so the old one's have to expire.
    (gil, rae, since) = (returning("gil"), returning("rae"), checkpoint())
    id = copy gil.client.send(Server.introductions.inbox())[0].id
    expect gil.look_at(id).receiver.business == "Insurance sales"
    rae.rename("Rachel")
    expect gil.look_at(id).receiver.name == "Rachel"

    gil.say_yes(id)
    expect latest_news("rae", since) == "Gil is happy to help Rachel, as Cy proposed."
    rae.rename("Ray", "Pensions")
    shown = gil.look_at(id).receiver
    expect (shown.name, shown.business) == ("Ray", "Pensions")
  })
}

test "old proposals are listed between their two people" {
  play_on_old_data(() => {
    (cy, gil, bo) = (returning("cy"), returning("gil"), returning("bo"))
    passed = cy.client.send(Server.history.between(gil.id, bo.id))
    expect passed.newest.map(it => it.stage) == [:asking_receiver, :introduced, :receiver_declined]
    expect passed.more == 2

    gils = gil.client.send(Server.history.around(passed.newest[0].id))
    expect gils.newest.map(it => it.stage) == [:introduced, :receiver_declined] and gils.more == 0
  })
}

test "old requests count toward a line's dates" {
  play_on_old_data(() => {
    wait(48h)  // for the old idempotency keys to expire
    (cy, gil, bo) = (returning("cy"), returning("gil"), returning("bo"))
    gil.welcome(["Hiring"], 1)
    old_one = copy gil.client.send(Server.introductions.inbox())[0].id
    id = cy.line_up(gil, bo)
    expect cy.look_at(id).wait?.place?.expected_at == gil.asked_at(old_one) + 720h
    wait(24h * 28 + 1m)
    expect returning("gil").look_at(id).may_answer
  })
}

test "someone who had begun to join gets no mail, and can't finish" {
  play_on_old_data(() => {
    since = checkpoint()
    expect post_join("ed", eds_code).contains("You need an invitation to join.")
    expect anonymous().send(Server.reset.set_password(eds_code, "a-password")) fails _
    anonymous().send(Server.reset.send_link("ed@example.com"))
    wait(24h)
    expect since.outgoing_calls("MAIL").is_empty()
    expect signed_in("cy").send(Server.people.list()).size == 6
  })
}
