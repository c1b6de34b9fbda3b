// Waiting in line. Each scene starts from gils_line.tests.
import sim
import tasks
import time
import server/scenarios { kill, start, wait }
import ./answering
import ./calendar { morning_of, set_clock }
import ./cast { Cast, Five, actor, asking, latest_news, lining_up, usual_cast, withdrawing }
import ./directory { Opening }
import ./gils_line { GilsLine, describe, gils_line }
import ./introductions
import ./main { play }
import ./proposal { Lapse, Party }

with scenarios

test "a proposal in line uses no request, sends no mail, and is only its connector's to see" {
  play(() => {
    scene = gils_line()
    GilsLine { people: Five { cy, di, gil, rae, bo }, a, b, c, .. } = scene
    expect scene.stages() == [:in_line, :in_line, :in_line]
    expect cy.client.send(Server.introductions.sent()).map(it => it.id)[..2] == [c, a]
    expect di.client.send(Server.introductions.sent())
        .filter(it => it.stage is :in_line)
        .map(it => it.id)
      == [b]
    expect scene.gils_own().used == 2 and scene.mailed() == []
    expect [gil, rae, bo].map(it => it.client.send(Server.introductions.inbox()).size) == [2, 0, 0]
    for outsider in [gil, rae, bo, di] {
      expect outsider.client.send(Server.introductions.waiting_count()) == 0
      expect outsider.refusal(Server.introductions.one(a)) == "There's no such proposal."
      expect outsider.refusal(Server.answering.answer(a, true, "")) == "There's no such proposal."
      expect outsider.refusal(withdrawing(a, :in_line)) == "There's no such proposal."
    }
  })
}

test "connectors see their own places and the back of the line, and the giver sees neither" {
  play(() => {
    scene = gils_line()
    expect scene.places() == ["A 1 03-31", "B 2 04-04", "C 3 04-30"]
    expect scene.listed() == "2 of 2, 3 in line, 05-04"
    expect describe(scene.gils_own().opening) == "03-31"
    expect scene.gils_own().opening
      == scene.people.cy.look_at(scene.a).wait?.place?.expected_at.map(at => Opening.busy(at))
  })
}

test "a third from one connector, a repeat and an ordinary proposal are all refused" {
  play(() => {
    scene = gils_line()
    Five { cy, di, gil, rae, bo } = scene.people
    expect cy.refusal(lining_up(gil, di)) == "You already have two proposals in line for Gil."
    for repeat in [lining_up(gil, bo, "Leases"), asking(gil, bo)] {
      expect di.refusal(repeat) == "You've already proposed this, and it's still in line."
    }

    // It's 55 days to May 4.
    expect di.refusal(asking(gil, rae))
      == "Gil has reached their limit, and can be asked again in about 55 days."
    expect di.client.send(Server.introductions.sent()).size == 2
    place = di.look_at(di.line_up(gil, rae)).wait?.place else panic("it's in line")
    expect (place.number, place.expected_at.map(time.date)) == (4, time.Date.parse("2027-05-04"))
    expect scene.listed() == "2 of 2, 4 in line, 05-30"
  })
}

test "a connector's two places are for each line, and a withdrawal frees one" {
  play(() => {
    GilsLine { people: Five { cy, di, gil, rae, bo }, a, .. } = gils_line()
    bo.welcome(["Hiring"], 1)
    _ = di.ask(bo, rae)
    expect cy.look_at(cy.line_up(bo, rae)).stage is :in_line
    cy.client.send(withdrawing(a, :in_line))
    expect cy.look_at(cy.line_up(gil, rae)).stage is :in_line
  })
}

test "waiting in line is checked like any proposal, and refused during a pause" {
  play(() => {
    Five { cy, di, gil, rae, bo } = gils_line().people
    expect bo.refusal(lining_up(gil, rae)) == "That's only for connectors."
    expect di.refusal(lining_up(gil, gil)) == "Choose two different people."
    expect di.refusal(lining_up(gil, di)).starts_with("You can't be in your own proposal.")
    expect di.refusal(lining_up(gil, rae, "Funding"))
      == "Gil doesn't welcome requests about “Funding”."
    rae.set_disabled(true)
    expect di.refusal(lining_up(gil, rae)) == "That person isn't in the network."
    gil.welcome(["Hiring"], 0)
    expect di.refusal(lining_up(gil, cy)) == "Gil is taking a break from requests."
  })
}

test "a member who has become free is asked at once" {
  play(() => {
    Cast { cy, ann, bo } = usual_cast()
    id = cy.line_up(ann, bo)
    expect ann.look_at(id).may_answer
    expect cy.refusal(lining_up(ann, bo)).ends_with("it's still waiting for an answer.")
  })
}

test "a connector who sends four at once gets just two places" (_order: sim.Seed) {
  play(() => {
    Five { cy, di, gil, rae, bo } = gils_line().people
    (ed, receivers) = (actor("ed", :connector), [cy, di, rae, bo])
    simulate(only: [], () => {
      replies = tasks.map(receivers, receiver => ed.client.post_call(lining_up(gil, receiver)))
      expect replies.count(reply => reply.status() == 200) == 2
      expect replies.count(reply => reply.contains("You already have two")) == 2
    })
  })
}

test "a withdrawal from the line costs nothing, and the giver never learns of it" {
  play(() => {
    scene = gils_line()
    GilsLine { people: Five { cy, gil, .. }, a, .. } = scene
    set_clock(morning_of("03-12"))
    cy.client.send(withdrawing(a, :in_line))
    expect scene.stages() == [:withdrawn, :in_line, :in_line]
    expect scene.places() == ["B 1 03-31", "C 2 04-04"]
    expect scene.mailed() == [] and scene.gils_own().used == 2
    expect gil.client.send(Server.introductions.inbox()).size == 2
    expect gil.refusal(Server.introductions.one(a)) == "There's no such proposal."
  })
}

test "its turn comes with nobody signed in, and it then goes on like any other proposal" {
  play(() => {
    var scene = gils_line()
    set_clock(morning_of("03-20"))
    scene.people.rae.rename("Rachel")
    set_clock(morning_of("03-31"))
    wait(55s)
    expect scene.mailed() == ["cy", "gil"]
    expect latest_news("gil", scene.since)
      == "Cy asks if you'd help Rae, who hears nothing unless you say yes."
    expect latest_news("cy", scene.since)
      == "Your proposal's turn has come, and Gil has been asked to help Rae."

    scene.sign_in_again()
    GilsLine { people: Five { gil, rae, .. }, a, .. } = scene
    expect scene.put_to_gil() == [a] and gil.look_at(a).receiver.name == "Rae"
    expect scene.gils_own().used == 2 and scene.stages() == [:asking_giver, :in_line, :in_line]
    expect scene.places() == ["B 1 04-04", "C 2 04-30"]
    expect time.date(gil.asked_at(a)) == time.Date.parse("2027-03-31")
    expect rae.refusal(Server.introductions.one(a)) == "There's no such proposal."
    gil.say_yes(a)
    rae.say_yes(a)
    expect gil.look_at(a).receiver.email == "rae@example.com"
  })
}

test "an ordinary proposal that's sent at the very opening doesn't get it" (_order: sim.Seed) {
  play(() => {
    var scene = gils_line()
    some(:busy(opening)) = some(scene.gils_own().opening) else panic("he's at his limit")
    scene.go_to("03-30")
    Five { di, gil, rae, .. } = scene.people
    set_clock(opening)
    simulate(only: [], () => {
      expect di.refusal(asking(gil, rae)).starts_with("Gil has reached their")
      wait(1m)
      expect scene.put_to_gil() == [scene.a]
    })
  })
}

test "a raised limit takes as many as it has room for, in order" {
  play(() => {
    scene = gils_line()
    set_clock(morning_of("03-12"))
    scene.people.gil.welcome(["Hiring", "Leases"], 4)
    wait(1m)
    expect scene.put_to_gil() == [scene.b, scene.a] and scene.gils_own().used == 4
    expect scene.places() == ["C 1 03-31"] and scene.listed() == "4 of 4, 1 in line, 04-04"
    expect scene.mailed() == ["cy", "di", "gil", "gil"]
  })
}

test "a lowered limit puts the next turn off" {
  play(() => {
    var scene = gils_line()
    scene.people.gil.welcome(["Hiring", "Leases"], 1)
    expect scene.places() == ["A 1 04-04", "B 2 05-04", "C 3 06-03"]
    scene.go_to("04-03")
    expect scene.put_to_gil() == []
    scene.go_to("04-04")
    expect scene.put_to_gil() == [scene.a]
  })
}

test "a withdrawal from a screen that still shows it in line is stopped once it's been asked" {
  play(() => {
    var scene = gils_line()
    scene.go_to("03-31")
    expect scene.people.cy.client.send(withdrawing(scene.a, :in_line)) fails error
      and error.code == "changed_elsewhere"
    expect scene.put_to_gil() == [scene.a]
  })
}

test "a dropped topic is judged only at each turn, and a lapse is for good" {
  play(() => {
    var scene = gils_line()
    scene.people.gil.welcome(["Leases"], 2)
    scene.go_to("03-30")
    expect scene.stages() == [:in_line, :in_line, :in_line]

    scene.go_to("03-31")
    expect scene.stages() == [:not_asked, :asking_giver, :in_line]
    expect scene.people.cy.look_at(scene.a).wait?.lapse == :topic_dropped
    expect scene.mailed() == ["cy", "di", "gil"] and scene.gils_own().used == 2
    expect latest_news("cy", scene.since)
      == "Your proposal that Gil help Rae has lapsed, and neither will be told."
    for outsider in [scene.people.gil, scene.people.rae] {
      expect outsider.refusal(Server.introductions.one(scene.a)) == "There's no such proposal."
    }

    expect scene.people.cy.refusal(withdrawing(scene.a, :not_asked))
      .starts_with("This is already closed")
    scene.go_to("04-02")
    scene.people.gil.welcome(["Leases", each<Text>("Hiring", "HIRING")], 2)
    scene.go_to("04-04")
    expect scene.stages() == [:not_asked, :asking_giver, :asking_giver]
    for words in ["Hiring", "Leases", "first baker"] {
      expect scene.since.places_reached(words) == []
    }
  })
}

test "a former connector's proposals lapse one turn at a time, and use no request" {
  play(() => {
    var scene = gils_line()
    scene.people.cy.set_role(:member)
    scene.go_to("03-31")
    expect scene.stages() == [:not_asked, :asking_giver, :in_line]
    scene.go_to("04-04")
    expect scene.stages() == [:not_asked, :asking_giver, :not_asked]
    expect scene.people.cy.look_at(scene.c).wait?.lapse == :connector_demoted
    expect scene.listed() == "1 of 2, 0 in line, free"
    Five { di, gil, rae, .. } = scene.people
    expect gil.look_at(di.ask(gil, rae)).may_answer
  })
}

test "it lapses if any of its three people is disabled at its turn, and not if they're back by then" {
  (party, is_back_in_time) = (each<Party>(:connector, :giver, :receiver), each(false, true))
  play(() => {
    var scene = gils_line()
    Five { cy, gil, rae, .. } = scene.people
    leaver = copy [cy, gil, rae][Int(party)]
    leaver.set_disabled(true)
    set_clock(morning_of(if is_back_in_time { "03-30" } else { "03-31" }))
    wait(1m)
    leaver.set_disabled(false)
    scene.go_to("04-01")
    expect scene.stages() == match (is_back_in_time, party) {
      (true, _) => [:asking_giver, :in_line, :in_line]
      (_, :giver) => [:not_asked, :not_asked, :not_asked]
      else => [:not_asked, :asking_giver, :in_line]
    }

    why = [Lapse.connector_left, :giver_left, :receiver_left][Int(party)]
    expect is_back_in_time or scene.people.cy.look_at(scene.a).wait?.lapse == why
  })
}

test "a pause holds the line, however long it lasts" {
  play(() => {
    var scene = gils_line()
    scene.people.gil.welcome(["Hiring", "Leases"], 0)
    (day, a_month_later) = each(("04-10", "05-10"), ("11-20", "12-20"))
    scene.go_to(day)
    expect scene.places() == ["A 1 no date", "B 2 no date", "C 3 no date"]
    expect scene.listed() == "0 of 0, 3 in line, paused" and scene.mailed() == []
    scene.people.gil.welcome(["Hiring", "Leases"], 2)
    wait(1m)
    expect scene.stages() == [:asking_giver, :asking_giver, :in_line]
    expect scene.places() == ["C 1 {a_month_later}"]
  })
}

test "turns that were missed are taken when the server starts, and only once" {
  play(() => {
    var scene = gils_line()
    set_clock(morning_of("03-30"))
    kill()
    set_clock(morning_of("05-10"))
    for _ in 0..2 {
      start([])
      wait(1m)
      expect scene.mailed() == ["cy", "di", "gil", "gil"]
      scene.sign_in_again()
      expect scene.put_to_gil() == [scene.b, scene.a] and scene.gils_own().used == 2
      expect scene.places() == ["C 1 06-09"]
      kill()
    }
  })
}

test "each is asked and counted once, even if the server crashes or its disk fails" {
  set_time_limit(2m)
  play(() => {
    var scene = gils_line()
    simulate(() => {
      set_clock(morning_of("04-05"))
      wait(5s)
    })

    scene.go_to("04-06")
    expect scene.put_to_gil() == [scene.b, scene.a] and scene.gils_own().used == 2
  })
}

test "a former connector isn't told that the giver has dropped the topic too" {
  play(() => {
    var scene = gils_line()
    scene.people.gil.welcome(["Leases"], 2)
    scene.people.cy.set_role(:member)
    scene.go_to("03-31")
    expect scene.people.cy.look_at(scene.a).wait?.lapse == :connector_demoted
  })
}

test "the giver's inbox dates and places a proposal by when it was asked" {
  play(() => {
    var scene = gils_line()
    set_clock(morning_of("03-20"))
    Five { di, gil, bo, .. } = scene.people
    bo.welcome(["Hiring"], 1)
    offer = di.ask(bo, gil)
    bo.say_yes(offer)
    scene.go_to("03-31")
    expect scene.put_to_gil() == [scene.a, offer]

    (gils, cys) = (scene.people.gil.look_at(scene.a), scene.people.cy.look_at(scene.a))
    expect gils.proposed_at == gils.asked_at and gils.wait is none
    expect cys.asked_at == gils.asked_at
      and time.date(cys.proposed_at) == time.Date.parse("2027-03-10")
  })
}
