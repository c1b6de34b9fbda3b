// Waiting in line, through the page. Gil's requests came just after 9:00, so times round up to
// 9:01.
import test_tabs { css }
import server/scenarios { becomes_true, wait }
import ./cast { Cast, Five, actor, usual_cast }
import ./gils_line { GilsLine, gils_line }
import ./introductions
import ./main { play }
import ./proposal_form { choose, give_reason, receiver_field }

with scenarios, test_tabs

test "the directory and the form show the line, and a connector joins it once" {
  play(() => {
    tab = gils_line().people.di.client.open_tab("/members")
    expect tab.texts(css("tbody tr:has(.line-length) :is(strong, .meter small, .opening > *)"))
      == ["Gil", "2 of 2 used", "Can be asked again May 4, 2027", "from 9:01 AM", "3 in line"]
    tab.click("Wait in line for Gil")
    expect tab.texts(css(".opening > *"))
      == ["Can be asked again May 4, 2027", "from 9:01 AM", "3 in line"]
    expect tab.is_disabled("Ask Gil first")

    choose(tab, receiver_field, "rae")
    give_reason(tab, "Hiring")
    tab.set_network(each(:ok, :lost_reply(1), :repeat(5s)))
    tab.click("Wait in line")
    wait(45s)
    expect tab.texts(css(".pair strong")) == ["Gil", "Rae"]
    tab.click("Members")
    expect tab.is_visible("4 in line") and tab.is_visible("Can be asked again May 30, 2027")
  })
}

test "a connector who loses the last opening joins no line until they choose to" {
  play(() => {
    Cast { cy, ann, bo } = usual_cast()
    di = actor("di", :connector)
    ann.welcome(["Hiring"], 1)
    tab = di.client.open_tab("/proposals/new?ask={ann.id}")
    choose(tab, receiver_field, "bo")
    give_reason(tab, "Hiring")
    expect not tab.is_visible("Wait in line")
    tab.set_network(:late_request(2s))
    tab.click("Ask ann first")
    _ = cy.ask(ann, bo)
    expect becomes_true(10s, () => tab.screen().contains("ann has reached their limit"))
    expect di.client.send(Server.introductions.sent()).is_empty()

    tab.set_network(:ok)
    tab.click("Wait in line")
    expect di.client.send(Server.introductions.sent()).map(it => (it.stage, it.reason))
      == [(:in_line, "A first hire.")]
  })
}

test "during a pause, the line's length shows, with no date and no way to join" {
  play(() => {
    Five { di, gil, .. } = gils_line().people
    gil.welcome(["Hiring"], 0)
    tab = di.client.open_tab(each<Text>("/members", "/proposals/new?ask={gil.id}"))
    expect tab.texts(css(".opening:has(.line-length) > *")) == ["Taking a break", "3 in line"]
    expect not tab.screen().contains("Wait in line")
  })
}

test "a member's own screens show no sign of their line" {
  play(() => {
    tab = gils_line().people.gil.client.open_tab("/")
    expect tab.texts(css(".opening > *")) == ["Can be asked again Mar 31, 2027", "from 9:01 AM"]
    expect tab.is_visible("Nobody is waiting on you.") and tab.count(css(".count")) == 0
  })
}

test "Preferences tells even someone with no line what raising a limit may do" {
  play(() => {
    tab = actor("rae").client.open_tab("/preferences")
    expect tab.is_visible("Raising your limit may bring requests at once.")
  })
}

const standings = "tbody :is(.status, .expected)"
const steps = ".timeline :is(strong, small, .note)"

test "Proposals has a total and a filter for those in line, and each one's place and date" {
  play(() => {
    Five { cy, di, gil, .. } = gils_line().people
    expect di.client.open_tab("/proposals").texts(css(standings))
      == ["2nd in line", "Expected Apr 4, 2027, 9:01 AM", "Gil declined"]

    tab = cy.client.open_tab("/proposals")
    expect tab.texts(css(".stats dt"))[0] == "In line"
    expect tab.texts(css(".stats dd")) == ["2", "0", "0", "0", "1"]
    tab.click(css(".table-toolbar button", showing: "Where it stands"))
    tab.click(css("label", showing: "In line"))
    expect tab.texts(css(standings)) == [
      "3rd in line",
      "Expected Apr 30, 2027, 9:01 AM",
      "1st in line",
      "Expected Mar 31, 2027, 9:01 AM",
    ]

    gil.welcome(["Hiring"], 0)
    held = "Held while they take a break"
    expect becomes_true(
      10s,
      () => tab.texts(css(standings)) == ["3rd in line", held, "1st in line", held],
    )
  })
}

test "only the connector's timeline has when it joined the line" {
  play(() => {
    var scene = gils_line()
    scene.go_to("03-31")
    cys = scene.people.cy.client.open_tab("/introductions/{scene.a}")
    expect cys.texts(css(steps)) == [
      "It joined the line",
      "Mar 10, 2027, 9:00 AM",
      "Gil was asked",
      "Mar 31, 2027, 9:00 AM",
      "Waiting for Gil",
    ]

    gils = scene.people.gil.client.open_tab("/introductions/{scene.a}")
    expect gils.texts(css(steps)) == ["Cy asked you", "Mar 31, 2027, 9:00 AM", "Waiting for you"]
    expect not gils.screen().contains("Mar 10")
  })
}

test "one that lapsed is among the closed, and its screen says why" {
  is_topic_dropped = each(true, false)
  play(() => {
    var scene = gils_line()
    if is_topic_dropped {
      scene.people.gil.welcome(["Leases"], 2)
    } else {
      scene.people.cy.set_role(:member)
    }

    scene.go_to("03-31")
    tab = scene.people.cy.client.open_tab("/proposals")
    expect tab.texts(css(".stats > div")).last() == "Closed 2" and tab.is_visible("Not asked")
    tab.visit("/introductions/{scene.a}")
    why = if is_topic_dropped {
      "Gil no longer welcomed “Hiring”."
    } else {
      "You were no longer a connector."
    }

    expect tab.texts(css(steps))[2..]
      == ["It lapsed at its turn", "Mar 31, 2027, 9:00 AM", why, "Gil and Rae were never told"]
    expect not tab.is_visible("Withdraw")
  })
}

test "a connector withdraws from the line, unless it's asked while they're confirming" {
  is_asked_meanwhile = each(false, true)
  play(() => {
    GilsLine { people: Five { cy, gil, .. }, a, .. } = gils_line()
    tab = cy.client.open_tab("/introductions/{a}")
    expect tab.is_visible("1st in line") and tab.is_visible("Expected Mar 31, 2027, 9:01 AM")
    tab.click("Withdraw")
    expect tab.screen().contains("It won't count toward Gil's limit")
    if is_asked_meanwhile { gil.welcome(["Hiring"], 3) }
    wait(5s)
    tab.click("Withdraw it")
    if is_asked_meanwhile {
      expect tab.screen().contains("has changed since") and gil.look_at(a).may_answer
    } else {
      expect tab.texts(css(".timeline strong"))
        == ["It joined the line", "You withdrew it", "Gil and Rae were never told"]
    }
  })
}
