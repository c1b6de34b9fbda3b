// The directory, through the page.
import test_tabs { css, open_blank_tab }
import server/scenarios { wait }
import ./cast { Cast, Five, five_people, usual_cast }
import ./high_street { high_street }
import ./joining { signed_in }
import ./main { play }
import ./proposal_form { giver_field }

with scenarios, test_tabs

test "each member is listed with everyone's requests, and when they can be asked" {
  play(() => {
    tab = high_street().connector.client.open_tab("/members")
    expect tab.texts(css("tbody strong"))
      == ["Admin", "Amara Okafor", "Ben Lindqvist", "Dev Patel", "Grace Liu", "Tom Whelan"]
    expect tab.texts(css(".meter small"))
      == ["0 of 3 used", "3 of 3 used", "1 of 2 used", "1 of 4 used", "2 of 6 used", "0 requests"]

    // Amara's oldest request was another connector's, which she declined on March 1.
    expect tab.texts(css(".opening .status")) == [
      "No topics chosen", "Can be asked again Mar 31, 2027", "Can be asked now", "Can be asked now",
      "Can be asked now", "Taking a break",
    ]
    expect tab.texts(css("tbody a")) == ["Wait in line", "Ask", "Ask", "Ask"]
    tab.click("Availability")
    expect tab.texts(css("tbody strong"))[3] == "Amara Okafor"
  })
}

test "sorting by availability goes from now, through the soonest date, to those with none" {
  play(() => {
    Five { cy, di, gil, rae, bo } = five_people()
    for giver in [rae, gil] {
      giver.welcome(["Hiring"], 1)
      _ = cy.ask(giver, bo)
      wait(24h)
    }

    di.welcome(["Hiring"], 1)
    bo.welcome(["Hiring"], 0)
    tab = cy.client.open_tab("/members")
    tab.click("Availability")
    expect tab.texts(css("tbody strong")) == ["Di", "Rae", "Gil", "Admin", "Bo"]
    tab.click("Availability")
    expect tab.texts(css("tbody strong")) == ["Admin", "Bo", "Gil", "Rae", "Di"]
  })
}

test "a connector searches by topic, and Ask starts a proposal to that member" {
  play(() => {
    tab = high_street().connector.client.open_tab("/members")
    tab.type(css("input[type=search]"), "leases")
    wait(1s)
    expect tab.texts(css("tbody strong")) == ["Dev Patel", "Tom Whelan"]
    tab.click("Ask Dev Patel")
    expect tab.value(giver_field) == "Dev Patel (dev@example.com)"
    expect tab.texts(css(".topic-choices label")) == ["Leases"]
  })
}

test "the date is in the connector's own time zone, and its time is never too early" {
  play(() => {
    Cast { cy, ann, bo } = usual_cast()
    ann.welcome(["Hiring"], 1)
    _ = cy.ask(ann, bo)  // This is just after 9:00 on March 1 in UTC.
    cy.client.open_tab("/", browser: "laptop").close()
    tab = open_blank_tab(browser: "laptop")
    tab.set_time_zone("Pacific/Honolulu")
    tab.visit("/members")
    expect tab.is_visible("Can be asked again Mar 30, 2027") and tab.is_visible("from 11:01 PM")
  })
}

test "once a busy member's date has passed, only their newer requests count" {
  play(() => {
    _ = high_street()
    wait(24h * 12)  // It's now April 1, so only Amara's request of March 1 has aged out.
    tab = signed_in("carmen").open_tab("/members")
    expect tab.texts(css(".meter small"))[1] == "2 of 3 used"
    tab.click("Ask Amara Okafor")
    expect not tab.is_disabled("Ask Amara Okafor first")
  })
}
