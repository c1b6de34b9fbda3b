// The frame around the screens, through the page.
import test_tabs { css }
import server/scenarios
import ./cast { Cast, actor, usual_cast }
import ./main { play }

with scenarios, test_tabs

test "the Inbox link leads to the inbox" {
  play(() => {
    tab = actor("ann").client.open_tab("/preferences")
    tab.click("Inbox")
    expect tab.address() == "/" and tab.is_visible("Nobody is waiting on you.")
    expect tab.texts(css("[aria-current=page]")) == ["Inbox"]
  })
}

test "every link on every screen leads to a screen" {
  set_time_limit(2m)
  play(() => {
    Cast { cy, ann, bo } = usual_cast()
    di = actor("di", :admin)
    di.welcome(["Hiring"], 2)
    di.say_no(cy.ask(di, bo))
    (asked, sent) = (cy.ask(di, bo), di.ask(ann, bo))

    tab = di.client.open_tab("/")
    var found: List<Text> = ["/", "/introductions/{asked}"], next = 0
    var followed = Set<Text>()
    while next < found.size {
      tab.visit(found[next])
      links = tab.texts(css("a")).filter(link => not followed.has(link))
      for link in links {
        followed.add(link)
        tab.visit(found[next])
        tab.click(css("a", text: link))
        expect tab.is_visible("Sign out")  // The error page doesn't have this.
        if not found.has(tab.address()) { found.push(tab.address()) }
      }

      next += 1
    }

    expect found.has("/introductions/{sent}") and found.has("/proposals/new?ask={ann.id}")
  })
}

test "a connector's account screen doesn't download their proposals" {
  play(() => {
    Cast { cy, ann, bo } = usual_cast()
    _ = cy.ask(ann, bo)
    expect not cy.client.open_tab("/account").received_text().contains("first baker")
  })
}

test "a screen is sent only the proposals that it shows" {
  play(() => {
    Cast { cy, ann, bo } = usual_cast()
    di = actor("di", :connector)
    di.welcome(["Hiring"], 1)
    (asked, sent) = (cy.ask(di, bo), di.ask(ann, bo))
    path = each<Text>(
      "/",
      "/proposals",
      "/proposals/new",
      "/members",
      "/preferences",
      "/people",
      "/account",
      "/introductions/{asked}",
      "/introductions/{sent}",
    )

    received = di.client.open_tab(path).received_text()
    expect received.contains(asked) == (path == "/" or path.ends_with(asked))
    expect received.contains(sent) == (path == "/proposals" or path.ends_with(sent))
  })
}
