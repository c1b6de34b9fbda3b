// The frame around the screens, through the page.
import test_tabs
import server/scenarios
import ./cast { actor }
import ./main { play }

with scenarios, test_tabs

test "the Inbox link leads to the inbox" {
  play(() => {
    tab = actor("ann").client.open_tab("/preferences")
    tab.click("Inbox")
    expect tab.address() == "/" and tab.is_visible("Nobody is waiting on you.")
  })
}
