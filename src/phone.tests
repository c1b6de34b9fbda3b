// The layout on a phone, which takes a real browser.
import test_tabs { BrowserTab, css }
import server/scenarios
import ./cast { Actor, Cast, usual_cast }
import ./main { play }

with scenarios, test_tabs

fn on_a_phone(person: Actor, path: Str) -> BrowserTab {
  tab = person.client.open_tab(path)
  tab.resize(390, 800)
  tab
}

test "the directory has each topic's word whole, and a long one doesn't widen the page" {
  play(() => {
    Cast { cy, ann, .. } = usual_cast()
    ann.welcome(["PR", "Bookkeeping", "Telecommunications", "W".repeat(40)], 2)
    tab = on_a_phone(cy, "/members")
    heights = tab.bounding_boxes(css(".topics .badge")).map(box => box.height)
    expect heights[1] == heights[0] and heights[2] == heights[0]
    expect not tab.overflows_horizontally(css("html, .data-table"))
  })
}
