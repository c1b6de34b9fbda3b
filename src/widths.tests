// The screens at every width from a phone's to a laptop's, in a real browser.
import test_tabs { BrowserTab, css }
import server/scenarios { becomes_true }
import ./cast { Actor, Five, actor, asking, five_people }
import ./fitting {
  anything_overflows, is_cut_off, longest, longest_topic, scrolls_sideways, use_longest_words,
}
import ./gils_line { gils_line }
import ./high_street { high_street }
import ./main { play }
import ./proposal_form { form_for, give_reason, giver_field, receiver_field }
import ./proposing

with scenarios, test_tabs

// The layout changes at some of these.
const widths: List<Int> = [
  390, 500, 639, 640, 768, 769, 800, 820, 864, 900, 960, 1000, 1024, 1060, 1097, 1150, 1200, 1280,
]

// Each of `parts` has to be whole, and within the screen.
fn widths_that_cut_off(tab: BrowserTab, parts: Str) -> List<Int> {
  widths.filter(width => {
    tab.resize(width, 800)
    is_cut_off(tab, parts, width) or scrolls_sideways(tab)
  })
}

// For the form and a proposal's screen, with whatever is open over them.
fn widths_that_overflow(tab: BrowserTab) -> List<Int> {
  widths.filter(width => {
    tab.resize(width, 800)
    anything_overflows(tab)
      or is_cut_off(tab, "main, dialog[open], .floating-panel, #notices", width)
  })
}

const openings = "tbody :is(.opening > *, a.button)"
const standings = "tbody :is(.status, .expected), .stats > div"

test "a line, its button and where each proposal stands all show without scrolling sideways" {
  set_time_limit(2m)
  play(() => {
    tab = gils_line().people.cy.client.open_tab("/members")
    expect tab.texts(css("tr:has(.line-length) :is(.opening > *, a)"))
      == ["Can be asked again May 4, 2027", "from 9:01 AM", "3 in line", "Wait in line"]
    expect widths_that_cut_off(tab, openings) == []
    tab.click("Proposals")
    expect tab.texts(css("tbody .status"))[..2] == ["3rd in line", "1st in line"]
    expect widths_that_cut_off(tab, standings) == []
  })
}

test "so do they in a fuller network" {
  set_time_limit(2m)
  play(() => {
    tab = high_street().connector.client.open_tab("/members")
    expect widths_that_cut_off(tab, openings) == []
    tab.click("Proposals")
    expect widths_that_cut_off(tab, standings) == []
  })
}

test "so do they with the longest names and topics, and the highest limit" {
  set_time_limit(2m)
  letters = each("W", "Wide ")
  play(() => {
    Five { cy, gil, rae, bo, .. } = gils_line().people
    topic = longest_topic(letters)
    gil.rename(longest(100, letters), longest(100, letters))
    use_longest_words(rae, 30, letters)
    use_longest_words(bo, 1, letters)
    _ = cy.client.send(asking(bo, rae, topic))
    _ = cy.line_up(bo, gil, topic)
    tab = cy.client.open_tab("/members")
    expect widths_that_cut_off(tab, openings) == []
    tab.click("Proposals")
    expect widths_that_cut_off(tab, standings) == []
  })
}

const entries = ".history :is(h2, strong, small, .status, p)"

test "what has passed between two people with the longest names fits the form and a proposal" {
  set_time_limit(2m)
  play(() => {
    Five { cy, gil, rae, .. } = five_people()
    _ = cy.introduce(gil, rae)
    for person in [gil, rae] { person.rename(longest(100)) }
    ids = [1, 2, 3, 4].map(_ => cy.introduce(gil, rae))
    tab = form_for(cy, "gil", "rae")
    expect tab.is_visible("and 2 more") and widths_that_cut_off(tab, entries) == []
    tab.visit("/introductions/{ids[3]}")
    expect tab.is_visible("and 1 more") and widths_that_cut_off(tab, entries) == []
    expect widths_that_cut_off(gil.client.open_tab("/introductions/{ids[3]}"), entries) == []
  })
}

test "so it does with the longest topic, and with names in where each one stands" {
  set_time_limit(2m)
  play(() => {
    Five { cy, gil, rae, .. } = five_people()
    _ = cy.introduce(gil, rae)
    topic = longest_topic()
    for person in [cy, gil, rae] { use_longest_words(person, 2) }

    gil.say_no(cy.client.send(asking(gil, rae, topic)))
    unanswered = cy.client.send(asking(rae, gil, topic))
    _ = cy.line_up(gil, rae, topic)
    tab = form_for(cy, "gil", "rae")
    expect tab.is_visible("and 1 more") and widths_that_cut_off(tab, entries) == []
    for reader in [cy, rae] {
      tab_of_one = reader.client.open_tab("/introductions/{unanswered}")
      expect widths_that_cut_off(tab_of_one, entries) == []
    }
  })
}

test "each choice in the form's two lists shows whole" {
  set_time_limit(2m)
  name = each(Text("Alexandra Richardson"), longest(100))
  play(() => {
    email = "alexandra.richardson@northsidebakery.com"
    actor(name, email: email).welcome(["Hiring"], 3)
    tab = five_people().cy.client.open_tab("/proposals/new")
    for width in [390, 820] {
      tab.resize(width, 800)
      for field in [giver_field, receiver_field] {
        tab.type(field, "alex")
        expect tab.texts(css("[role=option]")) == ["{name} ({email})"]
        expect not anything_overflows(tab) and not is_cut_off(tab, "[role=option]", width)
        tab.press("escape")
      }
    }
  })
}

// Each has the longest name, business and topic, and the two members have the longest addresses.
data Longest { cy: Actor, gil: Actor, rae: Actor, topic: Text }

fn longest_people() -> Longest {
  domain = ["w".repeat(63), "w".repeat(63), "w".repeat(57), "com"].join(".")
  (gil, rae) = (
    actor("Gil", email: "gil{"w".repeat(61)}@{domain}"),
    actor("Rae", email: "rae{"w".repeat(61)}@{domain}"),
  )
  cy = actor("cy", :connector)
  for person in [cy, gil, rae] { use_longest_words(person, 30) }
  Longest { cy, gil, rae, topic: longest_topic() }
}

test "nothing on the form scrolls sideways, with either list open or after a refusal" {
  set_time_limit(3m)
  play(() => {
    Longest { cy, gil, topic, .. } = longest_people()
    gil.welcome([topic], 1)
    _ = cy.client.send(asking(gil, actor("bo"), topic))
    for name in ["ed", "flo"] { _ = cy.line_up(gil, actor(name), topic) }
    tab = cy.client.open_tab("/proposals/new")
    var scrolled = Map<Text, List<Int>>()
    for (field, search) in [(giver_field, "gilw"), (receiver_field, "raew")] {
      tab.type(field, search)
      scrolled[field] = widths_that_overflow(tab)
      tab.click(css("[role=option]"))
    }

    give_reason(tab, topic, longest(1_000))
    scrolled["filled in"] = widths_that_overflow(tab)
    tab.click("Wait in line")
    expect tab.screen().contains("You already have two proposals in line for W")
    scrolled["refused"] = widths_that_overflow(tab)
    scrolled.retain((_, found) => not found.is_empty())
    expect scrolled == Map()
  })
}

type Scene = withdrawing | saying_yes | saying_no | refused | someone_left | introduced

test "nothing on a proposal's screen scrolls sideways, whatever is open" {
  set_time_limit(3m)
  scene = Scene.all[each(0..Scene.all.size)]
  play(() => {
    Longest { cy, gil, rae, topic } = longest_people()
    id = cy.client.send(Server.proposing.propose(gil.id, rae.id, topic, longest(1_000)))
    if scene is :saying_no | :introduced { gil.say_yes(id, longest(500)) }
    if scene is :introduced { rae.say_yes(id, longest(500)) }
    if scene is :someone_left { rae.set_disabled(true) }
    reader = if scene is :withdrawing { cy } else if scene is :saying_no { rae } else { gil }
    tab = reader.client.open_tab("/introductions/{id}")
    match scene {
      :withdrawing => tab.click("Withdraw")
      :saying_yes | :refused => tab.click(css("button", text: "Say yes"))
      :saying_no => tab.click(css("button", text: "Say no"))
      else => {}
    }

    if scene is :refused {
      tab.set_network(:late_request(2s))
      tab.click("Send my yes")
      rae.set_disabled(true)
      expect becomes_true(10s, () => tab.screen().contains("can't go ahead"))
    }

    expect widths_that_overflow(tab) == []
  })
}

test "the inbox says whole that someone with the longest name has left" {
  set_time_limit(2m)
  play(() => {
    Longest { cy, gil, rae, topic } = longest_people()
    _ = cy.client.send(asking(gil, rae, topic))
    rae.set_disabled(true)
    expect widths_that_cut_off(gil.client.open_tab("/"), ".earlier .status") == []
  })
}
