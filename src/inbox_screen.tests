// A member's inbox, through the page.
import test_tabs { BrowserTab, css }
import server/scenarios { becomes_true, wait }
import ./cast { Cast, Five, actor, five_people, usual_cast, withdrawing }
import ./main { play }

with scenarios, test_tabs

test "a new member is asked to choose their topics" {
  play(() => {
    tab = actor("ann").client.open_tab("/")
    expect tab.is_visible("Nobody is waiting on you.")
    expect tab.texts(css("nav a")) == ["Inbox", "Preferences"]
    tab.click("Choose your topics")
    expect tab.address() == "/preferences"
  })
}

test "the giver reads the reason, and their yes brings it to the receiver's open screen" {
  play(() => {
    Cast { cy, ann, bo } = usual_cast()
    bos = bo.client.open_tab("/")
    empty_screen = bos.screen()
    _ = cy.ask(ann, bo)
    wait(10s)
    expect bos.screen() == empty_screen

    anns = ann.client.open_tab("/")
    expect anns.is_visible("Would you help bo?") and anns.is_visible("They need a first baker.")
    anns.click("Say yes to bo")
    anns.type("Note (optional)", "Mornings are best.")
    anns.click("Send my yes")
    expect anns.texts(css(".earlier .status")) == ["Waiting for bo"]

    expect becomes_true(10s, () => bos.is_visible("ann adds: Mornings are best."))
    wait(1s)
    bos.click("Say no to ann")
    expect bos.is_visible("Only cy will read it.")
    bos.click("Send my no")
    expect becomes_true(10s, () => anns.texts(css(".earlier .status")) == ["bo declined"])
    expect anns.texts(css(".earlier strong")) == ["bo"]
      and bos.texts(css(".earlier strong")) == ["ann"]
    expect anns.is_visible("Asked of you · Hiring · Mar 1, 2027")
    expect bos.is_visible("Offered to you · Hiring · Mar 1, 2027")
  })
}

test "the badge counts what's waiting, and the meter counts every favor asked" {
  play(() => {
    Cast { cy, ann, bo } = usual_cast()
    ann.welcome(["Hiring"], 5)
    bo.welcome(["Hiring"], 1)
    ann.say_no(cy.ask(ann, bo))
    cy.client.send(withdrawing(cy.ask(ann, bo)))
    _ = cy.ask(ann, bo)
    bo.say_yes(cy.ask(bo, ann))

    tab = ann.client.open_tab("/")
    expect tab.texts(css(".count")) == ["2"]
    expect tab.texts(css(".earlier .status")) == ["Withdrawn", "You declined"]
    expect tab.is_visible("3 of 5 used") and tab.is_visible("Can be asked now")
    expect tab.count(css(".dot")) == 5 and tab.count(css(".dot.used")) == 3

    ann.welcome(["Hiring"], 1)
    expect becomes_true(10s, () => tab.texts(css(".meter small")) == ["3 requests"])
  })
}

test "a note that was written for a no doesn't carry over to a yes" {
  play(() => {
    Cast { cy, ann, bo } = usual_cast()
    _ = cy.ask(ann, bo)
    tab = ann.client.open_tab("/")
    tab.click("Say no to bo")
    tab.type("Note (optional)", "I don't trust them.")
    if each(true, false) { tab.click("Cancel") } else { tab.reload() }
    tab.click("Say yes to bo")
    expect tab.value("Note (optional)") == ""
  })
}

test "a note outlasts a stray click beside its dialog" {
  play(() => {
    Cast { cy, ann, bo } = usual_cast()
    id = cy.ask(ann, bo)
    tab = ann.client.open_tab("/")
    tab.click("Say no to bo")
    tab.type("Note (optional)", "I act for their landlord.")
    tab.point_at(css("dialog[open]"), -30.0, -30.0)
    tab.pointer_down()
    tab.pointer_up()
    tab.click("Say no to bo")
    tab.click("Send my no")
    expect cy.look_at(id).giver_reply?.note == "I act for their landlord."
    expect not tab.screen().contains("may not have been saved")
  })
}

test "an answer gets through, whatever the network does" {
  play(() => {
    Cast { cy, ann, bo } = usual_cast()
    id = cy.ask(ann, bo)
    tab = ann.client.open_tab("/")
    tab.click("Say yes to bo")
    tab.set_network(each(:lost_request(1), :lost_reply(1), :repeat(5s)))
    tab.click("Send my yes")
    wait(45s)
    expect cy.look_at(id).stage is :asking_receiver
    expect tab.is_visible("Waiting for bo") and not tab.screen().contains("already answered")
  })
}

test "someone whose answer is overtaken by a withdrawal is told so" {
  play(() => {
    Cast { cy, ann, bo } = usual_cast()
    id = cy.ask(ann, bo)
    tab = ann.client.open_tab("/")
    tab.click("Say yes to bo")
    tab.set_network(:late_request(2s))
    tab.click("Send my yes")
    cy.client.send(withdrawing(id))
    expect becomes_true(10s, () => tab.screen().contains("This has been withdrawn"))
  })
}

// Opens an answer's dialog, and returns its sentences.
fn dialog_for(tab: BrowserTab, button: Str) -> List<Text> {
  if tab.is_visible("Cancel") { tab.click("Cancel") }
  tab.click(button)
  tab.texts(css("dialog[open] :is(p, .hint)"))
}

test "each answer's dialog says who will hear what" {
  play(() => {
    Five { cy, gil, rae, .. } = five_people()
    _ = cy.ask(gil, rae)
    gils = gil.client.open_tab("/")
    expect dialog_for(gils, "Say no to Rae") == [
      "Rae will never see this proposal, or be told that you were asked.",
      "Only Cy will read it.",
    ]
    expect dialog_for(gils, "Say yes to Rae") == [
      "Rae will be shown this proposal. If they say yes too, you'll get each other's email address.",
      "All three of you can read it.",
    ]
    gils.click("Send my yes")

    raes = rae.client.open_tab("/")
    expect dialog_for(raes, "Say no to Gil")
      == ["Gil will see that you declined, but not why.", "Only Cy will read it."]
    expect dialog_for(raes, "Say yes to Gil")
      == ["You and Gil will get each other's email address.", "All three of you can read it."]
  })
}
