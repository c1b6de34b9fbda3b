// Proposing an introduction, through the page.
import test_tabs { css }
import server/scenarios { becomes_true, wait }
import ./cast { Cast, actor, usual_cast }
import ./directory
import ./main { play }
import ./proposal_form { choose, form_for, give_reason, giver_field, reason_field, receiver_field }

with scenarios, test_tabs

test "a connector finds a giver by topic, and asks once, whatever the network does" {
  play(() => {
    Cast { cy, ann, .. } = usual_cast()
    tab = cy.client.open_tab("/proposals/new")
    choose(tab, giver_field, "ann", search: "hiring")
    expect tab.value(giver_field) == "ann (ann@example.com)"
    choose(tab, receiver_field, "bo")
    give_reason(tab, "Hiring")
    tab.set_network(each(:ok, :lost_reply(1), :repeat(5s)))
    tab.click("Ask ann first")
    wait(45s)
    expect tab.texts(css(".pair strong")) == ["ann", "bo"] and tab.is_visible("A first hire.")
    expect ann.client.send(Server.directory.my_availability()).used == 1
  })
}

test "a connector who changes the giver has to choose one of the new giver's topics" {
  play(() => {
    actor("di").welcome(["Leases", "Pricing"], 1)
    tab = form_for(usual_cast().cy, "ann", "bo", "Hiring")
    choose(tab, giver_field, "di")
    expect tab.texts(css(".topic-choices label")) == ["Leases", "Pricing"]
    tab.click("Ask di first")
    expect tab.texts(css(".field-error")) == ["Choose one of their topics."]
    tab.click("Pricing")
    tab.click("Ask di first")
    expect tab.texts(css(".proposal .badge")) == ["Pricing"]
  })
}

test "choosing the same person twice is explained" {
  play(() => {
    tab = form_for(usual_cast().cy, "ann", "ann", "Hiring")
    tab.click("Ask ann first")
    expect tab.is_visible("Choose two different people.")
  })
}

test "of two connectors who both see the last opening, the second gets the date and keeps their text" {
  play(() => {
    Cast { cy, ann, .. } = usual_cast()
    ann.welcome(["Hiring"], 1)
    quick = form_for(cy, "ann", "bo", "Hiring")
    slow = form_for(actor("di", :connector), "ann", "bo", "Hiring")
    slow.set_network(:late_request(2s))
    slow.click("Ask ann first")
    quick.click("Ask ann first")
    expect becomes_true(10s, () => slow.screen().contains("ann has reached their limit"))
    expect slow.is_visible("Can be asked again Mar 31, 2027") and slow.is_disabled("Ask ann first")
    expect slow.value(reason_field) == "A first hire."
  })
}

test "after a reload, the form never names one giver and shows another's topics" {
  play(() => {
    tab = form_for(usual_cast().cy, "ann", "bo", "Hiring")
    tab.reload()
    expect tab.value(giver_field).starts_with("ann") == tab.is_visible("Hiring")
  })
}

test "a member who opens the form is told that it's for connectors" {
  play(() => {
    expect actor("ann").client.open_tab("/proposals/new").is_visible("That's only for connectors.")
  })
}
