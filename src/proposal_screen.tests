// One proposal's own screen, as each of its people.
import test_tabs { css }
import server/scenarios { wait }
import ./cast { Cast, Five, five_people, usual_cast }
import ./main { play }

with scenarios, test_tabs

const steps = ".timeline strong"

test "the receiver's yes takes them to the giver's address" {
  play(() => {
    Cast { cy, ann, bo } = usual_cast()
    id = cy.ask(ann, bo)
    wait(26h)
    ann.say_yes(id)
    tab = bo.client.open_tab("/")
    tab.click("Say yes to ann")
    tab.click("Send my yes")
    expect tab.is_visible("You can reach ann at ann@example.com")
    expect tab.attribute("Say hello", "href") == "mailto:ann@example.com"
    expect tab.texts(css(steps)) == ["cy asked ann", "ann said yes", "You said yes"]
    expect tab.texts(css(".timeline small"))
      == ["Mar 1, 2027, 9:00 AM", "Mar 2, 2027, 11:00 AM", "Mar 2, 2027, 11:00 AM"]

    anns = ann.client.open_tab("/")
    anns.click(css(".earlier a"))
    expect anns.is_visible("You can reach bo at bo@example.com")
  })
}

test "after a no, the connector reads the note, and the link shows the receiver nothing" {
  play(() => {
    Cast { cy, ann, bo } = usual_cast()
    id = cy.ask(ann, bo)
    ann.say_no(id, "Too busy.")
    tab = cy.client.open_tab("/introductions/{id}")
    expect tab.texts(css(steps)) == ["You asked ann", "ann said no", "bo was never told"]
    expect tab.is_visible("Too busy.") and not tab.is_visible("Withdraw")
    expect bo.client.open_tab("/introductions/{id}").is_visible("There's no such proposal.")
  })
}

test "a connector withdraws a proposal, and its giver has no such button" {
  play(() => {
    Cast { cy, ann, bo } = usual_cast()
    address = "/introductions/{cy.ask(ann, bo)}"
    expect not ann.client.open_tab(address).is_visible("Withdraw")
    tab = cy.client.open_tab(address)
    expect not tab.is_visible("Say yes")
    tab.click("Withdraw")
    tab.click("Withdraw it")
    expect tab.texts(css(steps)) == ["You asked ann", "You withdrew it", "bo was never told"]
  })
}

test "a withdrawal is stopped if the giver says yes while the connector is confirming" {
  play(() => {
    Cast { cy, ann, bo } = usual_cast()
    id = cy.ask(ann, bo)
    tab = cy.client.open_tab("/introductions/{id}")
    tab.click("Withdraw")
    ann.say_yes(id)
    wait(5s)
    tab.click("Withdraw it")
    expect tab.screen().contains("has changed since")
    expect cy.look_at(id).stage is :asking_receiver
  })
}

test "the Withdraw dialog says that it still counts, and whether the receiver will hear" {
  play(() => {
    Five { cy, gil, rae, .. } = five_people()
    id = cy.ask(gil, rae)
    tab = cy.client.open_tab("/introductions/{id}")
    tab.click("Withdraw")
    expect tab.is_visible("It will still count toward Gil's limit. Rae will never hear of it.")
    tab.click("Cancel")

    gil.say_yes(id)
    wait(5s)
    tab.click("Withdraw")
    expect tab.is_visible("It will still count toward Gil's limit. Rae will be told too.")
  })
}
