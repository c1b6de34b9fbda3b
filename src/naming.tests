// A proposal keeps the names and businesses that it was made with.
import test_tabs { css }
import server/scenarios { checkpoint, kill, start, wait }
import ./answering
import ./cast { Actor, actor, latest_news, withdrawing }
import ./introductions
import ./main { play }
import ./proposal { Party }

with scenarios

fn cy_gil_and_rae() -> (Actor, Actor, Actor) {
  (cy, gil, rae) = (actor("Cy", :connector), actor("Gil"), actor("Rae"))
  gil.rename("Gil", "Recruiting")
  rae.rename("Rae", "Insurance sales")
  gil.welcome(["Hiring"], 5)
  (cy, gil, rae)
}

test "a receiver can't pass for another member" with test_tabs {
  play(() => {
    (cy, gil, rae) = cy_gil_and_rae()
    id = cy.ask(gil, rae)
    rae.rename("Dee", "Corner Bakery")
    gils = gil.client.open_tab(each<Text>("/", "/introductions/{id}"))
    expect gils.texts(css(".pair strong")) == ["Gil", "Rae"]
    expect gils.texts(css(".pair .name-tag small")) == ["Recruiting", "Insurance sales"]

    cys = cy.client.open_tab("/proposals")
    expect cys.texts(css("tbody strong")) == ["Gil", "Rae"]
    cys.click("Members")
    expect cys.texts(css("tbody strong")) == ["Admin", "Dee", "Gil"]
    expect cys.is_visible("Corner Bakery")
    cys.click("Accounts")
    expect cys.is_visible("Dee") and not cys.is_visible("Rae")
  })
}

test "a receiver can't add a web address to the mail about a proposal" {
  play(() => {
    ((cy, gil, rae), since) = (cy_gil_and_rae(), checkpoint())
    id = cy.ask(gil, rae)
    rae.rename("Dee", "Corner Bakery")
    gil.say_yes(id)
    rae.rename("Dee (https://evil.example)")
    rae.say_yes(id)
    for name in ["gil", "cy"] {
      expect latest_news(name, since) == "Gil and Rae have both said yes."
    }
  })
}

test "a connector's and a giver's new names are only on new proposals" with test_tabs {
  play(() => {
    ((cy, gil, rae), since) = (cy_gil_and_rae(), checkpoint())
    id = cy.ask(gil, rae)
    cy.rename("Cyrus")
    gil.rename("Gilbert")
    gil.say_yes(id)
    expect latest_news("rae", since) == "Gil is happy to help Rae, as Cy proposed."
    raes = rae.client.open_tab("/")
    expect raes.is_visible("Gil is happy to help. Would you like to meet?")
    expect raes.has_text(css(".proposal"), "Proposed by Cy on")

    second = gil.look_at(cy.ask(gil, actor("bo")))
    expect (second.connector_name, second.giver.name) == ("Cyrus", "Gilbert")
  })
}

test "a refusal calls someone who has left by the proposal's name for them" {
  play(() => {
    (cy, gil, rae) = cy_gil_and_rae()
    id = cy.ask(gil, rae)
    rae.rename("Dee")
    rae.set_disabled(true)
    expect gil.refusal(Server.answering.answer(id, true, ""))
      == "Rae has left the network, so this introduction can't go ahead."
  })
}

test "Preferences tells even someone with no proposal what a new name applies to" with test_tabs {
  play(() => {
    tab = actor("rae").client.open_tab("/preferences")
    expect tab.is_visible("A new name or business applies only to new proposals.")
  })
}

fn expect_original_names(readers: [Actor]) {
  for reader in readers {
    inbox = reader.client.send(Server.introductions.inbox())
    for shown in inbox + reader.client.send(Server.introductions.sent()) {
      expect (shown.connector_name, shown.giver.name, shown.receiver.name) == ("Cy", "Gil", "Rae")
      expect (shown.giver.business, shown.receiver.business) == ("Recruiting", "Insurance sales")
      expect reader.look_at(shown.id) == shown
    }
  }
}

// What happens when it's someone's turn. With `other_leaves`, they try a yes and then say no.
type Turn = yes | no | withdrawal | other_leaves

test "whoever is renamed at whichever stage, no reply or mail about a proposal changes" {
  set_time_limit(2m)
  (renamed, turns_before_renaming) = (each<Party>(:connector, :giver, :receiver), each(0..3))
  play(() => {
    ((cy, gil, rae), since) = (cy_gil_and_rae(), checkpoint())
    (everyone, id) = ([cy, gil, rae], cy.ask(gil, rae))
    for turns_taken in 0..3 {
      if turns_taken == turns_before_renaming {
        everyone[Int(renamed)].rename("Impostor", "Impostor & Co")
        kill()
        start([])
      }

      expect_original_names(everyone)
      stage = cy.look_at(id).stage
      if stage is not :asking_giver | :asking_receiver { continue }
      (asked, other, called) = if stage is :asking_giver {
        (gil, rae, "Rae")
      } else {
        (rae, gil, "Gil")
      }

      match each<Turn>(:yes, :no, :withdrawal, :other_leaves) {
        :yes => asked.say_yes(id)
        :no => asked.say_no(id)
        :withdrawal => cy.client.send(withdrawing(id, stage))
        :other_leaves => {
          other.set_disabled(true)
          expect asked.refusal(Server.answering.answer(id, true, ""))
            .starts_with("{called} has left")
          asked.say_no(id)
          break
        }
      }
    }

    wait(1m)
    expect since.places_reached("Rae").has(:mail("gil@example.com"))  // So it does search the mail.
    expect since.places_reached("Impostor") == []
  })
}
