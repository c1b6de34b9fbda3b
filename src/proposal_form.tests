// Filling in the form that proposes an introduction. None of these sends it.
import test_tabs { BrowserTab, css }
import ./cast { Actor }

pub const giver_field = "Who would be doing the favor?"
pub const receiver_field = "Who would they be helping?"
pub const reason_field = "Why should they meet?"

// Opens the form and chooses both people. With a topic, it fills in the rest too.
pub fn form_for(connector: Actor, giver: Str, receiver: Str, topic: Str? = none) -> BrowserTab {
  tab = connector.client.open_tab("/proposals/new")
  choose(tab, giver_field, giver)
  choose(tab, receiver_field, receiver)
  if topic is some(chosen) { give_reason(tab, chosen) }
  tab
}

// Picks whoever is at `mailbox`@example.com, which a new name doesn't change. It searches for that
// address, unless it's given other words.
pub fn choose(tab: BrowserTab, field: Str, mailbox: Str, search: Text? = none) {
  tab.type(field, search else "{mailbox}@")
  tab.click(css("[role=option]", showing: "({mailbox}@example.com)"))
}

pub fn give_reason(tab: BrowserTab, topic: Str, reason: Str = "A first hire.") {
  tab.click(topic)
  tab.type(reason_field, reason)
}
