// A small network with three weeks of history, for the tests of lists and for screenshots.
import calls { Edit }
import server/scenarios { wait }
import ./cast { Actor, actor, withdrawing }
import ./preferences { Preferences }
import ./profile { Topics }
import ./proposing
import ./roles { Role }

pub data HighStreet { connector: Actor, accountant: Actor, baker: Actor }

// The scene starts on March 1, and this returns on March 20.
pub fn high_street() -> HighStreet {
  carmen = trader("Carmen Ruiz", "Chair, Harbor Traders", [], 3, :connector)
  dev = trader("Dev Patel", "Broker, Patel Property", ["Leases"], 4, :connector)
  amara =
    trader("Amara Okafor", "Accountant, Okafor & Co", ["Bookkeeping", "Funding", "Pricing"], 3)
  ben = trader("Ben Lindqvist", "Owner, Rye Street Bakery", ["Finding suppliers"], 2)
  grace = trader("Grace Liu", "Founder, Paper Kite Design", ["Marketing", "Selling online"], 6)
  tom = trader("Tom Whelan", "Solicitor, Whelan Law", ["Legal questions", "Leases"], 0)

  amara.say_no(propose(dev, amara, grace, "Pricing", "Grace hasn't raised her rates in years."))
  wait(72h)
  ovens = propose(carmen, amara, ben, "Funding", ovens_reason)
  amara.say_yes(ovens, "Happy to. Bring last year's accounts.")
  ben.say_yes(ovens)
  wait(72h)
  dev.say_no(
    propose(carmen, dev, grace, "Leases", "Grace's studio lease is up."),
    "I act for her landlord.",
  )
  wait(72h)
  carmen.client.send(withdrawing(propose(carmen, grace, tom, "Marketing", "Tom needs a new sign.")))
  wait(120h)
  shop = propose(
    carmen,
    grace,
    ben,
    "Selling online",
    "Ben wants to take cake orders online before the wedding season.",
  )
  grace.say_yes(shop, "I set up much the same for the florist last year.")
  wait(72h)
  _ = propose(
    carmen,
    amara,
    tom,
    "Bookkeeping",
    "Tom's bookkeeper is retiring in May, and he'd value half an hour on what to look for in the next one.",
  )
  wait(48h)
  _ = propose(
    carmen,
    ben,
    dev,
    "Finding suppliers",
    "Dev has a café tenant who needs a good flour mill.",
  )
  HighStreet { connector: carmen, accountant: amara, baker: ben }
}

const ovens_reason = "Ben is applying for a loan for a second oven. Could you look over his numbers before the bank does?"

fn trader(name: Str, business: Str, topics: Topics, limit: Int, role: Role = :member) -> Actor {
  added = actor(name.cut(' ').0.lower_ascii(), role)
  saved = added.client.send(Server.preferences.mine())
  change = Edit.of(saved, Preferences { name, business, topics, limit })
  _ = added.client.send(Server.preferences.save(change))
  added
}

fn propose(connector: Actor, giver: Actor, receiver: Actor, topic: Str, reason: Str) -> Text {
  connector.client.send(Server.proposing.propose(giver.id, receiver.id, topic, reason))
}
