// Five people, before and after two of them have been introduced.
import ./cast { Actor, actor }

// Cy and Di are connectors. Gil and Rae each welcome Hiring and Leases, with a limit of 10.
pub data Strangers { cy: Actor, di: Actor, gil: Actor, rae: Actor, bo: Actor }

pub fn strangers() -> Strangers {
  (cy, di) = (actor("Cy", :connector), actor("Di", :connector))
  (gil, rae, bo) = (actor("Gil"), actor("Rae"), actor("Bo"))
  for person in [gil, rae] { person.welcome(["Hiring", "Leases"], 10) }
  Strangers { cy, di, gil, rae, bo }
}

// The same five, after one introduction.
pub data GilAndRae {
  cy: Actor,
  di: Actor,
  gil: Actor,
  rae: Actor,
  bo: Actor,
  a: Text,  // Cy's of March 1, that Gil help Rae, about Hiring. Both said yes.
}

pub fn gil_and_rae() -> GilAndRae {
  Strangers { cy, di, gil, rae, bo } = strangers()
  a = cy.ask(gil, rae)
  gil.say_yes(a)
  rae.say_yes(a)
  GilAndRae { cy, di, gil, rae, bo, a }
}
