// The people whom the scenes share.
import calls { Edit, ExportCall, Seen }
import server/scenarios { Checkpoint, TestClient, as_user, last_as_reply, wait }
import ./answering
import ./description { Introduction }
import ./introductions
import ./joining { id_of, sign_up, signed_in }
import ./people
import ./preferences { Preferences }
import ./profile { Topics }
import ./proposal { Stage }
import ./proposing
import ./roles { Role }

pub data Actor { client: TestClient, id: Text }

// Cy is a connector. Ann, who welcomes two requests about hiring, would be helping Bo.
pub data Cast { cy: Actor, ann: Actor, bo: Actor }

pub fn usual_cast() -> Cast {
  cast = Cast { cy: actor("cy", :connector), ann: actor("ann"), bo: actor("bo") }
  cast.ann.welcome(["Hiring"], 2)
  cast
}

// Cy and Di are connectors. Gil and Rae each welcome Hiring and Leases, with a limit of 10.
pub data Five { cy: Actor, di: Actor, gil: Actor, rae: Actor, bo: Actor }

pub fn five_people() -> Five {
  (cy, di) = (actor("Cy", :connector), actor("Di", :connector))
  (gil, rae, bo) = (actor("Gil"), actor("Rae"), actor("Bo"))
  for person in [gil, rae] { person.welcome(["Hiring", "Leases"], 10) }
  Five { cy, di, gil, rae, bo }
}

// Someone who has joined and signed in. "Ann" is at ann@example.com, unless `email` is given.
pub fn actor(name: Str, role: Role = :member, email: Str? = none) -> Actor {
  admin = signed_in("admin")
  client = as_user(name.lower_ascii()).with_login(sign_up(admin, name, role, email))
  Actor { client, id: id_of(admin, email else name) }
}

pub fn Actor.welcome(self, topics: Topics, limit: Int) {
  saved = @client.send(Server.preferences.mine())
  _ = @client.send(Server.preferences.save(Edit.of(saved, Preferences { ..saved, topics, limit })))
}

pub fn Actor.rename(self, name: Str, business: Str = "") {
  saved = @client.send(Server.preferences.mine())
  _ = @client.send(Server.preferences.save(Edit.of(saved, Preferences { ..saved, name, business })))
}

// The admin makes these two changes.
pub fn Actor.set_role(self, role: Role) {
  signed_in("admin").send(Server.people.set_role(@id, role))
}

pub fn Actor.set_disabled(self, is_disabled: Bool) {
  signed_in("admin").send(Server.people.set_disabled(@id, is_disabled))
}

pub fn asking(giver: Actor, receiver: Actor, topic: Str = "Hiring") -> ExportCall<Text> {
  Server.proposing.propose(giver.id, receiver.id, topic, "They need a first baker.")
}

// Proposes an introduction, and returns its id.
pub fn Actor.ask(self, giver: Actor, receiver: Actor) -> Text {
  @client.send(asking(giver, receiver))
}

// Like `ask`, but both then say yes.
pub fn Actor.introduce(self, giver: Actor, receiver: Actor) -> Text {
  id = @ask(giver, receiver)
  for person in [giver, receiver] { person.say_yes(id) }
  id
}

pub fn lining_up(giver: Actor, receiver: Actor, topic: Str = "Hiring") -> ExportCall<Text> {
  Server.proposing.wait_in_line(giver.id, receiver.id, topic, "They need a first baker.")
}

pub fn Actor.line_up(self, giver: Actor, receiver: Actor, topic: Str = "Hiring") -> Text {
  @client.send(lining_up(giver, receiver, topic))
}

pub fn Actor.say_yes(self, id: Str, note: Str = "") {
  @client.send(Server.answering.answer(id, true, note))
}

pub fn Actor.say_no(self, id: Str, note: Str = "") {
  @client.send(Server.answering.answer(id, false, note))
}

pub fn withdrawing(id: Str, seen: Stage = :asking_giver) -> ExportCall<()> {
  Server.proposing.withdraw(id, Seen.of(seen))
}

pub fn Actor.look_at(self, id: Str) -> Introduction { @client.send(Server.introductions.one(id)) }

pub fn Actor.asked_at(self, id: Str) -> Moment {
  @look_at(id).asked_at else panic("it hasn't been asked")
}

// Returns the message with which the server refuses this call.
pub fn Actor.refusal<T: Owned>(self, call: ExportCall<T>) -> Text {
  _ = @client.send(call) catch error { return error.message }
  "It wasn't refused."
}

// The first line of the newest mail to someone.
pub fn latest_news(name: Str, since: Checkpoint) -> Text {
  wait(1m)
  last_as_reply(since.outgoing_calls("MAIL {name}@example.com")).body.lines()[0]
}
