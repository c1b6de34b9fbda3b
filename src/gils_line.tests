// A busy member with three proposals in line, for the tests of lines and for screenshots.
import time
import server/scenarios { Checkpoint, checkpoint, wait }
import ./calendar { morning_of, set_clock }
import ./cast { Five, five_people }
import ./directory { Availability, Opening }
import ./introductions
import ./joining { signed_in }
import ./proposal { Stage }

// Gil has a limit of 2, and declined requests on March 1 and 5. On March 10, A, B and C joined his
// line, and `since` is from just before that.
pub data GilsLine {
  people: Five,
  a: Text,  // Cy's, that Gil help Rae, about Hiring
  b: Text,  // Di's, that Gil help Bo, about Leases
  c: Text,  // Cy's, that Gil help Bo, about Hiring
  since: Checkpoint,
}

pub fn gils_line() -> GilsLine {
  people = five_people()
  Five { cy, di, gil, rae, bo } = people
  gil.welcome(["Hiring", "Leases"], 2)
  gil.say_no(cy.ask(gil, rae))
  set_clock(morning_of("03-05"))
  gil.say_no(di.ask(gil, bo))
  wait(1m)  // for the mail to go out
  set_clock(morning_of("03-10"))

  since = checkpoint()
  (a, b, c) = (cy.line_up(gil, rae), di.line_up(gil, bo, "Leases"), cy.line_up(gil, bo))
  GilsLine { people, a, b, c, since }
}

// Moves on to a day, and allows the minute in which a turn has to be taken. Everyone signs in
// again afterwards, since a session doesn't last that long.
pub fn GilsLine.go_to(edit self, day: Str) {
  set_clock(morning_of(day))
  wait(1m)
  @sign_in_again()
}

pub fn GilsLine.sign_in_again(edit self) {
  edit five = @people
  (five.cy.client, five.di.client) = (signed_in("cy"), signed_in("di"))
  (five.gil.client, five.rae.client) = (signed_in("gil"), signed_in("rae"))
  five.bo.client = signed_in("bo")
}

// Of A, B and C.
pub fn GilsLine.stages(self) -> List<Stage> {
  Five { cy, di, .. } = @people
  [cy.look_at(@a).stage, di.look_at(@b).stage, cy.look_at(@c).stage]
}

// The place and the expected day that the connectors are shown, for those of A, B and C that have
// one.
pub fn GilsLine.places(self) -> List<Text> {
  Five { cy, di, .. } = @people
  [("A", cy.look_at(@a)), ("B", di.look_at(@b)), ("C", cy.look_at(@c))].filter_map(
    ((name, intro)) => {
      place = try intro.wait?.place
      Text("{name} {place.number} {place.expected_at.map(day_of) else "no date"}")
    }
  )
}

// Gil, as the directory has him.
pub fn GilsLine.listed(self) -> Text {
  members = @people.di.client.send(Server.directory.members())
  gil = members.first_where(it => it.id == @people.gil.id) else panic("he's a member")
  Availability { used, limit, opening, .. } = gil.availability
  "{used} of {limit}, {gil.in_line} in line, {describe(opening)}"
}

pub fn describe(opening: Opening) -> Text {
  match opening {
    :busy(until) => day_of(until)
    :available => "free"
    :paused => "paused"
    :no_topics => "no topics"
  }
}

fn day_of(moment: Moment) -> Text { "{time.date(moment)}".replace("2027-", "") }

pub fn GilsLine.gils_own(self) -> Availability {
  @people.gil.client.send(Server.directory.my_availability())
}

// The proposals that are waiting for Gil's answer, from the top of his inbox.
pub fn GilsLine.put_to_gil(self) -> List<Text> {
  @people.gil.client.send(Server.introductions.inbox()).filter(it => it.may_answer).map(it => it.id)
}

// A name for each email about a proposal that has gone out since March 10.
pub fn GilsLine.mailed(self) -> List<Text> {
  wait(5s)
  ["bo", "cy", "di", "gil", "rae"].flat_map(
    name => @since.outgoing_calls("MAIL {name}@example.com").map(_ => Text(name))
  )
}
