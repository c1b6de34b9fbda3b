// How a proposal is put into words, which depends on who is reading.
import locale
import ../../src/description { Contact, Introduction }
import ../../src/proposal { Lapse, Party, Stage }

// The name of one of a proposal's people, or "You", for the start of a sentence.
pub fn subject(intro: Introduction, party: Party) -> Text {
  if party == intro.my_part { "You" } else { name_of(intro, party) }
}

// The same, for anywhere else in a sentence.
pub fn object(intro: Introduction, party: Party) -> Text {
  if party == intro.my_part { "you" } else { subject(intro, party) }
}

fn name_of(intro: Introduction, party: Party) -> Text {
  match party {
    :connector => intro.connector_name
    :giver => intro.giver.name
    :receiver => intro.receiver.name
  }
}

// Whom the reader would be meeting, if they're the giver or the receiver.
pub fn other_person(intro: Introduction) -> Contact {
  if intro.my_part is :giver { intro.receiver } else { intro.giver }
}

pub fn origin(intro: Introduction) -> Text {
  "Proposed by {object(intro, :connector)} on {day(intro.proposed_at)}"
}

pub fn status(intro: Introduction) -> Text {
  if intro.who_left is some(party) { return "{name_of(intro, party)} has left the network" }
  match intro.stage {
    :in_line => if intro.wait?.place is some(place) {
      "{ordinal(place.number)} in line"
    } else {
      "In line"
    }
    :asking_giver => "Waiting for {object(intro, :giver)}"
    :asking_receiver => "Waiting for {object(intro, :receiver)}"
    :introduced => "Introduced"
    :giver_declined => "{subject(intro, :giver)} declined"
    :receiver_declined => "{subject(intro, :receiver)} declined"
    :withdrawn => "Withdrawn"
    :not_asked => "Not asked"
  }
}

fn ordinal(number: Int) -> Text {
  match (number / 10 % 10, number % 10) {
    (1, _) => "{number}th"
    (_, 1) => "{number}st"
    (_, 2) => "{number}nd"
    (_, 3) => "{number}rd"
    else => "{number}th"
  }
}

expect [1, 2, 3, 4, 11, 13, 21, 112].map(ordinal).join(" ")
  == "1st 2nd 3rd 4th 11th 13th 21st 112th"

// When a proposal that's in line should be asked. It rounds up, as the directory does.
pub fn expectation(intro: Introduction) -> Text? {
  place = try intro.wait?.place
  turn = place.expected_at else return "Held while they take a break"
  "Expected {locale.date_time(turn.round_up(1m))}"
}

// Only the connector reads this.
pub fn why_it_lapsed(intro: Introduction, lapse: Lapse) -> Text {
  match lapse {
    :connector_demoted => "You were no longer a connector."
    :connector_left => "Your account was disabled."
    :giver_left => "{intro.giver.name} had left the network."
    :receiver_left => "{intro.receiver.name} had left the network."
    :topic_dropped => "{intro.giver.name} no longer welcomed “{intro.topic}”."
  }
}

pub table tone(stage: Stage) -> Literal {
  :in_line                          => "primary"
  :asking_giver or :asking_receiver => "warning"
  :introduced                       => "success"
  else                              => "closed"
}

pub fn day(moment: Moment) -> Text { locale.moment_date(moment) }
