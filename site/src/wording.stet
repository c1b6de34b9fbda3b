// How a proposal is put into words, which depends on who is reading.
import locale
import ../../src/introductions { Introduction }
import ../../src/proposal { Party, Stage }

// The name of one of a proposal's people, or "You", for the start of a sentence.
pub fn subject(intro: Introduction, party: Party) -> Text {
  if party == intro.my_part { return "You" }
  match party {
    :connector => intro.connector_name
    :giver => intro.giver.name
    :receiver => intro.receiver.name
  }
}

// The same, for anywhere else in a sentence.
pub fn object(intro: Introduction, party: Party) -> Text {
  if party == intro.my_part { "you" } else { subject(intro, party) }
}

pub fn status(intro: Introduction) -> Text {
  match intro.stage {
    :in_line => "In line"
    :asking_giver => "Waiting for {object(intro, :giver)}"
    :asking_receiver => "Waiting for {object(intro, :receiver)}"
    :introduced => "Introduced"
    :giver_declined => "{subject(intro, :giver)} declined"
    :receiver_declined => "{subject(intro, :receiver)} declined"
    :withdrawn => "Withdrawn"
    :not_asked => "Not asked"
  }
}

pub table tone(stage: Stage) -> Literal {
  :in_line                          => "primary"
  :asking_giver or :asking_receiver => "warning"
  :introduced                       => "success"
  else                              => "closed"
}

pub fn day(moment: Moment) -> Text { locale.moment_date(moment) }
