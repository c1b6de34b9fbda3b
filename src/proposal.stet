// A proposed introduction, as it's saved. The giver would be doing the favor, and is asked first.
import server/store
import ./profile { Topic }

pub type Reason = Text
  where not it.is_blank() and it.char_count() <= 1_000, "Give a reason, in up to 1,000 characters."

pub type Note = Text where it.char_count() <= 500, "Keep the note to 500 characters."

// `email` is where the person could be reached when they answered.
pub data Answer { is_yes: Bool, note: Note, email: Text, at: Moment }

// What a proposal's people were called, and what they did, when it was made.
pub data Names {
  connector: Text,
  giver: Text,
  giver_business: Text,
  receiver: Text,
  receiver_business: Text,
}

// The part of a proposal that never changes.
pub data Pitch {
  connector_id: Text,
  giver_id: Text,
  receiver_id: Text,
  topic: Topic,
  reason: Reason,
  made_at: Moment,
  names: Names? = none,  // It's none only if it was saved before proposals kept their names.
} where giver_id != receiver_id and connector_id != giver_id and connector_id != receiver_id

pub Pitch is store.Row { made_at as "asked_at" }  // Before there were lines, the two were the same.

// What came of joining the giver's line. It stays `awaited` if it's withdrawn before its turn.
pub type Turn = awaited | asked(Moment) | lapsed(Lapse, at: Moment)

// Why a proposal wasn't asked when its turn came.
pub type Lapse = connector_demoted | connector_left | giver_left | receiver_left | topic_dropped

pub data Proposal {
  pitch: Pitch,
  giver_answer: Answer? = none,
  receiver_answer: Answer? = none,
  withdrawn_at: Moment? = none,
  turn: Turn? = none,  // It's none if the giver was asked at once.
}

pub type Party = connector | giver | receiver

pub type Stage =
  | in_line
  | asking_giver
  | asking_receiver
  | introduced
  | giver_declined
  | receiver_declined
  | withdrawn
  | not_asked

// When it was put to its giver, if it has been.
pub fn Proposal.asked_at(self) -> Moment? {
  match @turn {
    none => @pitch.made_at
    some(:asked(at)) => at
    some(:awaited | :lapsed(_, _)) => none
  }
}

pub fn Proposal.was_asked(self) -> Bool {
  // Other claims call this too, so only this one would notice a mistake in it.
  claim result == (@turn is none | some(:asked(_)))

  @asked_at() is not none
}

pub fn Proposal.stage(self) -> Stage {
  // The claims about what's shown call this too, so only these would notice a mistake in it.
  claim match result {
    :in_line => @turn is some(:awaited)
    :asking_giver => @giver_answer is none
    :giver_declined => @giver_answer?.is_yes == false
    :asking_receiver => @giver_answer?.is_yes == true and @receiver_answer is none
    :receiver_declined => @giver_answer?.is_yes == true and @receiver_answer?.is_yes == false
    :introduced => @giver_answer?.is_yes == true and @receiver_answer?.is_yes == true
    :not_asked => @turn is some(:lapsed(_, _))
    :withdrawn => true
  }

  claim (result is :withdrawn) == (@withdrawn_at is not none)
  claim result is :withdrawn or (result is :in_line | :not_asked) != @was_asked()

  if @withdrawn_at is not none { return :withdrawn }
  if @turn is some(:awaited) { return :in_line }
  if @turn is some(:lapsed(_, _)) { return :not_asked }
  first = @giver_answer else return :asking_giver
  if not first.is_yes { return :giver_declined }
  second = @receiver_answer else return :asking_receiver
  if second.is_yes { :introduced } else { :receiver_declined }
}

// Whose answer it's waiting for, or none if it's in line or closed.
pub fn Proposal.waiting_for(self) -> Party? {
  // The rules and the mutations both call this, so only these claims would notice a mistake in it.
  spec is_live = @was_asked() and @withdrawn_at is none
  claim (result == :giver) == (is_live and @giver_answer is none)
  claim (result == :receiver)
    == (is_live and @giver_answer?.is_yes == true and @receiver_answer is none)
  claim result != :connector

  match @stage() {
    :asking_giver => :giver
    :asking_receiver => :receiver
    else => none
  }
}

pub fn Proposal.is_in_line(self) -> Bool { @turn is some(:awaited) and @withdrawn_at is none }

pub fn Proposal.is_open(self) -> Bool {
  claim result == (@stage() is :in_line | :asking_giver | :asking_receiver)

  @is_in_line() or @waiting_for() is not none
}

pub fn Proposal.giver_said_yes(self) -> Bool { @giver_answer?.is_yes == true }

// Whichever of them would be doing the favor.
pub fn Pitch.is_between(self, one_id: Str, other_id: Str) -> Bool {
  (@giver_id == one_id and @receiver_id == other_id)
    or (@giver_id == other_id and @receiver_id == one_id)
}

pub fn Pitch.id_of(self, party: Party) -> Text {
  match party {
    :connector => @connector_id
    :giver => @giver_id
    :receiver => @receiver_id
  }
}
