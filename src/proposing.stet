// What a connector does to a proposal.
part proposing_specs

import calls { Seen }
import server/backend { Tx, User }
import server/private_rows { Private }
import ./access { Opened }
import ./account
import ./allowance
import ./directory
import ./line
import ./naming
import ./news
import ./profile { Topic }
import ./proposal { Pitch, Proposal, Reason, Stage }
import ./roles { Role }
import ./secrecy
import ./state { State }

// How many proposals a connector may have in any one line. The refusal says it in words, and the
// claims have their own 2, so that they'd notice a change here.
const places_per_connector = 2

// Returns the new proposal's id. Changes take effect one at a time, so no other connector can take
// the giver's last opening between the check and the save.
export mutation propose(
  user: User,
  edit db: State,
  edit tx: Tx,
  giver_id: Text,
  receiver_id: Text,
  topic: Text,
  reason: Reason,
) -> Text {
  // If they may propose these two, it's accepted exactly when the directory offers it.
  spec shown = directory.behind_the_line(old db, giver_id, old tx.now)
  spec is_offered = shown.opening is :available and is_among(shown.topics, topic)
  claim succeeds == (is_offered and may_propose(old db, old tx, user.id, giver_id, receiver_id))
  claim if succeeds {
    directory.availability_of(db, giver_id, old tx.now).used == shown.used + 1
  }

  claim if succeeds {
    is_saved_as_sent(old db, db, result, giver_id, receiver_id, topic, reason)
  }

  claim if succeeds { secrecy.saved_under(db, result)?.asked_at() == old tx.now }

  // The order of these decides which refusal is given. Here a busy giver comes before the topic.
  check_may_propose(db, tx, user, giver_id, receiver_id)
  check_can_be_asked(db, giver_id, tx.now)
  welcome = welcome_topic(db, giver_id, topic)
  ask_at_once(edit db, edit tx, new_pitch(db, tx, giver_id, receiver_id, welcome, reason))
}

// Like `propose`, but if the giver is busy, the proposal joins the back of their line.
export mutation wait_in_line(
  user: User,
  edit db: State,
  edit tx: Tx,
  giver_id: Text,
  receiver_id: Text,
  topic: Text,
  reason: Reason,
) -> Text {
  spec shown = directory.behind_the_line(old db, giver_id, old tx.now)
  spec has_a_place = shown.opening is :busy(_) and places_held(old db, user.id, giver_id) < 2
  spec is_offered = (shown.opening is :available or has_a_place) and is_among(shown.topics, topic)
  claim succeeds == (is_offered and may_propose(old db, old tx, user.id, giver_id, receiver_id))
  claim if succeeds {
    is_saved_as_sent(old db, db, result, giver_id, receiver_id, topic, reason)
  }

  claim if succeeds {
    secrecy.is_in_line_for(db, result, giver_id) == (shown.opening is :busy(_))
  }

  // Unlike in `propose`, the topic comes before whether the giver is busy, which is no reason to
  // refuse. The connector's share of the line comes last, since it matters only if they'd join it.
  check_may_propose(db, tx, user, giver_id, receiver_id)
  check_is_not_paused(db, giver_id)
  welcome = welcome_topic(db, giver_id, topic)
  pitch = new_pitch(db, tx, giver_id, receiver_id, welcome, reason)
  if is_free(db, giver_id, tx.now) { return ask_at_once(edit db, edit tx, pitch) }

  check_share_of_line(db, user, giver_id)
  join_line(edit db, edit tx, pitch)
}

// Makes the checks that don't depend on the giver's preferences.
fn check_may_propose(db: State, tx: Tx, user: User, giver_id: Str, receiver_id: Str) {
  claim succeeds == may_propose(db, tx, user.id, giver_id, receiver_id)

  roles.check_is_connector(tx.role)
  check_people(tx, giver_id, receiver_id)
  check_not_a_repeat(db, user, giver_id, receiver_id)
}

fn check_people(tx: Tx, giver_id: Str, receiver_id: Str) {
  check_person(tx, giver_id, "giver_id")
  check_person(tx, receiver_id, "receiver_id")
  if giver_id == receiver_id {
    fail calls.invalid("Choose two different people.", field: "receiver_id")
  }
}

fn check_person(tx: Tx, id: Str, field: Str) {
  if id == tx.user_id {
    fail calls.invalid("You can't be in your own proposal. Ask another connector.", field: field)
  }

  if not account.is_active(tx.members.get(id)) {
    fail calls.invalid("That person isn't in the network.", field: field)
  }
}

// This looks only at the connector's own proposals, since a refusal would give away anyone else's.
fn check_not_a_repeat(db: State, user: User, giver_id: Str, receiver_id: Str) {
  claim fails == is_repeat(db, user.id, giver_id, receiver_id)

  for id in access.sent_ids(db, user) {
    earlier = access.find(db, user, id).proposal
    is_same_pair = earlier.pitch.giver_id == giver_id and earlier.pitch.receiver_id == receiver_id
    if is_same_pair and earlier.is_open() {
      standing = if earlier.is_in_line() { "in line" } else { "waiting for an answer" }
      fail calls.invalid("You've already proposed this, and it's still {standing}.")
    }
  }
}

// The rules would all hold if every request were refused, so this claims exactly when one isn't.
fn check_can_be_asked(db: State, giver_id: Str, now: Moment) {
  claim succeeds
    == (allowance.has_room(db.times_asked(giver_id), db.profile_of(giver_id).limit, now)
      and db.line_for(giver_id).is_empty())

  check_is_not_paused(db, giver_id)
  if not is_free(db, giver_id, now) {
    turn = line.expected_at_back(db, giver_id, now) else panic("they haven't paused")
    (name, wait) = (account.name_of(db, giver_id), roughly(turn - now))
    fail calls.invalid("{name} has reached their limit, and can be asked again {wait}.")
  }
}

fn check_is_not_paused(db: State, giver_id: Str) {
  if db.profile_of(giver_id).limit == 0 {
    fail calls.invalid("{account.name_of(db, giver_id)} is taking a break from requests.")
  }
}

// An opening belongs to the line for as long as anyone is in it.
fn is_free(db: State, member_id: Str, now: Moment) -> Bool {
  db.has_room(member_id, now) and db.line_for(member_id).is_empty()
}

// The server doesn't know the connector's time zone, so it leaves the date to the page.
fn roughly(wait: Duration) -> Text {
  if wait <= 24h { return "within a day" }
  days = (wait + 12h).ms() / 24h.ms()
  "in about {days.with_noun("day", "days")}"
}

expect [1m, 25h, 719h].map(roughly) == ["within a day", "in about 1 day", "in about 30 days"]

// Returns the giver's own spelling of the topic, and refuses one that they don't welcome.
fn welcome_topic(db: State, giver_id: Str, topic: Str) -> Topic {
  spec spelled = db.profile_of(giver_id).spelling_of(topic)
  claim succeeds == (spelled is not none)
  claim if succeeds { spelled == result }

  db.profile_of(giver_id).spelling_of(topic) else {
    name = account.name_of(db, giver_id)
    fail calls.invalid("{name} doesn't welcome requests about “{topic}”.")
  }
}

fn check_share_of_line(db: State, user: User, giver_id: Str) {
  claim succeeds == (places_held(db, user.id, giver_id) < 2)

  sent = access.sent_ids(db, user)
  if db.line_for(giver_id).count(id => sent.has(id)) >= places_per_connector {
    name = account.name_of(db, giver_id)
    fail calls.invalid("You already have two proposals in line for {name}.")
  }
}

fn new_pitch(
  db: State,
  tx: Tx,
  giver_id: Text,
  receiver_id: Text,
  topic: Topic,
  reason: Reason,
) -> Pitch {
  claim result == Pitch {
    connector_id: tx.user_id,
    giver_id,
    receiver_id,
    topic,
    reason,
    made_at: tx.now,
    names: result.names,
  }

  claim result.names is some(names) and secrecy.are_present(names, db, result)

  names = naming.present_names(db, tx.user_id, giver_id, receiver_id)
  Pitch { connector_id: tx.user_id, giver_id, receiver_id, topic, reason, made_at: tx.now, names }
}

fn ask_at_once(edit db: State, edit tx: Tx, pitch: Pitch) -> Text {
  claim if succeeds {
    secrecy.saved_under(db, result) == Proposal { pitch }
      and secrecy.others_are_unchanged(old db, db, result)
  }

  claim if succeeds {
    db.requests.row(pitch.giver_id) == (old db).times_asked(pitch.giver_id) + [old tx.now]
  }

  (id, added) = (tx.new_id(), Proposal { pitch })
  db.proposals.insert(id, Private(pitch.giver_id, added))
  db.count_request(pitch.giver_id, tx.now)
  news.announce(db, edit tx, id, added)
  id
}

fn join_line(edit db: State, edit tx: Tx, pitch: Pitch) -> Text {
  claim secrecy.saved_under(db, result) == Proposal { pitch, turn: :awaited }
  claim secrecy.others_are_unchanged(old db, db, result)

  id = tx.new_id()
  db.proposals.insert(id, Private(pitch.giver_id, Proposal { pitch, turn: :awaited }))
  line.book_next_turn(edit db, pitch.giver_id, tx.now)
  id
}

// If the giver has been asked, the request still counts against their limit. `seen` keeps a
// connector from withdrawing a proposal without knowing that they've just been asked, or said yes.
export mutation withdraw(user: User, edit db: State, edit tx: Tx, id: Text, seen: Seen<Stage>) {
  claim if succeeds { secrecy.saved_under(db, id)?.withdrawn_at == old tx.now }
  claim secrecy.others_are_unchanged(old db, db, id)

  Opened { party, proposal: saved } = access.find(db, user, id)
  access.check_may_withdraw(saved, party)
  seen.check_unchanged(saved.stage())
  withdrawn = Proposal { ..saved, withdrawn_at: tx.now }
  db.replace_proposal(id, withdrawn)
  news.announce(db, edit tx, id, withdrawn)
}
