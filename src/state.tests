// These tests break each rule in `State.rules` on purpose. The mutations never do, so nothing else
// would notice if a rule were weakened or removed.
import system
import ./proposal { Answer, Names, Turn }

const today = Moment.epoch() + 1_000h
const yes = Answer { is_yes: true, note: "", email: "", at: today }
const no = Answer { ..yes, is_yes: false }

// Cy has asked Ann to help Bo.
const usual = Pitch {
  connector_id: "cy",
  giver_id: "ann",
  receiver_id: "bo",
  topic: "Hiring",
  reason: "Bo is hiring.",
  made_at: today,
}

const unanswered = Proposal { pitch: usual }
const accepted = Proposal { pitch: usual, giver_answer: yes }
const declined = Proposal { pitch: usual, giver_answer: no }
const withdrawn = Proposal { pitch: usual, withdrawn_at: today }
const in_line = Proposal { pitch: usual, turn: :awaited }
const introduced = Proposal { ..accepted, receiver_answer: yes }

// Saves a new proposal and counts any request, with none of the mutation's checks.
fn force(edit current: State, id: Str, added: Proposal = unanswered) {
  current.proposals.insert(id, Private("ann", added))
  if added.asked_at() is some(at) { current.count_request("ann", at) }
  current.turns.put("ann", today)
}

// Returns whether the rules let `user_id` make this edit, when Ann has had the one request `saved`.
fn is_allowed(
  user_id: Str,
  role: Role = :admin,
  saved: Proposal = unanswered,
  limit: Int = 2,
  make_edit: fn(edit State),
) -> Bool {
  var before = State {}
  before.profiles.put("ann", Profile { topics: ["Hiring"], limit })
  force(edit before, "1", saved)
  var after = copy before, tx = saved_state.fake_tx(user_id, today, role.rank())
  make_edit(edit after)
  saved_state.run_rules(before, after, edit tx)
  tx.broken_rule is none
}

fn may_change(user_id: Str, was: Proposal, now: Proposal) -> Bool {
  is_allowed(user_id, saved: was, current => current.proposals.put("1", Private("ann", now)))
}

fn may_add(added: Proposal) -> Bool { is_allowed("cy", current => force(edit current, "2", added)) }

test "only a connector can set someone else's name" {
  expect is_allowed("ann", :member, current => current.names.put("ann", "Ann"))
  expect not is_allowed("bo", :member, current => current.names.put("ann", "Ann"))
  expect is_allowed("bo", :connector, current => current.names.put("ann", "Ann"))
}

// Hashing one takes an open store.
fn any_password() -> members.PasswordHash {
  with Fs, Disk, FileInfo, FileControl = system.FakeDisk.new() {
    with saved_state.Store = database.open(store_options) {
      members.hash_password("a-password", database)
    }
  }
}

test "once you've joined, only you can set your name" {
  has_joined = each(true, false)
  var tx = saved_state.fake_tx("cy", today, Role.admin.rank())
  password = if has_joined { any_password() } else { members.no_password() }
  ann = members.add_account(edit tx, "ann@example.com", password, database)
  var after = State {}
  after.names.put(ann.id, "Bo")
  saved_state.run_rules(State {}, after, edit tx)
  expect (tx.broken_rule is not none) == has_joined
}

test "only you can set your topics and your limit" {
  generous = Profile { limit: 30 }
  expect is_allowed("ann", :member, current => current.profiles.put("ann", generous))
  expect not is_allowed("bo", current => current.profiles.put("ann", generous))
}

test "only a connector proposes, in their own name" {
  expect is_allowed("cy", :connector, current => force(edit current, "2"))
  expect not is_allowed("cy", :member, current => force(edit current, "2"))
  expect not is_allowed("di", current => force(edit current, "2"))
}

test "nobody is asked about a topic that they don't welcome" {
  expect not may_add(Proposal { pitch: Pitch { ..usual, topic: "Funding" } })
}

test "nobody is asked beyond their limit, whatever became of the last request" {
  saved = each(unanswered, declined, withdrawn, introduced)
  expect is_allowed("cy", saved: saved, limit: 2, current => force(edit current, "2"))
  expect not is_allowed("cy", saved: saved, limit: 1, current => force(edit current, "2"))
}

test "a request can't go uncounted, be backdated or be counted against someone else" {
  expect not is_allowed("cy", current => current.proposals.put("2", Private("ann", unanswered)))
  expect not is_allowed("cy", current => current.requests.remove("ann"))
  expect not is_allowed("cy", current => current.requests.put("ann", [Moment.epoch()]))
  expect not is_allowed("cy", current => {
    current.proposals.put("2", Private("bo", unanswered))
    current.requests.put("bo", [today])
  })
}

test "a proposal can't begin with an answer" {
  expect may_add(unanswered) and not may_add(accepted)
}

test "each person answers for themselves, and the giver goes first" {
  expect may_change("ann", unanswered, accepted) and may_change("bo", accepted, introduced)
  expect not may_change(each("bo", "cy", "di"), unanswered, accepted)
  expect not may_change(each("ann", "cy"), accepted, introduced)
  for was in [unanswered, declined] {
    expect not may_change("bo", was, Proposal { ..was, receiver_answer: yes })
  }
}

test "a proposal is never reworded or deleted, and an answer is never changed" {
  expect not may_change("cy", unanswered, Proposal { pitch: Pitch { ..usual, reason: "Other" } })
  expect not is_allowed("cy", current => current.proposals.remove("1"))
  expect not may_change("ann", declined, accepted) and not may_change("ann", accepted, declined)
}

test "an answer can't give a proposal names, change them or drop them" {
  names = Names {
    connector: "Cy",
    giver: "Ann",
    giver_business: "",
    receiver: "Bo",
    receiver_business: "",
  }

  pitches = [
    usual,
    Pitch { ..usual, names },
    Pitch { ..usual, names: Names { ..names, receiver: "Di" } },
  ]
  (was, now) = (pitches[each(0..3)], pitches[each(0..3)])
  expect may_change("ann", Proposal { pitch: was }, Proposal { ..accepted, pitch: now })
    == (was == now)
}

test "only its connector withdraws a proposal, only while it's open, and for good" {
  expect may_change("cy", unanswered, withdrawn)
  expect not may_change(each("ann", "bo", "di"), unanswered, withdrawn)
  expect not may_change("cy", introduced, Proposal { ..introduced, withdrawn_at: today })
  expect not may_change("cy", withdrawn, unanswered)
  expect not may_change("ann", withdrawn, Proposal { ..withdrawn, giver_answer: yes })
}

test "a proposal joins a line only unanswered and uncounted, and on a welcome topic" {
  expect is_allowed("cy", limit: 1, current => force(edit current, "2", in_line))
  expect not is_allowed("cy", :member, current => force(edit current, "2", in_line))
  expect not may_add(Proposal { ..in_line, giver_answer: yes })
  expect not may_add(Proposal { ..in_line, pitch: Pitch { ..usual, topic: "Funding" } })
  expect not may_add(Proposal { ..in_line, turn: :asked(today) })
  expect not is_allowed("cy", current => {
    force(edit current, "2", in_line)
    current.count_request("ann", today)
  })
}

test "a proposal in line can't be answered, and only its connector can withdraw it" {
  expect not may_change("ann", in_line, Proposal { ..in_line, giver_answer: yes })
  gone = Proposal { ..in_line, withdrawn_at: today }
  expect may_change("cy", in_line, gone)
  expect not may_change(each("ann", "bo", "di", ""), in_line, gone)
  expect not may_change("cy", gone, in_line)
}

test "an ordinary proposal can't take an opening while anyone is in line" {
  expect not is_allowed("cy", saved: in_line, current => force(edit current, "2"))
  gone = Proposal { ..in_line, withdrawn_at: today }
  expect is_allowed("cy", saved: gone, current => force(edit current, "2"))
}

// Ann, Bo and Cy's accounts, and two of Cy's proposals in Ann's line, which are "2" and "3".
type Lined { before: State, tx: saved_state.Tx, waiting: Proposal }

fn Lined.new(limit: Int = 2, connector_role: Role = :connector) -> Lined {
  var tx = saved_state.fake_tx("", today), before = State {}
  password = any_password()
  ids = [("cy", connector_role), ("ann", Role.member), ("bo", Role.member)].map(((name, role)) => {
    added = members.add_account(edit tx, "{name}@example.com", password, database)
    members.set_role(edit tx, added.id, role.rank(), members.allowed_by_app(), database)
    Text(added.id)
  })

  pitch = Pitch { ..usual, connector_id: ids[0], giver_id: ids[1], receiver_id: ids[2] }
  waiting = Proposal { pitch, turn: :awaited }
  before.profiles.put(pitch.giver_id, Profile { topics: ["Hiring"], limit })
  before.proposals.put("1", Private(pitch.giver_id, Proposal { pitch }))
  before.count_request(pitch.giver_id, today)
  for id in ["2", "3"] { before.proposals.put(id, Private(pitch.giver_id, waiting)) }
  before.turns.put(pitch.giver_id, today)
  Lined { before, tx, waiting }
}

// Whether the rules let a job give this proposal this turn.
fn Lined.may_take(self, id: Str, turn: Turn, is_counted: Bool = true) -> Bool {
  var after = copy @before, tx = copy @tx
  after.replace_proposal(id, Proposal { ..@waiting, turn })
  if is_counted and turn is :asked(_) { after.count_request(@waiting.pitch.giver_id, today) }
  saved_state.run_rules(@before, after, edit tx)
  tx.broken_rule is none
}

test "only the first in line is asked, only while there's room, and it counts from then" {
  expect Lined().may_take("2", :asked(today))
  expect not Lined().may_take("3", :asked(today))
  expect not Lined(limit: each(0, 1)).may_take("2", :asked(today))
  expect not Lined().may_take("2", :asked(today - 1h))
  expect not Lined().may_take("2", :asked(today), is_counted: false)
}

test "a proposal lapses only at its turn, for a true reason, and then can't be asked instead" {
  demoted = Turn.lapsed(:connector_demoted, today)
  expect Lined(connector_role: :member).may_take("2", demoted)
  expect not Lined(connector_role: :member).may_take("2", :asked(today))
  expect not Lined(connector_role: :member).may_take("3", demoted)
  expect not Lined(limit: 1, connector_role: :member).may_take("2", demoted)
  for why in Lapse.all { expect not Lined().may_take("2", :lapsed(why, today)) }

  var dropped = Lined()
  dropped.before.profiles.put(dropped.waiting.pitch.giver_id, Profile { topics: ["Leases"] })
  expect dropped.may_take("2", :lapsed(:topic_dropped, today))
  expect not dropped.may_take("2", :asked(today))
}

test "a proposal's turn comes only once" {
  earlier = each<Turn>(:asked(today - 1h), :lapsed(:topic_dropped, today))
  var lined = Lined(limit: 5)
  lined.before.replace_proposal("2", Proposal { ..lined.waiting, turn: earlier })
  expect not lined.may_take("2", :asked(today)) and not lined.may_take("2", :awaited)
}

test "a line can't be left waiting past an opening" {
  late = today + 1h
  expect not is_allowed("ann", saved: in_line, current => current.turns.remove("ann"))
  expect not is_allowed("ann", saved: in_line, current => current.turns.put("ann", late))
  expect is_allowed("ann", saved: in_line, limit: 0, current => current.turns.remove("ann"))
  for (booked, is_in_time) in [(today + 720h, true), (today + 721h, false)] {
    expect is_in_time == is_allowed("cy", limit: 1, current => {
      force(edit current, "2", in_line)
      current.turns.put("ann", booked)
    })
  }
}
