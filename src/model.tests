// The server against a plain model of NOTES.md, on generated steps. The model calls none of the
// server's code.
import calls { Edit }
import sim
import tasks
import server/scenarios { Checkpoint, checkpoint, kill, move_clock, start, wait }
import ./answering
import ./cast { Actor, actor, asking, withdrawing }
import ./description { History }
import ./directory
import ./history
import ./introductions
import ./joining { signed_in }
import ./main { play }
import ./preferences { Preferences }
import ./proposal { Party, Stage }

with scenarios

table Person | is_connector: Bool {
  ann        | false
  bo         | false
  cy         | true
  di         | true
  ed         | false
}

// Ann is every proposal's giver, so that her limit is often reached.
table Trio        | connector: Person | giver: Person | receiver: Person | topic: Str {
  usual           | :cy               | :ann          | :bo              | "Hiring"
  rival           | :di               | :ann          | :bo              | "hiring"
  for_a_connector | :cy               | :ann          | :di              | " HIRING  "
  a_third         | :cy               | :ann          | :ed              | "Hiring"
  by_a_member     | :bo               | :ann          | :cy              | "Hiring"
}

fn Trio.person(self, party: Party) -> Person {
  match party {
    :connector => @connector
    :giver => @giver
    :receiver => @receiver
  }
}

type SmallLimit = Int where 0 <= it <= 4

// Every proposal is about hiring, however it's spelled.
data Wishes { limit: SmallLimit, welcomes_hiring: Bool = true }

type Request =
  | propose(Trio)
  | wait_in_line(Trio)
  | answer(by: Person, id: Text, is_yes: Bool)
  | withdraw(by: Person, id: Text, seen: Stage)
  | set_wishes(Wishes, seen: Wishes)

fn Request.sender(self) -> Person {
  match self {
    :propose(trio) | :wait_in_line(trio) => trio.connector
    :answer(by, _, _) | :withdraw(by, _, _) => by
    :set_wishes(_, _) => :ann
  }
}

data Entry {
  id: Text,
  trio: Trio,
  day: Int?,  // when it was put to the giver
  stage: Stage = :asking_giver,
  is_revealed: Bool = false,
}

fn Entry.is_open(self) -> Bool { @stage is :in_line | :asking_giver | :asking_receiver }

fn Entry.was_put_to(self, person: Person) -> Bool {
  (person == @trio.giver and @day is not none) or (person == @trio.receiver and @is_revealed)
}

// `mailed` has a person once for each email that they should have had.
data Model {
  entries: List<Entry> = [],
  wishes: Wishes = Wishes { limit: 3 },
  today: Int = 0,
  mailed: List<Person> = [],
  disabled: List<Person> = [],
}

fn Model.present(self) -> List<Person> { Person.all.filter(it => not @disabled.has(it)) }

fn Model.has_both(self, trio: Trio) -> Bool {
  not @disabled.has(trio.giver) and not @disabled.has(trio.receiver)
}

// The ids of the proposals that ask for this person's answer, newest first.
fn Model.to_answer(self, person: Person) -> List<Text> {
  @entries.reversed().filter_map(it => {
    is_their_turn = (it.stage is :asking_giver and person == it.trio.giver)
      or (it.stage is :asking_receiver and person == it.trio.receiver)
    if is_their_turn and @has_both(it.trio) { some(Text(it.id)) } else { none }
  })
}

fn Model.used(self) -> Int {
  @entries.count(entry => entry.day is some(day) and @today - day < 30)
}

fn Model.line(self) -> List<Entry> { @entries.filter(entry => entry.stage is :in_line) }

// The server may be up to a minute behind with these, so a request can come between two of them.
fn Model.take_turns(edit self, most: Int = Int.max_value()) {
  for entry in @line()[..min(most, @line().size)] {
    if @used() >= @wishes.limit { return }
    if @wishes.welcomes_hiring
        and @has_both(entry.trio)
        and not @disabled.has(entry.trio.connector) {
      @save(Entry { ..entry, stage: :asking_giver, day: @today }, none)
    } else {
      @save(Entry { ..entry, stage: :not_asked }, none)
    }
  }
}

// The day on which it's asked if nothing changes and none lapses, found by letting the days go by.
fn Model.expected_day(self, id: Str) -> Int? {
  if @wishes.limit == 0 { return none }
  var future = Model { ..self, wishes: Wishes { limit: @wishes.limit }, disabled: [] }
  while future.line().any(it => it.id == id) {
    future.today += 1
    future.take_turns()
  }

  future.today
}

// Returns whether the request is accepted. A new proposal gets `new_id`.
fn Model.apply(edit self, request: Request, new_id: Str) -> Bool {
  if @disabled.has(request.sender()) { return false }
  match request {
    :propose(trio) | :wait_in_line(trio) => {
      is_repeat = @entries.any(entry => entry.trio == trio and entry.is_open())
      if not trio.connector.is_connector or is_repeat or not @wishes.welcomes_hiring {
        return false
      }

      if not @has_both(trio) { return false }
      if @used() < @wishes.limit and @line().is_empty() {
        @save(Entry { id: new_id, trio, day: @today }, trio.connector)
        return true
      }

      places = @line().count(entry => entry.trio.connector == trio.connector)
      if request is :propose(_) or @wishes.limit == 0 or places == 2 { return false }
      @save(Entry { id: new_id, trio, day: none, stage: :in_line }, trio.connector)
    }
    :answer(by, id, is_yes) => {
      entry = copy @entries.first_where(it => it.id == id) else return false
      if is_yes and not @has_both(entry.trio) { return false }
      stage: Stage = match entry.stage {
        :asking_giver if by == entry.trio.giver => if is_yes {
          :asking_receiver
        } else {
          :giver_declined
        }
        :asking_receiver if by == entry.trio.receiver => if is_yes {
          :introduced
        } else {
          :receiver_declined
        }
        else => return false
      }

      @save(Entry { ..entry, stage, is_revealed: stage != :giver_declined }, by)
    }
    :withdraw(by, id, seen) => {
      entry = copy @entries.first_where(it => it.id == id) else return false
      if by != entry.trio.connector or not entry.is_open() or entry.stage != seen { return false }
      @save(Entry { ..entry, stage: :withdrawn }, by)
    }
    :set_wishes(wishes, seen) => {
      if seen != @wishes { return false }
      @wishes = wishes
    }
  }

  true
}

fn Model.save(edit self, entry: Entry, by: Person?) {
  if @entries.find_where(it => it.id == entry.id) is some(at) {
    @entries[at] = entry
  } else {
    @entries.push(entry)
  }

  @mailed += @present()
    .filter(it => it != by and (it == entry.trio.connector or entry.was_put_to(it)))
}

// Which proposal a step is about, counting back from the newest.
type Pick = Int where 0 <= it <= 2

// `agree` is a yes from whoever's turn it is. Without it, few proposals would get far.
type Step =
  | propose(Trio)
  | wait_in_line(Trio)
  | agree(Pick)
  | answer(Pick, Party, is_yes: Bool)
  | withdraw(Pick, Party)
  | set_limit(SmallLimit)
  | change_mind_about_hiring

// There has to be a proposal to pick.
fn Model.request_for(self, step: Step) -> Request {
  match step {
    :propose(trio) => :propose(trio)
    :wait_in_line(trio) => :wait_in_line(trio)
    :agree(pick) => {
      Entry { id, trio, is_revealed, .. } = @picked(pick)
      :answer(if is_revealed { trio.receiver } else { trio.giver }, id, true)
    }
    :answer(pick, party, is_yes) => {
      Entry { id, trio, .. } = @picked(pick)
      :answer(trio.person(party), id, is_yes)
    }
    :withdraw(pick, party) => {
      Entry { id, trio, stage, .. } = @picked(pick)
      :withdraw(trio.person(party), id, stage)
    }
    :set_limit(limit) => :set_wishes(Wishes { ..@wishes, limit }, @wishes)
    :change_mind_about_hiring =>
      :set_wishes(Wishes { ..@wishes, welcomes_hiring: not @wishes.welcomes_hiring }, @wishes)
  }
}

fn Model.picked(self, pick: Pick) -> Entry { @entries.reversed()[pick % @entries.size] }

// The real server's side. `actors` has one for each Person.
data Network { actors: List<Actor>, since: Checkpoint, disabled: List<Person> = [] }

fn Network.of(self, person: Person) -> Actor { @actors[Int(person)] }

// Both begin with one unanswered proposal.
fn begin() -> (Network, Model) {
  actors = Person.all.map(it => actor(it.name, if it.is_connector { :connector } else { :member }))
  network = Network { actors, since: checkpoint() }
  var model = Model {}
  network.of(:ann).welcome(["Hiring"], model.wishes.limit)
  network.send_to_both(edit model, :propose(:usual))
  (network, model)
}

// Returns none if the request is refused, and otherwise any new proposal's id, or else "".
fn Network.send(self, request: Request) -> Text? {
  {
    match request {
      :propose(trio) => return @of(trio.connector).client
        .send(asking(@of(trio.giver), @of(trio.receiver), trio.topic))
      :wait_in_line(trio) =>
        return @of(trio.connector).line_up(@of(trio.giver), @of(trio.receiver), trio.topic)
      :answer(by, id, is_yes) => @of(by).client.send(Server.answering.answer(id, is_yes, ""))
      :withdraw(by, id, seen) => @of(by).client.send(withdrawing(id, seen))
      :set_wishes(wishes, seen) => {
        change = Edit.of(seen.as_preferences(), wishes.as_preferences())
        _ = @of(:ann).client.send(Server.preferences.save(change))
      }
    }
  } catch error {
    if @disabled.has(request.sender()) {
      expect error.kind is :signed_out
    } else {
      expect error.kind is :invalid | :forbidden | :not_found or error.code == "changed_elsewhere"
    }

    return none
  }

  ""
}

fn Wishes.as_preferences(self) -> Preferences {
  topic = if @welcomes_hiring { "Hiring" } else { "Leases" }
  Preferences { name: "ann", business: "", topics: [topic], limit: @limit }
}

fn Network.send_to_both(self, edit model: Model, request: Request) {
  outcome = @send(request)
  is_accepted = model.apply(request, outcome else "")
  expect (outcome is not none) == is_accepted
  if request is :set_wishes(_, _) { wait_for_turns(edit model) }
}

fn Network.disable_or_enable(edit self, edit model: Model, person: Person) {
  wait(2s)  // for the mail to go out
  is_back = @disabled.has(person)
  @of(person).set_disabled(not is_back)
  if is_back {
    @disabled.retain(it => it != person)
    @actors[Int(person)].client = signed_in(person.name)
  } else {
    @disabled.push(person)
  }

  model.disabled = @disabled
}

fn wait_for_turns(edit model: Model) {
  if not model.line().is_empty() { wait(1m) }
  model.take_turns()
}

// The entries of "Between these two", and how many more there are.
data Passed { newest: List<(Text, Stage)>, more: Int }

// Ann is always the giver, and is asked in order, so every reader's dates are in the order saved.
fn Model.passed(self, reader: Person, receiver: Person, except: Str = "") -> Passed {
  all = @known_to(reader).filter(it => it.trio.receiver == receiver and it.id != except)
  Passed {
    newest: all[..min(3, all.size)].map(it => (it.id, it.stage)),
    more: max(0, all.size - 3),
  }
}

// Newest first.
fn Model.known_to(self, reader: Person) -> List<Entry> {
  @entries.reversed().filter(it => it.trio.connector == reader or it.was_put_to(reader))
}

fn as_passed(sent: History) -> Passed {
  Passed { newest: sent.newest.map(it => (it.id, it.stage)), more: sent.more }
}

// `places` has the number and the expected day of each one that's in line. `on_form` is for Bo and
// Ann, and `beside_oldest` is on the screen of the oldest proposal that the person can see.
data Screen {
  inbox: List<(Text, Stage)>,
  to_answer: List<Text>,
  badge: Int,
  sent: List<(Text, Stage)>,
  places: List<(Int, Int?)>,
  on_form: Passed?,
  beside_oldest: Passed?,
  used: Int,
  emails: Int,
}

fn Model.screens(self) -> List<Screen> {
  newest_first = @entries.reversed()
  @present().map(person => Screen {
    inbox: newest_first.filter(it => it.was_put_to(person)).map(it => (it.id, it.stage)),
    to_answer: @to_answer(person),
    badge: @to_answer(person).size,
    sent: newest_first.filter(it => it.trio.connector == person).map(it => (it.id, it.stage)),
    places: newest_first.filter(it => it.trio.connector == person).filter_map(it => {
      ahead = try @line().find_where(other => other.id == it.id)
      (ahead + 1, @expected_day(it.id))
    }),
    on_form: if person.is_connector { @passed(person, :bo) } else { none },
    beside_oldest: @known_to(person).last().map(it => @passed(person, it.trio.receiver, it.id)),
    used: if person is :ann { @used() } else { 0 },
    emails: @mailed.count(it => it == person),
  })
}

fn Network.screens(self) -> List<Screen> {
  wait(2s)  // for the mail to go out
  Person.all.filter(it => not @disabled.has(it)).map(person => {
    client = @of(person).client
    sent = client.send(Server.introductions.sent())
    inbox = client.send(Server.introductions.inbox())
    expect (inbox + sent).all(it => it.topic == "Hiring")
    oldest = (inbox + sent).map(it => it.id).min()
    Screen {
      inbox: inbox.map(it => (it.id, it.stage)),
      to_answer: inbox.filter(it => it.may_answer).map(it => it.id),
      badge: client.send(Server.introductions.waiting_count()),
      sent: sent.map(it => (it.id, it.stage)),
      places: sent
        .filter_map(it => it.wait?.place)
        .map(it => (it.number, it.expected_at.map(at => (at.ms() - @since.at) / 24h.ms()))),
      on_form: if person.is_connector {
        as_passed(client.send(Server.history.between(@of(:bo).id, @of(:ann).id)))
      } else {
        none
      },
      beside_oldest: oldest.map(id => as_passed(client.send(Server.history.around(id)))),
      used: client.send(Server.directory.my_availability()).used,
      emails: @since.outgoing_calls("MAIL {person.name}@example.com").size,
    }
  })
}

type Steps = List<Step> where it.size <= 5

test "the server agrees with the model, through crashes and expiries" (half_months: [Steps; 4]) {
  set_time_limit(2m)
  follow([], half_months)
}

// Generated steps seldom fill a line by themselves.
const filling_the_line: List<Step> = [
  :set_limit(1), :wait_in_line(:for_a_connector), :wait_in_line(:rival), :wait_in_line(:a_third),
]

test "the server agrees with the model as a line moves" (half_months: [Steps; 4]) {
  set_time_limit(2m)
  follow(filling_the_line, half_months)
}

// Nor do they often put more than three between the same two people.
const repeating_a_pair: List<Step> = [
  :set_limit(4), :answer(0, :giver, false), :propose(:usual), :agree(0), :agree(0),
  :propose(:rival), :propose(:usual), :withdraw(0, :connector), :wait_in_line(:usual),
]

test "the server agrees with the model as a pair's proposals pile up" (half_months: [Steps; 3]) {
  set_time_limit(2m)
  follow(repeating_a_pair, half_months)
}

fn follow(earlier: [Step], half_months: [Steps]) {
  play(() => {
    var (network, model) = begin()
    for step in earlier { network.send_to_both(edit model, model.request_for(step)) }
    for steps in half_months {
      for step in steps { network.send_to_both(edit model, model.request_for(step)) }
      expect network.screens() == model.screens()

      kill()
      start([])
      move_clock(24h * 15)
      model.today += 15
      wait_for_turns(edit model)
      for person in Person.all { network.actors[Int(person)].client = signed_in(person.name) }
    }
  })
}

// Ann then has one to answer for Di, Bo has one to answer, and one for Ed is in line.
const leaving_three_open: List<Step> = [
  :set_limit(2), :agree(0), :propose(:for_a_connector), :wait_in_line(:a_third),
]

test "the server agrees with the model as people are disabled and enabled" (
  spells: [(Person, Steps); 4],
) {
  set_time_limit(2m)
  play(() => {
    var (network, model) = begin()
    for step in leaving_three_open { network.send_to_both(edit model, model.request_for(step)) }
    for (person, steps) in spells {
      network.disable_or_enable(edit model, person)
      expect network.screens() == model.screens()
      for step in steps { network.send_to_both(edit model, model.request_for(step)) }
      expect network.screens() == model.screens()
    }
  })
}

const orders: List<List<Int>> = [[0, 1, 2], [0, 2, 1], [1, 0, 2], [1, 2, 0], [2, 0, 1], [2, 1, 0]]

// Sends three requests at once, and expects what the model would do with them in some order.
fn race(earlier: [Step], racing: [Step; 3]) {
  play(() => {
    var (network, model) = begin()
    for step in earlier { network.send_to_both(edit model, model.request_for(step)) }
    requests = racing.map(step => model.request_for(step))
    outcomes = simulate(only: [], () => tasks.map(requests, request => network.send(request)))
    screens = network.screens()
    expect orders.any(
      order => is_explained(model, order.map(at => (requests[at], outcomes[at])), screens)
    )
  })
}

// Whether these requests could have ended so in this order, with any number of turns after each.
fn is_explained(model: Model, ended: [(Request, Text?)], screens: [Screen]) -> Bool {
  var trial = copy model
  (request, outcome) = ended.first() else {
    trial.take_turns()
    return trial.screens() == screens
  }

  if trial.apply(request, outcome else "") != (outcome is not none) { return false }
  for _ in 0..=trial.line().size {
    if is_explained(trial, ended[1..], screens) { return true }
    trial.take_turns(most: 1)
  }

  false
}

test "any three requests at once act as if they had come one at a time" (
  earlier: Steps,
  racing: [Step; 3],
) {
  set_time_limit(2m)
  race(earlier, racing)
}

test "any three requests at once keep a line in order" (racing: [Step; 3]) {
  set_time_limit(2m)
  race(filling_the_line, racing)
}

type Clash = last_opening | lowered_limit | giver_in_two_minds | receiver_in_two_minds

// Generated steps seldom make these.
test "three requests that clash act as if they had come one at a time" (
  clash: Clash,
  _order: sim.Seed,
) {
  set_time_limit(2m)
  withdrawal = Step.withdraw(0, :connector)
  match clash {
    :last_opening =>
      race([:set_limit(2)], [:propose(:rival), :propose(:for_a_connector), withdrawal])
    :lowered_limit => race([], [:propose(:rival), :propose(:rival), :set_limit(1)])
    :giver_in_two_minds => race([], [:agree(0), :answer(0, :giver, false), withdrawal])
    :receiver_in_two_minds =>
      race([:agree(0)], [:agree(0), :answer(0, :receiver, false), withdrawal])
  }
}

type LineClash = last_opening | raised_limit | withdrawal_at_its_turn

test "requests that clash with a line act as if they had come one at a time" (
  clash: LineClash,
  _order: sim.Seed,
) {
  set_time_limit(2m)
  one_in_line: [Step] = [:set_limit(1), :wait_in_line(:rival)]
  match clash {
    :last_opening => race(
      [:set_limit(2)],
      [:wait_in_line(:rival), :wait_in_line(:a_third), :propose(:for_a_connector)],
    )
    :raised_limit =>
      race(one_in_line, [:set_limit(3), :propose(:a_third), :wait_in_line(:for_a_connector)])
    :withdrawal_at_its_turn =>
      race(one_in_line, [:set_limit(2), :withdraw(0, :connector), :agree(0)])
  }
}
