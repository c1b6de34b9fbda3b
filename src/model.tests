// The server against a plain model of NOTES.md, on generated steps. The model calls none of the
// server's code.
import calls { Edit }
import sim
import tasks
import server/scenarios { Checkpoint, checkpoint, kill, move_clock, start, wait }
import ./account { signed_in }
import ./answering
import ./cast { Actor, actor, withdrawing }
import ./directory
import ./introductions
import ./main { play }
import ./preferences { Preferences }
import ./proposal { Party, Stage }

with scenarios

table Person | is_connector: Bool {
  ann        | false
  bo         | false
  cy         | true
  di         | true
}

// Ann is every proposal's giver, so that her limit is often reached.
table Trio        | connector: Person | giver: Person | receiver: Person {
  usual           | :cy               | :ann          | :bo
  rival           | :di               | :ann          | :bo
  for_a_connector | :cy               | :ann          | :di
  by_a_member     | :bo               | :ann          | :cy
}

fn Trio.person(self, party: Party) -> Person {
  match party {
    :connector => @connector
    :giver => @giver
    :receiver => @receiver
  }
}

type SmallLimit = Int where 0 <= it <= 4

type Request =
  | propose(Trio)
  | answer(by: Person, id: Text, is_yes: Bool)
  | withdraw(by: Person, id: Text, seen: Stage)
  | set_limit(SmallLimit, seen: SmallLimit)

data Entry {
  id: Text,
  trio: Trio,
  day: Int,
  stage: Stage = :asking_giver,
  is_revealed: Bool = false,
}

fn Entry.is_open(self) -> Bool { @stage is :asking_giver | :asking_receiver }

fn Entry.was_put_to(self, person: Person) -> Bool {
  person == @trio.giver or (person == @trio.receiver and @is_revealed)
}

// `mailed` has a person once for each email that they should have had.
data Model {
  entries: List<Entry> = [],
  limit: SmallLimit = 3,
  today: Int = 0,
  mailed: List<Person> = [],
}

fn Model.used(self) -> Int { @entries.count(entry => @today - entry.day < 30) }

// Returns whether the request is accepted. A new proposal gets `new_id`.
fn Model.apply(edit self, request: Request, new_id: Str) -> Bool {
  match request {
    :propose(trio) => {
      is_repeat = @entries.any(entry => entry.trio == trio and entry.is_open())
      if not trio.connector.is_connector or is_repeat or @used() >= @limit { return false }
      @save(Entry { id: new_id, trio, day: @today }, trio.connector)
    }
    :answer(by, id, is_yes) => {
      entry = copy @entries.first_where(it => it.id == id) else return false
      stage: Stage = match entry.stage {
        :asking_giver if by == entry.trio.giver => if is_yes {
          :asking_receiver
        } else {
          :giver_declined
        }
        :asking_receiver if by == entry.trio.receiver => if is_yes {
          :introduced
        } else {
          :receiver_declined
        }
        else => return false
      }

      @save(Entry { ..entry, stage, is_revealed: stage != :giver_declined }, by)
    }
    :withdraw(by, id, seen) => {
      entry = copy @entries.first_where(it => it.id == id) else return false
      if by != entry.trio.connector or not entry.is_open() or entry.stage != seen { return false }
      @save(Entry { ..entry, stage: :withdrawn }, by)
    }
    :set_limit(limit, seen) => {
      if seen != @limit { return false }
      @limit = limit
    }
  }

  true
}

fn Model.save(edit self, entry: Entry, by: Person) {
  if @entries.find_where(it => it.id == entry.id) is some(at) {
    @entries[at] = entry
  } else {
    @entries.push(entry)
  }

  @mailed += Person.all.filter(
    it => it != by and (it == entry.trio.connector or entry.was_put_to(it))
  )
}

// Which proposal a step is about, counting back from the newest.
type Pick = Int where 0 <= it <= 2

// `agree` is a yes from whoever's turn it is. Without it, few proposals would get far.
type Step =
  | propose(Trio)
  | agree(Pick)
  | answer(Pick, Party, is_yes: Bool)
  | withdraw(Pick, Party)
  | set_limit(SmallLimit)

// There has to be a proposal to pick.
fn Model.request_for(self, step: Step) -> Request {
  match step {
    :propose(trio) => :propose(trio)
    :agree(pick) => {
      Entry { id, trio, is_revealed, .. } = @picked(pick)
      :answer(if is_revealed { trio.receiver } else { trio.giver }, id, true)
    }
    :answer(pick, party, is_yes) => {
      Entry { id, trio, .. } = @picked(pick)
      :answer(trio.person(party), id, is_yes)
    }
    :withdraw(pick, party) => {
      Entry { id, trio, stage, .. } = @picked(pick)
      :withdraw(trio.person(party), id, stage)
    }
    :set_limit(limit) => :set_limit(limit, @limit)
  }
}

fn Model.picked(self, pick: Pick) -> Entry { @entries.reversed()[pick % @entries.size] }

// The real server's side. `actors` has one for each Person.
data Network { actors: List<Actor>, since: Checkpoint }

fn Network.of(self, person: Person) -> Actor { @actors[Int(person)] }

// Both begin with one unanswered proposal.
fn begin() -> (Network, Model) {
  actors = Person.all.map(it => actor(it.name, if it.is_connector { :connector } else { :member }))
  network = Network { actors, since: checkpoint() }
  var model = Model {}
  network.of(:ann).welcome(["Hiring"], model.limit)
  network.send_to_both(edit model, :propose(:usual))
  (network, model)
}

// Returns none if the request is refused, and otherwise any new proposal's id, or else "".
fn Network.send(self, request: Request) -> Text? {
  {
    match request {
      :propose(trio) => return @of(trio.connector).ask(@of(trio.giver), @of(trio.receiver))
      :answer(by, id, is_yes) => @of(by).client.send(Server.answering.answer(id, is_yes, ""))
      :withdraw(by, id, seen) => @of(by).client.send(withdrawing(id, seen))
      :set_limit(limit, seen) => {
        shown = Preferences { name: "ann", business: "", topics: ["Hiring"], limit: seen }
        change = Edit.of(shown, Preferences { ..shown, limit })
        _ = @of(:ann).client.send(Server.preferences.save(change))
      }
    }
  } catch error {
    expect error.kind is :invalid | :forbidden | :not_found or error.code == "changed_elsewhere"
    return none
  }

  ""
}

fn Network.send_to_both(self, edit model: Model, request: Request) {
  outcome = @send(request)
  is_accepted = model.apply(request, outcome else "")
  expect (outcome is not none) == is_accepted
}

data Screen { inbox: List<(Text, Stage)>, sent: List<(Text, Stage)>, used: Int, emails: Int }

fn Model.screens(self) -> List<Screen> {
  newest_first = @entries.reversed()
  Person.all.map(person => Screen {
    inbox: newest_first.filter(it => it.was_put_to(person)).map(it => (it.id, it.stage)),
    sent: newest_first.filter(it => it.trio.connector == person).map(it => (it.id, it.stage)),
    used: if person is :ann { @used() } else { 0 },
    emails: @mailed.count(it => it == person),
  })
}

fn Network.screens(self) -> List<Screen> {
  wait(2s)  // for the mail to go out
  Person.all.map(person => {
    client = @of(person).client
    Screen {
      inbox: client.send(Server.introductions.inbox()).map(it => (it.id, it.stage)),
      sent: client.send(Server.introductions.sent()).map(it => (it.id, it.stage)),
      used: client.send(Server.directory.my_availability()).used,
      emails: @since.outgoing_calls("MAIL {person.name}@example.com").size,
    }
  })
}

type Steps = List<Step> where it.size <= 5

test "the server agrees with the model, through crashes and expiries" (half_months: [Steps; 4]) {
  set_time_limit(2m)
  play(() => {
    var (network, model) = begin()
    for steps in half_months {
      for step in steps { network.send_to_both(edit model, model.request_for(step)) }
      expect network.screens() == model.screens()

      kill()
      start([])
      move_clock(24h * 15)
      model.today += 15
      for person in Person.all { network.actors[Int(person)].client = signed_in(person.name) }
    }
  })
}

const orders: List<List<Int>> = [[0, 1, 2], [0, 2, 1], [1, 0, 2], [1, 2, 0], [2, 0, 1], [2, 1, 0]]

// Sends three requests at once, and expects what the model would do with them in some order.
fn race(earlier: [Step], racing: [Step; 3]) {
  play(() => {
    var (network, model) = begin()
    for step in earlier { network.send_to_both(edit model, model.request_for(step)) }
    requests = racing.map(step => model.request_for(step))
    outcomes = simulate(only: [], () => tasks.map(requests, request => network.send(request)))
    screens = network.screens()
    expect orders.any(order => {
      var trial = copy model
      order.all(at => trial.apply(requests[at], outcomes[at] else "") == (outcomes[at] is not none))
        and trial.screens() == screens
    })
  })
}

test "any three requests at once act as if they had come one at a time" (
  earlier: Steps,
  racing: [Step; 3],
) {
  set_time_limit(2m)
  race(earlier, racing)
}

type Clash = last_opening | lowered_limit | giver_in_two_minds | receiver_in_two_minds

// Generated steps seldom make these.
test "three requests that clash act as if they had come one at a time" (
  clash: Clash,
  _order: sim.Seed,
) {
  set_time_limit(2m)
  withdrawal = Step.withdraw(0, :connector)
  match clash {
    :last_opening =>
      race([:set_limit(2)], [:propose(:rival), :propose(:for_a_connector), withdrawal])
    :lowered_limit => race([], [:propose(:rival), :propose(:rival), :set_limit(1)])
    :giver_in_two_minds => race([], [:agree(0), :answer(0, :giver, false), withdrawal])
    :receiver_in_two_minds =>
      race([:agree(0)], [:agree(0), :answer(0, :receiver, false), withdrawal])
  }
}
