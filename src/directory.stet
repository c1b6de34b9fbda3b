// Who can be asked, about what, and when. Nothing here reads a proposal.
import server/backend { Now, User }
import server/saved_state
import ./account
import ./allowance
import ./line
import ./roles { Role }
import ./state { database, State }

// Whether a member can be asked. One who is `busy` can be asked again from that moment.
pub type Opening = available | busy(Moment) | paused | no_topics

// `used` is how many requests they've had in the last thirty days.
pub data Availability { topics: List<Text>, limit: Int, used: Int, opening: Opening }

pub data Listing {
  key id: Text,
  name: Text,
  business: Text,
  email: Text,
  availability: Availability,
  in_line: Int,
}

// This leaves out the user's line, of which they see no sign.
export query my_availability(user: User, db: State, now: Now) -> Availability {
  availability_of(db, user.id, now)
}

// Everyone whom this connector could put in a proposal.
export query members(user: User, now: Now) -> List<Listing> {
  claim succeeds == (user.role >= Role.connector.rank())
  claim if succeeds {
    every listed in result { listed.id != user.id }
  }

  claim if succeeds {
    any saved_state.Database<State>.state(_) returned db {
      every listed in result {
        listed.availability == behind_the_line(db, listed.id, now)
          and listed.in_line == db.line_for(listed.id).size
      }
    }
  }

  roles.check_is_connector(user.role)
  others = database.members().list().items.filter(it => it.id != user.id and account.is_active(it))
  db = database.state()
  others.map(member => Listing {
    id: member.id,
    name: account.name_of(db, member.id),
    business: db.profile_of(member.id).business,
    email: member.name,
    availability: behind_the_line(db, member.id, now),
    in_line: db.line_for(member.id).size,
  })
}

// What connectors are shown, whose date is the one that a new proposal would get at the back of the
// line. `proposing.propose` claims to accept a request for just the members and topics that it
// offers.
pub fn behind_the_line(db: State, member_id: Str, now: Moment) -> Availability {
  spec own = availability_of(db, member_id, now)
  claim result == Availability { ..own, opening: result.opening }
  claim if db.line_for(member_id).is_empty() or own.opening is :paused | :no_topics {
    result.opening == own.opening
  } else {
    result.opening is :busy(turn) and turn == line.expected_at_back(db, member_id, now)
  }

  var shown = availability_of(db, member_id, now)
  if shown.opening is :available | :busy(_) and not db.line_for(member_id).is_empty() {
    shown.opening =
      :busy(line.expected_at_back(db, member_id, now) else panic("they haven't paused"))
  }

  shown
}

// As it would be with nobody in line.
pub fn availability_of(db: State, member_id: Str, now: Moment) -> Availability {
  claim result.used == (db.requests.row(member_id) else []).count(at => now < at + 24h * 30)
  claim result.topics == (db.profiles.row(member_id)?.topics else []).map(topic => Text(topic))
  claim result.limit == (db.profiles.row(member_id)?.limit else 3)
  claim (result.opening is :available)
    == (result.used < result.limit and not result.topics.is_empty())
  claim (result.opening is :busy(_))
    == (result.used >= result.limit > 0 and not result.topics.is_empty())
  claim (result.opening is :paused) == (result.limit == 0)

  (wishes, asked) = (db.profile_of(member_id), db.times_asked(member_id))
  opening: Opening = match allowance.next_opening(asked, wishes.limit, now) {
    none => :paused
    some(_) if wishes.topics.is_empty() => :no_topics
    some(moment) if moment > now => :busy(moment)
    some(_) => :available
  }

  Availability {
    topics: wishes.topics.map(topic => Text(topic)),
    limit: wishes.limit,
    used: allowance.used(asked, now),
    opening,
  }
}

// If nothing else changes, a busy member is available from exactly the moment that's shown.
pub proof fn is_busy_until_the_moment_shown(db: State, member_id: Str, now: Moment, later: Moment) {
  require now <= later
  claim if availability_of(db, member_id, now).opening is :busy(shown) {
    now < shown
      and (availability_of(db, member_id, later).opening is :available) == (later >= shown)
  }
}
