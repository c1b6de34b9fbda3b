// Who can be asked, about what, and when. Nothing here reads a proposal.
import server/backend { Now, User }
import ./access
import ./account
import ./allowance
import ./state { database, State }

// Whether a member can be asked. One who is `busy` can be asked again from that moment.
pub type Opening = available | busy(Moment) | paused | no_topics

// `used` is how many requests they've had in the last thirty days.
pub data Availability { topics: List<Text>, limit: Int, used: Int, opening: Opening }

pub data Listing {
  key id: Text,
  name: Text,
  business: Text,
  email: Text,
  availability: Availability,
}

export query my_availability(user: User, db: State, now: Now) -> Availability {
  availability_of(db, user.id, now)
}

// Everyone whom this connector could put in a proposal.
export query members(user: User, now: Now) -> List<Listing> {
  access.check_is_connector(user.role)
  others = database.members().list().items.filter(it => it.id != user.id and account.is_active(it))
  db = database.state()
  others.map(member => Listing {
    id: member.id,
    name: account.name_of(db, member.id),
    business: db.profile_of(member.id).business,
    email: member.name,
    availability: availability_of(db, member.id, now),
  })
}

fn availability_of(db: State, member_id: Str, now: Moment) -> Availability {
  (wishes, asked) = (db.profile_of(member_id), db.times_asked(member_id))
  opening: Opening = match allowance.next_opening(asked, wishes.limit, now) {
    none => :paused
    some(_) if wishes.topics.is_empty() => :no_topics
    some(moment) if moment > now => :busy(moment)
    some(_) => :available
  }

  Availability {
    topics: wishes.topics.map(topic => Text(topic)),
    limit: wishes.limit,
    used: allowance.used(asked, now),
    opening,
  }
}
