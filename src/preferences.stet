// A member's own name, topics and limit.
import calls { Edit }
import server/backend { Now, User }
import ./line
import ./profile { Business, Limit, Profile, Topics }
import ./state { State, UserName }

pub data Preferences { name: UserName, business: Business, topics: Topics, limit: Limit }

export query mine(user: User, db: State) -> Preferences { preferences_of(db, user) }

// An Edit can't overwrite a change that was made on another device.
export mutation save(
  user: User,
  edit db: State,
  now: Now,
  change: Edit<Preferences>,
) -> Preferences {
  // The store's rules keep to whatever limit is saved, even if it isn't the one that was chosen.
  claim if succeeds {
    db.profiles.row(user.id)?.limit == change.over(preferences_of(old db, user)).limit
  }

  Preferences { name, business, topics, limit } = change.over(preferences_of(db, user))
  db.names.put(user.id, name)
  db.profiles.put(user.id, Profile { business, topics: profile.tidy(topics), limit })
  line.book_next_turn(edit db, user.id, now)
  preferences_of(db, user)
}

fn preferences_of(db: State, user: User) -> Preferences {
  name = db.names.get(user.id) else panic("every account is given a name")
  Profile { business, topics, limit } = db.profile_of(user.id)
  Preferences { name, business, topics, limit }
}
