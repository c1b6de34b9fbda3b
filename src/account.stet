// Signing in, and a user's own account.
import calls
import server/backend { Password, Session, User }
import server/members { Member }
import ./roles
import ./state { database, State }

// A name goes inside the app's own sentences, so it mustn't break their line or turn them around.
pub fn name_of(db: State, user_id: Str) -> Text {
  // Other claims call this, and take it that it returns.
  claim never panics
  claim terminates

  typed = db.names.get(user_id) else return ""
  var shown = ""
  for char in typed.chars {
    shown.push_char(if char.is_unsafe_to_print() { ' ' } else { char })
  }

  shown
}

// Whether this is someone who has joined, and hasn't been disabled.
pub fn is_active(member: Member?) -> Bool {
  member is some(it) and not it.invited and not it.disabled
}

export query my_name(user: User, db: State) -> Text { name_of(db, user.id) }

export query is_connector(user: User) -> Bool { roles.is_connector(user.role) }
export query is_admin(user: User) -> Bool { roles.is_admin(user.role) }

// Only a page that was loaded when anyone could join still calls this, and it shows the refusal.
export mutation join(name: Text, email: Text, password: Password, code: Text?) by anyone {
  safe to repeat

  _ = (name, email, password, code)  // Its request has these names.
  fail calls.forbidden("You need an invitation to join.")
}

export mutation sign_in(edit session: Session, email: Text, password: Password) by anyone {
  safe to repeat

  backend.sign_in(edit session, email, password, database)
}

export mutation change_password(
  edit session: Session,
  user: User,
  old_password: Password,
  new_password: Password,
) {
  backend.change_password(edit session, user, old_password, new_password, database, (_, _) => {})
}
