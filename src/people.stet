// Other people's accounts. Connectors invite members. Admins also give roles and disable accounts,
// including each other's. Nobody can change their own, so an admin is always left.
//
// Nothing here sets a password or an address, since whoever can do that can sign in as anyone, and
// read what's private to them. People choose their own passwords, by a link that's mailed to them.
import server/backend { After, Staff, Tx }
import server/members
import server/password_reset
import ./account
import ./account_mail
import ./roles { Role }
import ./state { database, State, UserName }

// If the role went to whoever joined first, a stranger could take over a new server. If no admin
// can sign in, a new ADMIN_EMAIL adds another, who can then disable the old ones.
pub fn add_first_admin() {
  members.add_admin_from_env_with(
    "ADMIN_EMAIL",
    "ADMIN_PASSWORD",
    database,
    Role.admin.rank(),
    (draft, admin) => { draft.state.names.insert(admin.id, "Admin") },
  )
}

pub data Person {
  key id: Text,
  name: Text,
  email: Text,
  role: Role,
  is_invited: Bool,
  is_disabled: Bool,
  may_change: Bool,
}

export query list(staff: Staff) -> List<Person> {
  database.members().list().items.map(member => Person {
    id: member.id,
    name: account.name_of(database.state(), member.id),
    email: member.name,
    role: roles.with_rank(member.role),
    is_invited: member.invited,
    is_disabled: member.disabled,
    may_change: if roles.is_admin(staff.role) {
      member.id != staff.id
    } else {
      not roles.is_connector(member.role) and not member.disabled
    },
  })
}

// Adds a member, and mails them a link. Until they've used it, inviting them again sends a new one.
// Checking the mail settings needs a port, which a transaction can't use. So this returns `After`,
// and Invitation's `save` is the transaction.
export mutation invite(_: Staff, name: UserName, email: Text, role: Role) -> After<Invitation, ()> {
  account_mail.check_can_send()
  After(Invitation { name, email, role })
}

data Invitation { name: UserName, email: Text, role: Role }

Invitation is backend.Change {
  fn save(self, staff: Staff, edit db: State, edit tx: Tx) {
    if @role is not :member { roles.check_is_admin(staff.role) }
    member = password_reset.invite(edit tx, @email, members.as_staff(staff), database)
    members.set_role(edit tx, member.id, @role.rank(), members.as_staff(staff), database)
    db.names.put(member.id, @name)
    db.inviters.put(member.id, :sender(tx.user_id))
  }
}

// If they've been disabled, removing them undoes that, so it takes an admin.
export mutation withdraw(staff: Staff, edit db: State, edit tx: Tx, id: Text) {
  if tx.members.get(id)?.disabled == true { roles.check_is_admin(staff.role) }
  remove_invitee(staff, edit db, edit tx, id)
}

export mutation set_role(staff: Staff, edit db: State, edit tx: Tx, id: Text, role: Role) {
  roles.check_is_admin(staff.role)
  is_lowered = tx.members.get(id) is some(member) and role.rank() < member.role
  members.set_role(edit tx, id, role.rank(), members.as_staff(staff), database)
  if is_lowered { cancel_invitations(staff, edit db, edit tx, id) }
}

// For someone who has left. They're signed out and can't sign in, and their rows stay.
export mutation set_disabled(
  staff: Staff,
  edit db: State,
  edit tx: Tx,
  id: Text,
  is_disabled: Bool,
) {
  roles.check_is_admin(staff.role)
  if is_disabled {
    members.disable(edit tx, id, members.as_staff(staff), database)
    cancel_invitations(staff, edit db, edit tx, id)
  } else if db.inviters.get(id) is some(:canceled) {
    remove_invitee(staff, edit db, edit tx, id)  // If it stayed, a held-up mail could let them in.
  } else {
    members.enable(edit tx, id, members.as_staff(staff), database)
  }
}

fn cancel_invitations(staff: Staff, edit db: State, edit tx: Tx, sender_id: Str) {
  for id in db.inviters.all_with_key(it => it.sender, sender_id).keys() {
    if tx.members.get(id) is some(invitee) and invitee.invited {
      if invitee.disabled {
        db.inviters.put(id, :canceled)
      } else {
        remove_invitee(staff, edit db, edit tx, id)
      }
    }
  }
}

// Removes someone who hasn't accepted, which ends their link and frees their address.
fn remove_invitee(staff: Staff, edit db: State, edit tx: Tx, id: Str) {
  members.withdraw_invitation(edit tx, id, members.as_staff(staff), database)
  db.names.remove(id)
  db.inviters.remove(id)
}
