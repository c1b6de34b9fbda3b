// An invitation lasts only as long as its sender keeps their account and their role.
import sim
import tasks
import server/scenarios {
  Checkpoint, anonymous, checkpoint, kill, last_as_reply, set_peer, start, wait,
}
import ./account
import ./cast { actor }
import ./joining { code_in, id_of, invite, joins_by, mailed_code, signed_in }
import ./main { play }
import ./people
import ./reset
import ./roles { Role }

with scenarios

// Asks for a password reset, and returns the code if one is mailed.
fn asks_for_a_link(name: Str) -> Text? {
  wait(11m)  // Nothing is sent within ten minutes of another link.
  since = checkpoint()
  anonymous().send(Server.reset.send_link("{name}@example.com"))
  wait(1m)
  if since.outgoing_calls("MAIL {name}@example.com").is_empty() { return none }
  mailed_code(name, since)
}

// Tries every link that they've been mailed, and then asks for another.
fn joins_by_any_link(name: Str, since: Checkpoint) -> Bool {
  mails = since.outgoing_calls("MAIL {name}@example.com")
  mails.any(mail => joins_by(code_in(last_as_reply([mail]))))
    or (asks_for_a_link(name) is some(code) and joins_by(code))
}

fn accounts() -> List<Text> {
  signed_in("admin").send(Server.people.list()).map(it => it.name)
}

test "an admin who is disabled or demoted can't get back in by an invitation to themselves" {
  (is_demoted, restarts) = (each(false, true), each(false, true))
  play(() => {
    al = actor("al", :admin)
    second = invite(al.client, "al2", :admin)
    expect joins_by(invite(al.client, "flo"))
    if restarts {
      kill()
      start([])
    }

    if is_demoted { al.set_role(:connector) } else { al.set_disabled(true) }
    expect not joins_by(second) and asks_for_a_link("al2") is none
    expect accounts() == ["Admin", "al", "flo"]
    expect signed_in("flo").send(Server.account.my_name()) == "flo"

    al.set_disabled(false)
    al.set_role(:admin)
    expect not joins_by(second) and asks_for_a_link("al2") is none
  })
}

test "an invitation belongs to whoever sent it last, and outlasts their promotion" {
  role = each<Role>(:member, :connector, :admin)
  play(() => {
    (cy, di) = (actor("cy", :connector), actor("di", :connector))
    (eves, _) = (invite(cy.client, "eve"), invite(cy.client, "fay"))
    fays = invite(di.client, "fay")
    cy.set_role(role)
    expect joins_by(eves) == (role is not :member) and joins_by(fays)
    if role is :member { expect joins_by(invite(di.client, "eve")) }
  })
}

test "a disabled invitee stays disabled, and enabling them doesn't bring their invitation back" {
  play(() => {
    (admin, al, cy) = (signed_in("admin"), actor("al", :admin), actor("cy", :connector))
    code = invite(al.client, "al2", :admin)
    id = id_of(admin, "al2")
    for leaver_id in [id, al.id] { admin.send(Server.people.set_disabled(leaver_id, true)) }
    expect admin.send(Server.people.list()).any(it => it.id == id and it.is_disabled)
    expect invite(cy.client, "al2") fails e and e.code == "taken"

    for leaver_id in [al.id, id] { admin.send(Server.people.set_disabled(leaver_id, false)) }
    expect not joins_by(code) and asks_for_a_link("al2") is none
    expect joins_by(invite(cy.client, "al2"))
  })
}

test "nor does an invitation come back if its mail was held up" {
  is_guest_disabled = each(false, true)
  play(() => {
    (admin, al, since) = (signed_in("admin"), actor("al", :admin), checkpoint())
    set_peer("smtp", :down)
    al.client.send(Server.people.invite("al2", "al2@example.com", :admin))
    ids: List<Text> = if is_guest_disabled { [id_of(admin, "al2"), al.id] } else { [al.id] }
    for is_disabled in [true, false] {
      for id in ids { admin.send(Server.people.set_disabled(id, is_disabled)) }
    }

    wait(1m)
    set_peer("smtp", :ok)
    wait(2h)
    expect not joins_by_any_link("al2", since)
  })
}

type Sender = al | cy
type Guest = eve | fay

type Step =
  | invite(Sender, Guest, as_admin: Bool)
  | set_role(Sender, Role)
  | set_disabled(Sender, Bool)
  | set_guest_disabled(Guest, Bool)
  | withdraw(Guest)
  | join(Guest)
  | restart

// A guest's account. `sender` is none once their invitation has been canceled.
data Place {
  sender: Sender?,
  role: Role,
  has_joined: Bool = false,
  is_disabled: Bool = false,
  was_ever_disabled: Bool = false,  // That ends their link too.
}

// A plain model of NOTES.md, which calls none of the server's code.
data Model {
  roles: [Role; 2] = [:admin, :connector],
  is_disabled: [Bool; 2] = [false, false],
  places: [Place?; 2] = [none, none],
}

// Returns whether the step is accepted.
fn Model.apply(edit self, step: Step) -> Bool {
  match step {
    :invite(sender, guest, as_admin) => {
      (own, role) = (@roles[Int(sender)], if as_admin { Role.admin } else { Role.member })
      if own is :member or @is_disabled[Int(sender)] { return false }
      if as_admin and own is not :admin { return false }
      if @places[Int(guest)] is some(place) {
        if place.has_joined or place.is_disabled { return false }
        if place.role is :admin and own is not :admin { return false }
      }

      @places[Int(guest)] = Place { sender, role }
    }
    :set_role(sender, role) => {
      if Int(role) < Int(@roles[Int(sender)]) { @cancel_those_of(sender) }
      @roles[Int(sender)] = role
    }
    :set_disabled(sender, is_disabled) => {
      if is_disabled { @cancel_those_of(sender) }
      @is_disabled[Int(sender)] = is_disabled
    }
    :set_guest_disabled(guest, is_disabled) => {
      place = copy @places[Int(guest)] else return false
      was_ever_disabled = place.was_ever_disabled or is_disabled
      @save(guest, Place { ..place, is_disabled, was_ever_disabled })
    }
    :withdraw(guest) => {
      if @places[Int(guest)]?.has_joined != false { return false }
      @places[Int(guest)] = none
    }
    :join(guest) => {
      place = copy @places[Int(guest)] else return false
      if place.is_disabled or (place.was_ever_disabled and not place.has_joined) { return false }
      @save(guest, Place { ..place, has_joined: true })
    }
    :restart => {}
  }

  true
}

fn Model.cancel_those_of(edit self, sender: Sender) {
  for guest in Guest.all {
    place = copy @places[Int(guest)] else continue
    if place.sender == sender { @save(guest, Place { ..place, sender: none }) }
  }
}

fn Model.save(edit self, guest: Guest, place: Place) {
  is_kept = place.has_joined or place.is_disabled or place.sender is not none
  @places[Int(guest)] = if is_kept { place } else { none }
}

// Takes the step on the server, and returns whether it's accepted.
fn is_accepted(step: Step, since: Checkpoint) -> Bool {
  admin = signed_in("admin")
  everyone = admin.send(Server.people.list())
  ids = Map.of(everyone, it => (it.name, it.id))
  {
    match step {
      :invite(sender, guest, as_admin) => {
        if everyone.any(it => it.name == sender.name and it.is_disabled) { return false }
        _ = invite(signed_in(sender.name), guest.name, if as_admin { :admin } else { :member })
      }
      :set_role(sender, role) => admin.send(Server.people.set_role(ids[sender.name], role))
      :set_disabled(sender, is_disabled) =>
        admin.send(Server.people.set_disabled(ids[sender.name], is_disabled))
      :set_guest_disabled(guest, is_disabled) =>
        admin.send(Server.people.set_disabled(ids.get(guest.name) else return false, is_disabled))
      :withdraw(guest) => admin.send(Server.people.withdraw(ids.get(guest.name) else return false))
      :join(guest) => return joins_by_any_link(guest.name, since)
      :restart => {
        kill()
        start([])
      }
    }
  } catch refusal {
    expect refusal.kind is :forbidden or refusal.code is "taken" | "in_use"
    return false
  }

  true
}

type Steps = List<Step> where it.size <= 4

// A quick run draws few steps, so each has one in the middle that disables or demotes a sender.
test "a guest can join exactly while whoever last invited them has stayed, in no lower a role" (
  earlier: Steps,
  sender: Sender,
  is_demoted: Bool,
  later: Steps,
) {
  set_time_limit(2m)
  play(() => {
    (_, _, since) = (actor("al", :admin), actor("cy", :connector), checkpoint())
    opening: List<Step> = [:invite(:al, :eve, true), :invite(:cy, :fay, false)]
    fall: Step = if is_demoted { :set_role(sender, :member) } else { :set_disabled(sender, true) }
    ending = Guest.all.flat_map(it => [Step.set_guest_disabled(it, false), Step.join(it)])
    var model = Model {}
    for step in opening + earlier + [fall] + later + ending {
      expect is_accepted(step, since) == model.apply(step)
      listed = signed_in("admin").send(Server.people.list())
      for guest in Guest.all {
        shown = listed.first_where(it => it.email == "{guest.name}@example.com")
        expect shown.map(it => (it.role, not it.is_invited, it.is_disabled))
          == model.places[Int(guest)].map(it => (it.role, it.has_joined, it.is_disabled))
      }
    }
  })
}

test "once a sender has been disabled or demoted, nobody joins by what they sent in a race with it" (
  is_demoted: Bool,
  _order: sim.Seed,
) {
  set_time_limit(2m)
  play(() => {
    (admin, al) = (signed_in("admin"), actor("al", :admin))
    code = invite(al.client, "eve", :admin)
    removing = if is_demoted {
      Server.people.set_role(al.id, :member)
    } else {
      Server.people.set_disabled(al.id, true)
    }

    racers = [
      (admin, removing),
      (anonymous(), Server.reset.set_password(code, "a-password")),
      (al.client, Server.people.invite("fay", "fay@example.com", :admin)),
    ]
    worked = simulate(
      only: [],
      () => tasks.map(racers, ((client, call)) => client.post_call(call).status() == 200),
    )

    expect worked[0] and not joins_by(code) and asks_for_a_link("fay") is none
    expect accounts() == if worked[1] { ["Admin", "al", "eve"] } else { ["Admin", "al"] }
  })
}
