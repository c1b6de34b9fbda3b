// What the claims in showing.stet ask of an answer. Only claims use this.
part of showing

spec fn knows_of(viewer: Viewer, id: Str) -> Bool {
  secrecy.is_known_to(viewer.db, id, viewer.user.id)
}

// No field of what's shown depends on a note, an address or a wait that's kept from the viewer, and
// they get all of the others, each beside the right person.
pub spec fn is_fit_to_show(viewer: Viewer, shown: Introduction) -> Bool {
  saved = secrecy.saved_under(viewer.db, shown.id) else return false
  readable = secrecy.censored_for(saved, viewer.user.id)
  opened = Opened { party: shown.my_part, proposal: readable }
  saved.pitch.id_of(shown.my_part) == viewer.user.id
    and shown == describe(viewer, shown.id, opened, shown.wait?.place)
    and shown.stage == saved.stage()
    and shown.who_left == secrecy.who_has_left(saved, viewer.accounts)
    and has_its_names(viewer.db, shown, saved.pitch)
    and shown.reason == saved.pitch.reason
    and shown.giver_reply?.note == readable.giver_answer?.note
    and shown.receiver_reply?.note == readable.receiver_answer?.note
    and (saved.stage() is not :introduced
      or (shown.giver.email == saved.giver_answer?.email
        and shown.receiver.email == saved.receiver_answer?.email))
}

// They're the ones that the proposal has kept, or the present ones if it's too old to have any.
spec fn has_its_names(db: State, shown: Introduction, pitch: Pitch) -> Bool {
  names = Names {
    connector: shown.connector_name,
    giver: shown.giver.name,
    giver_business: shown.giver.business,
    receiver: shown.receiver.name,
    receiver_business: shown.receiver.business,
  }

  if pitch.names is some(kept) { names == kept } else { secrecy.are_present(names, db, pitch) }
}

// It lists three of `ids`, or all if there are fewer, as the viewer may read them. It counts the
// rest.
spec fn sums_up(viewer: Viewer, history: History, ids: [Text]) -> Bool {
  history.newest.size == min(3, ids.size)
    and history.more == ids.size - history.newest.size
    and every shown in history.newest { ids.has(shown.id) and is_fit_to_show(viewer, shown) }
}
