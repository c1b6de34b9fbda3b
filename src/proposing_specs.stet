// What the claims in proposing.stet ask of a new proposal. Only claims use this.
part of proposing

// The store's rules can't see a request, so they wouldn't notice if its two people were swapped.
// It has the giver's spelling of its topic, and the names that its people have now. The rules never
// let those change.
spec fn is_saved_as_sent(
  before: State,
  after: State,
  id: Str,
  giver_id: Str,
  receiver_id: Str,
  topic: Str,
  reason: Str,
) -> Bool {
  secrecy.saved_under(after, id)?.pitch is some(kept)
    and kept.giver_id == giver_id
    and kept.receiver_id == receiver_id
    and before.profile_of(giver_id).topics.has(kept.topic)
    and profile.key_of(kept.topic) == profile.key_of(topic)
    and kept.reason == reason
    and kept.names is some(names)
    and secrecy.are_present(names, before, kept)
    and secrecy.others_are_unchanged(before, after, id)
}

spec fn is_among(topics: [Text], topic: Str) -> Bool {
  topics.any(it => profile.key_of(it) == profile.key_of(topic))
}

// It's from a connector, between two other people who are here, and doesn't repeat an open one.
spec fn may_propose(db: State, tx: Tx, user_id: Str, giver_id: Str, receiver_id: Str) -> Bool {
  tx.role >= Role.connector.rank()
    and is_another_member(tx, giver_id)
    and is_another_member(tx, receiver_id)
    and giver_id != receiver_id
    and not is_repeat(db, user_id, giver_id, receiver_id)
}

spec fn is_repeat(db: State, connector_id: Str, giver_id: Str, receiver_id: Str) -> Bool {
  any id: Text {
    secrecy.saved_under(db, id) is some(earlier)
      and earlier.pitch.connector_id == connector_id
      and earlier.pitch.giver_id == giver_id
      and earlier.pitch.receiver_id == receiver_id
      and earlier.is_open()
  }
}

spec fn places_held(db: State, connector_id: Str, giver_id: Str) -> Int {
  db.line_for(giver_id).count(id => secrecy.was_sent_by(db, id, connector_id))
}

spec fn is_another_member(tx: Tx, id: Str) -> Bool {
  id != tx.user_id
    and tx.members.get(id) is some(member)
    and not member.invited
    and not member.disabled
}
