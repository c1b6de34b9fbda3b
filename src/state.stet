// What the server saves, and the rules that it follows. Rows are held in memory, and each change is
// synced to a log on disk before the reply is sent.
part state_rules

import server/members
import server/private_rows { Private }
import server/saved_state
import server/store
import ./allowance
import ./profile { Profile }
import ./proposal { Lapse, Pitch, Proposal }
import ./roles { Role }
import ./secrecy

// A form shows the message that follows each `where`.
pub type UserName = Text
  where not it.is_blank() and it.char_count() <= 100, "Enter a name of up to 100 characters."

// `sent` is by the connector's id, and `inbox` by the id of each person who has been asked. `line`
// has those that are in line, by the giver's id.
pub data ProposalIndexes {
  sent: store.Index<Text>,
  inbox: store.Index<Text>,
  line: store.Index<Text>,
}

pub ProposalIndexes is store.Indexes<Text, Private<Proposal>> {
  fn add_keys(edit self, _id: Text, stored: Private<Proposal>) {
    saved = stored.read_for_index(@inbox)
    @sent.add(saved.pitch.connector_id)
    if saved.is_in_line() { @line.add(saved.pitch.giver_id) }
    if not saved.was_asked() { return }
    @inbox.add(saved.pitch.giver_id)
    if saved.giver_said_yes() { @inbox.add(saved.pitch.receiver_id) }
  }
}

pub data TurnIndexes { due: store.Due }

pub TurnIndexes is store.Indexes<Text, Moment> {
  fn add_keys(edit self, _member_id: Text, at: Moment) { @due.add(at) }
}

// Who last invited someone. It's `canceled` if that sender was disabled or demoted while the
// invitee was disabled, since the invitee's account then stays.
pub type Inviter = sender(id: Text) | canceled

pub data InviterIndexes { sender: store.Index<Text> }

pub InviterIndexes is store.Indexes<Text, Inviter> {
  fn add_keys(edit self, _invitee_id: Text, inviter: Inviter) {
    if inviter is :sender(id) { @sender.add(id) }
  }
}

pub type State {
  // By user id. Others are shown these by way of `account.name_of`.
  pub names: store.Table<Text, UserName> = store.Table(),
  pub profiles: store.Table<Text, Profile> = store.Table(),  // by user id

  // By id. Each row's owner is its giver, and access.stet says who may look inside.
  pub proposals: store.Table<Text, Private<Proposal>, store.InMemory, ProposalIndexes> =
    store.Table(),

  // When each member has been asked, by their id. Limits are worked out from this alone, so they
  // can't give away whom a request was for, or how it was answered.
  pub requests: store.Table<Text, List<Moment>> = store.Table(),

  // When the front of each member's line is next looked at, by their id. line.stet keeps this.
  pub turns: store.Table<Text, Moment, store.InMemory, TurnIndexes> = store.Table(),

  // By the invitee's id. An invitation from before senders were saved has no row.
  pub inviters: store.Table<Text, Inviter, store.InMemory, InviterIndexes> = store.Table(),
}

pub State is store.Tables

pub const database = saved_state.Database<State>.new()

// Users sign in with an email address that they've shown is theirs. Their session is in a cookie.
pub const store_options: saved_state.Options = saved_state.Options {
  members: members.Options {
    token_transport: :cookie,
    names: :confirmed_emails,
    // So that an admin who leaves can be removed by another. Any admin can then demote or disable
    // the rest.
    top_role: Role.admin.rank(),
  },
}

pub State is saved_state.Stored {
  keeps_members = true
  keeps_jobs = true
  staff_role = Role.connector.rank()  // The lowest rank for an export that takes `Staff`.

  // This runs after every change, whichever mutation, job or sign-up made it. If a rule is broken,
  // nothing is saved. Each `proved require` has `stet prove` show that no change can break it.
  fn rules(before: State, after: State, edit tx: saved_state.Tx) {
    State { names, profiles, proposals: _, requests: _, turns: _, inviters: _ } = after

    only_own_name = names.all_changes(before.names, (id, _, _) => id == tx.user_id)
    kept_names = tx.keeps_rule(
      "only a connector can set someone else's name",
      only_own_name or tx.role >= Role.connector.rank(),
    )
    proved require kept_names

    // A giver decides by the names, so a connector who could change one could redirect a yes.
    only_invitees = names.all_changes(
      before.names,
      (id, _, _) => id == tx.user_id or tx.members.get(id)?.invited != false,
    )
    tx.guard_rule("once you've joined, only you can set your name", only_invitees)

    only_own_profile = profiles.all_changes(before.profiles, (id, _, _) => id == tx.user_id)
    kept_only_own_profile =
      tx.keeps_rule("only you can set your topics and your limit", only_own_profile)
    proved require kept_only_own_profile

    by_connector = only_connectors_propose(before, after, tx)
    kept_by_connector = tx.keeps_rule("only a connector proposes, in their own name", by_connector)
    proved require kept_by_connector

    welcome = topics_are_welcome(before, after)
    kept_welcome = tx.keeps_rule("nobody is asked about a topic that they don't welcome", welcome)
    proved require kept_welcome

    within_limit = limits_are_kept(before, after, tx.now)
    kept_within_limit = tx.keeps_rule("nobody is asked beyond their limit", within_limit)
    proved require kept_within_limit

    giver_first = proposals_begin_with_the_giver(before, after, tx.now)
    kept_giver_first =
      tx.keeps_rule("a proposal begins with its giver, or in their line", giver_first)
    proved require kept_giver_first

    in_order = nobody_jumps_the_line(before, after)
    kept_in_order = tx.keeps_rule("nobody jumps the line", in_order)
    proved require kept_in_order

    on_time = turns_are_booked(before, after, tx.now)
    kept_on_time = tx.keeps_rule("a line is looked at as soon as its member has room", on_time)
    proved require kept_on_time

    in_turn = proposals_move_in_turn(before, after, tx)
    kept_in_turn = tx.keeps_rule("a proposal only ever moves on in turn, or is withdrawn", in_turn)
    proved require kept_in_turn
  }

  fn invariants(before: State, after: State, edit checks: saved_state.Checks) {
    all_counted = after.proposals.totals_match(
      before.proposals,
      key: stored => stored.owner,
      amount: stored => if was_asked(stored) { 1 } else { 0 },
      totals: after.requests,
      totals_before: before.requests,
      total: times => times.size,
    )
    kept_all_counted =
      checks.keeps_rule("just the proposals that were asked count as requests", all_counted)
    proved require kept_all_counted
  }
}

// Someone who has never saved a profile has the default one.
pub fn State.profile_of(self, member_id: Str) -> Profile {
  claim if @profiles.get(member_id) is some(saved) { result == saved }

  @profiles.get(member_id) else Profile {}
}

pub fn State.times_asked(self, member_id: Str) -> List<Moment> { @requests.get(member_id) else [] }

// Whether the member is under their limit. Their line may still have first call on the room.
pub fn State.has_room(self, member_id: Str, now: Moment) -> Bool {
  allowance.has_room(@times_asked(member_id), @profile_of(member_id).limit, now)
}

pub fn State.count_request(edit self, member_id: Str, now: Moment) {
  @requests.put(member_id, @times_asked(member_id) + [now])
}

// The ids of the proposals that are in a member's line, from its front. Ids sort in the order
// saved.
pub fn State.line_for(self, member_id: Str) -> List<Text> {
  claim every id: Text {
    result.has(id) == secrecy.is_in_line_for(self, id, member_id)
  }

  claim every id in result { result[0] <= id }

  @proposals.all_with_key(it => it.line, member_id).keys()
}

// The row keeps its owner.
pub fn State.replace_proposal(edit self, id: Str, changed: Proposal) {
  claim identical(self, State { ..old self, proposals: @proposals })
  claim @proposals.differs_only_at(old @proposals, id)
  claim (old @proposals).row(id) is some(was)
    and @proposals.row(id) is some(now)
    and now.owner == was.owner
  claim secrecy.saved_under(self, id) is some(saved) and identical(saved, changed)

  stored = @proposals.get(id) else panic("a proposal is never removed")
  @proposals.put(id, Private(stored.owner, changed))
}
