// Proves that a refusal gives nothing away. Nothing calls this code.
import calls { CallError, Seen }
import error
import server/backend { Tx, User }
import ./answering
import ./proposal { Note, Proposal, Stage }
import ./proposing
import ./secrecy
import ./showing
import ./state { State }
import ./viewer { Viewer }

// Each export that takes a proposal's id, with its other arguments. Add a case for a new one.
pub type Call = look | look_around | answer(is_yes: Bool, note: Note) | withdraw(Seen<Stage>)

// This makes one call in two worlds, whose proposals look the same to the user. If it's refused in
// one, it's refused in the other, and in the same words.
pub fn is_refused_alike(
  user: User,
  id: Text,
  call: Call,
  db: State,
  other_db: State,
  tx: Tx,
) -> ProofOnly<Bool> fails nothing {
  // People's present names may differ too, unless the proposal is too old to have kept its own.
  proved require if known_of(db, id, user.id) is some(known) and known.pitch.names is none {
    identical(other_db.names, db.names)
  }

  proved require known_of(other_db, id, user.id) == known_of(db, id, user.id)
  claim result

  prove secrecy.is_known_to(other_db, id, user.id) == secrecy.is_known_to(db, id, user.id)
  first = outcome(user, id, call, copy db, copy tx)
  second = outcome(user, id, call, copy other_db, copy tx)
  prove if call is :answer(_, _) { identical(first, second) }
  proof_only(identical(first, second))
}

// It's none for a proposal that's hidden from the user, as it is for one that doesn't exist.
spec fn known_of(db: State, id: Str, user_id: Str) -> Proposal? {
  saved = try secrecy.saved_under(db, id)
  if secrecy.may_know_of(saved, user_id) { secrecy.outline(saved) } else { none }
}

type Outcome = accepted | refused(CallError) | failed(error.Error)

fn outcome(user: User, id: Text, call: Call, take db: State, take tx: Tx) -> Outcome {
  {
    match call {
      :look => _ = showing.one(Viewer { user, now: tx.now, db, accounts: tx.members }, id)
      :look_around => _ = showing.around(Viewer { user, now: tx.now, db, accounts: tx.members }, id)
      // allow(lost-edit): it's a dry run, and only how it ends is compared.
      :answer(is_yes, note) => answering.answer(user, edit db, edit tx, id, is_yes, note)
      :withdraw(seen) => proposing.withdraw(user, edit db, edit tx, id, seen)
    }
  } catch failure {
    return match failure {
      CallError(refused) => :refused(refused)
      error.Error(problem) => :failed(problem)
    }
  }

  :accepted
}
