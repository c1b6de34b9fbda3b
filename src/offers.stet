// Proves that no screen offers a yes that would be refused. Nothing calls this code.
import server/backend { Tx, User }
import ./account
import ./answering
import ./description { Introduction }
import ./proposal { Note }
import ./showing
import ./state { State }
import ./viewer { Viewer }

// However a user has been shown a proposal, they're asked for an answer exactly when their yes
// would be accepted. So nobody is left with only a no, and nobody misses their turn.
pub fn is_offered_just_if_accepted(
  user: User,
  shown: Introduction,
  note: Note,
  db: State,
  tx: Tx,
) -> ProofOnly<Bool> fails nothing {
  proved require account.is_active(tx.members.get(user.id))
  proved require showing.is_fit_to_show(
    Viewer { user, now: tx.now, db, accounts: tx.members },
    shown,
  )
  claim result

  is_accepted = accepts_a_yes(user, shown.id, note, copy db, copy tx)
  proof_only(shown.may_answer == is_accepted)
}

fn accepts_a_yes(user: User, id: Text, note: Note, take db: State, take tx: Tx) -> Bool {
  // allow(lost-edit): it's a dry run, and only how it ends matters.
  answering.answer(user, edit db, edit tx, id, true, note) catch _ { return false }
  true
}
