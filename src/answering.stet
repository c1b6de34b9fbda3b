// Saying yes or no, first as the giver and then as the receiver.
import calls
import server/backend { Tx, User }
import ./access { Opened }
import ./account
import ./news
import ./proposal { Answer, Note, Party, Proposal }
import ./state { State }

// A proposal is never reworded, so its id is enough to say what the person was looking at.
export mutation answer(
  user: User,
  edit db: State,
  edit tx: Tx,
  id: Text,
  is_yes: Bool,
  note: Note,
) {
  Opened { party, proposal: saved } = access.find(db, user, id)
  access.check_may_answer(saved, party)
  if is_yes { check_other_is_still_here(db, tx, saved, party) }

  email = tx.members.get(user.id)?.name else panic("whoever is signed in has an account")
  given = Answer { is_yes, note, email, at: tx.now }
  answered = if party is :giver {
    Proposal { ..saved, giver_answer: given }
  } else {
    Proposal { ..saved, receiver_answer: given }
  }

  db.replace_proposal(id, answered)
  news.announce(db, edit tx, id, answered)
}

fn check_other_is_still_here(db: State, tx: Tx, saved: Proposal, party: Party) {
  other_id = saved.pitch.id_of(if party is :giver { :receiver } else { :giver })
  if not account.is_active(tx.members.get(other_id)) {
    name = account.name_of(db, other_id)
    fail calls.invalid("{name} has left the network, so this introduction can't go ahead.")
  }
}
