// Saying yes or no, first as the giver and then as the receiver.
import calls
import server/backend { Tx, User }
import ./access { Opened }
import ./account
import ./naming
import ./news
import ./proposal { Answer, Note, Party, Proposal }
import ./secrecy
import ./state { State }

// A proposal is never reworded, so its id is enough to say what the person was looking at.
export mutation answer(
  user: User,
  edit db: State,
  edit tx: Tx,
  id: Text,
  is_yes: Bool,
  note: Note,
) {
  // The store's rules can't see a request, so they'd let a no be saved as a yes.
  claim if succeeds {
    secrecy.saved_under(db, id) is some(after)
      and answer_by(after, user.id) is some(kept)
      and kept.is_yes == is_yes
      and kept.note == note
      and kept.email == (old tx).members.get(user.id)?.name
  }

  // Nor would they stop one yes from being saved on the user's other proposals too.
  claim secrecy.others_are_unchanged(old db, db, id)

  // Whoever's turn it is can always say no, and can say yes unless the other person has left.
  claim succeeds
    == (secrecy.saved_under(old db, id) is some(before)
      and before.waiting_for() is some(turn)
      and before.pitch.id_of(turn) == user.id
      and (not is_yes or every other in [before.pitch.giver_id, before.pitch.receiver_id] {
        other == user.id or account.is_active((old tx).members.get(other))
      }))

  Opened { party, proposal: saved } = access.find(db, user, id)
  access.check_may_answer(saved, party)
  if is_yes { check_other_is_still_here(db, tx, saved, party) }

  email = tx.members.get(user.id)?.name else panic("whoever is signed in has an account")
  given = Answer { is_yes, note, email, at: tx.now }
  answered = if party is :giver {
    Proposal { ..saved, giver_answer: given }
  } else {
    Proposal { ..saved, receiver_answer: given }
  }

  db.replace_proposal(id, answered)
  news.announce(db, edit tx, id, answered)
}

spec fn answer_by(saved: Proposal, user_id: Str) -> Answer? {
  if user_id == saved.pitch.giver_id { saved.giver_answer } else { saved.receiver_answer }
}

fn check_other_is_still_here(db: State, tx: Tx, saved: Proposal, party: Party) {
  other_id = saved.pitch.id_of(if party is :giver { :receiver } else { :giver })
  if not account.is_active(tx.members.get(other_id)) {
    names = naming.names_in(db, saved.pitch)
    name = if party is :giver { names.receiver } else { names.giver }
    fail calls.invalid("{name} has left the network, so this introduction can't go ahead.")
  }
}
