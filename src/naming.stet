// What a proposal calls its people. A giver decides by this, so a later renaming mustn't change it.
import ./account
import ./proposal { Names, Pitch }
import ./state { State }

// The names for any screen, refusal or email about a proposal.
pub fn names_in(db: State, pitch: Pitch) -> Names {
  pitch.names else present_names(db, pitch.connector_id, pitch.giver_id, pitch.receiver_id)
}

pub fn present_names(db: State, connector_id: Str, giver_id: Str, receiver_id: Str) -> Names {
  Names {
    connector: account.name_of(db, connector_id),
    giver: account.name_of(db, giver_id),
    giver_business: db.profile_of(giver_id).business,
    receiver: account.name_of(db, receiver_id),
    receiver_business: db.profile_of(receiver_id).business,
  }
}
