// The kitchens that a user visits, as a helper or a housemate.
import calls
import server/backend { Now, Tx, User }
import ./access
import ./state { Member, State }

pub data Host { key cook_id: Text, name: Text }

// An invitation shows the cook's address, since anyone can choose any name.
pub data Inviter { key cook_id: Text, name: Text, email: Text }

pub data Hosts { joined: List<Host>, inviting: List<Inviter> }

export query hosts(user: User, db: State, now: Now) -> Hosts {
  Hosts {
    joined: access.visited_kitchens(db, user).map(id => Host { cook_id: id, name: db.name_of(id) }),
    inviting: access.inviting_kitchens(db, user, now)
      .map(id => Inviter { cook_id: id, name: db.name_of(id), email: db.email_of(id) }),
  }
}

export mutation join(user: User, edit db: State, edit tx: Tx, cook_id: Text) {
  use_invitation(edit db, user, cook_id, tx.now)
  db.memberships.put((cook_id, user.id), Member { since: tx.now })
  db.tell_cook(edit tx, cook_id, "{db.name_of(user.id)} joined your kitchen.")
}

export mutation decline(user: User, edit db: State, edit tx: Tx, cook_id: Text) {
  use_invitation(edit db, user, cook_id, tx.now)
}

fn use_invitation(edit db: State, user: User, cook_id: Str, now: Moment) {
  if not access.is_invited(db, user, cook_id, now) {
    fail calls.not_found("That invitation is no longer open. Ask the cook for a new one.")
  }

  db.invitations.remove((cook_id, db.email_of(user.id)))
}

export mutation leave(user: User, edit db: State, edit tx: Tx, cook_id: Text) {
  if not db.memberships.has((cook_id, user.id)) { fail calls.not_found("You have already left.") }
  db.memberships.remove((cook_id, user.id))
  db.tell_cook(
    edit tx,
    cook_id,
    "{db.name_of(user.id)} stopped visiting your kitchen.",
    is_ending: true,
  )
}
