// Proves that the visitor's screen gives away nothing that isn't meant for whoever asks. Nothing
// calls this code. Each function changes a secret, and compares the replies before and after.
import server/backend { User }
import ./access
import ./kitchen { Kitchen, Visit }
import ./state { State }
import ./visits

type Outcome<T, E> = replied(T) | refused(E)

// A refusal can give a secret away too.
fn outcome<T, E>(reply: fn() -> T fails E) -> Outcome<T, E> {
  :replied(reply() catch refusal { return :refused(refusal) })
}

// A helper can't tell who else has come, or what's in their visits.
pub fn others_visits_are_hidden(
  edit db: State,
  user: User,
  cook_id: Text,
  other_visits: Map<Text, Visit>,
) -> ProofOnly<Bool> fails nothing {
  claim result

  kitchen = access.kitchen(db, user, cook_id) catch _ { return proof_only(true) }
  if other_visits.get(user.id) != kitchen.visits.get(user.id) { return proof_only(true) }
  before = outcome(() => visits.mine(user, db, cook_id))
  db.save_kitchen(cook_id, Kitchen { ..kitchen, visits: other_visits })
  after = outcome(() => visits.mine(user, db, cook_id))
  proof_only(identical(before, after))
}

// Someone who hasn't been let in can't tell what's in a kitchen, or that there is one.
pub fn a_kitchen_is_hidden(
  edit db: State,
  user: User,
  asked_id: Text,
  cook_id: Text,
  other: Kitchen,
) -> ProofOnly<Bool> fails nothing {
  claim result

  if user.id == cook_id or db.memberships.has((cook_id, user.id)) { return proof_only(true) }
  before = outcome(() => visits.mine(user, db, asked_id))
  db.save_kitchen(cook_id, other)
  after = outcome(() => visits.mine(user, db, asked_id))
  proof_only(identical(before, after))
}
