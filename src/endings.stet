// Proves that no limit keeps a visit open, or keeps someone in a kitchen. Nothing calls this code.
// Each function starts from any rows at all, including any count of the day's entries.
import calls { Seen }
import server/backend { Tx, User }
import ./access
import ./door
import ./people
import ./report { Visitor, visitors_in }
import ./state { State }
import ./visiting
import ./visits

pub fn a_visitor_can_check_out(
  user: User,
  edit db: State,
  edit tx: Tx,
  cook_id: Text,
) -> ProofOnly<Bool> fails nothing {
  claim result

  was = access.visited_kitchen(db, user, cook_id) catch _ { return proof_only(true) }
  visit = was.visits.get(user.id) else return proof_only(true)
  visits.check_out(user, edit db, edit tx, cook_id, visit.changes.size) catch _ {
    return proof_only(false)
  }

  now = access.visited_kitchen(db, user, cook_id) catch _ { return proof_only(false) }
  proof_only(not now.visits.has(user.id))
}

pub fn the_cook_can_cross_off(
  user: User,
  edit db: State,
  edit tx: Tx,
  visitor: Visitor,
) -> ProofOnly<Bool> fails nothing {
  claim result

  was = access.find_own_kitchen(db, user) else return proof_only(true)
  if not visitors_in(was).has(visitor) { return proof_only(true) }
  door.cross_off(user, edit db, edit tx, Seen.of(visitor)) catch _ { return proof_only(false) }
  now = access.find_own_kitchen(db, user) else return proof_only(false)
  proof_only(not now.visits.has(visitor.id))
}

pub fn a_member_can_leave(user: User, edit db: State, edit tx: Tx, cook_id: Text) -> ProofOnly<Bool>
    fails nothing {
  claim result

  if not db.memberships.has((cook_id, user.id)) { return proof_only(true) }
  visiting.leave(user, edit db, edit tx, cook_id) catch _ { return proof_only(false) }
  proof_only(not db.memberships.has((cook_id, user.id)))
}

pub fn the_cook_can_remove_anyone(
  user: User,
  edit db: State,
  edit tx: Tx,
  id: Text,
) -> ProofOnly<Bool> fails nothing {
  claim result

  if access.find_own_kitchen(db, user) is none { return proof_only(true) }
  people.remove(user, edit db, edit tx, id) catch _ { return proof_only(false) }
  proof_only(not db.memberships.has((user.id, id)))
}
