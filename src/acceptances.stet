// Proves that accepting makes normal just what her report showed. Nothing calls this code. As
// claims on the mutations, these would hide their bodies from the rules' proofs.
import server/backend { Tx, User }
import ./access
import ./arrangement { Arrangement }
import ./promised_limits
import ./report
import ./state { State }
import ./ties { is_tied }

pub fn accepts_just_what_was_shown(
  user: User,
  edit db: State,
  edit tx: Tx,
  revision: Int,
) -> ProofOnly<Bool> {
  claim result

  was = access.find_own_kitchen(db, user) else return proof_only(true)
  is_at_limit = db.entries_today(tx.user_id, tx.now) >= promised_limits.entries_a_day
  report.accept(user, edit db, edit tx, revision) catch _ {
    return proof_only(was.shown_at(revision) is none or is_at_limit)
  }

  now = access.find_own_kitchen(db, user) else return proof_only(false)
  proof_only(
    was.shown_at(revision) == now.normal
      and identical(now.current, was.current)
      and identical(now.visits, was.visits)
      and now.follows(was)
  )
}

pub fn accepts_just_that_shelf(
  user: User,
  edit db: State,
  edit tx: Tx,
  revision: Int,
  shelf_id: Int,
) -> ProofOnly<Bool> {
  claim result

  was = access.find_own_kitchen(db, user) else return proof_only(true)
  is_at_limit = db.entries_today(tx.user_id, tx.now) >= promised_limits.entries_a_day
  spec is_possible = was.shown_at(revision) is some(shown)
    and shown.shelves.has(shelf_id)
    and not is_tied(was.normal, shown, shelf_id)
  report.accept_shelf(user, edit db, edit tx, revision, shelf_id) catch _ {
    return proof_only(if was.is_sound() { not is_possible or is_at_limit })
  }

  now = access.find_own_kitchen(db, user) else return proof_only(false)
  heard = was.shown_at(revision) else return proof_only(false)
  prove takes_only(shelf_id, heard, was.normal, now.normal)
  prove if was.is_sound() { is_possible }
  prove if was.is_sound() { forgets_nothing(heard, was.normal, now.normal) }
  proof_only(
    takes_only(shelf_id, heard, was.normal, now.normal)
      and (if was.is_sound() {
        is_possible and forgets_nothing(heard, was.normal, now.normal)
      })
      and identical(now.current, was.current)
      and identical(now.visits, was.visits)
      and now.follows(was)
  )
}

// Whether she expects that shelf as it was shown, and each other one as she did before.
spec fn takes_only(shelf_id: Int, shown: Arrangement, was: Arrangement, now: Arrangement) -> Bool {
  every id: Int {
    now.shelves.get(id) == if id == shelf_id { shown.shelves.get(id) } else { was.shelves.get(id) }
  }
}

// Whether she still expects each container that she did, unless she was told that it's gone. One
// that she had stopped expecting could run out without her hearing of it.
spec fn forgets_nothing(shown: Arrangement, was: Arrangement, now: Arrangement) -> Bool {
  every id: Int {
    if was.has_container(id) and shown.has_container(id) { now.has_container(id) }
  }
}
