// The cook's own record of who is here, for those who forget to check in or have no account.
import calls { Seen }
import server/backend { Tx, User }
import ../share/limits { max_people }
import ./access
import ./kitchen { Kitchen }
import ./kitchen_rules
import ./report { Visitor, visitors_in }
import ./state { State, UserName }

export mutation note_member(user: User, edit db: State, edit tx: Tx, id: Text) {
  var kitchen = access.own_kitchen(db, user)
  if not access.own_members(db, user).has(id) {
    fail calls.not_found("They're no longer one of your people. You can note them as a guest.")
  }

  kitchen.begin_visit(id, db.name_of(id), tx.now)
  db.save_kitchen(user.id, kitchen)
  db.tell_cook(edit tx, user.id, "You noted that {db.name_of(id)} was here.")
}

// A guest can't check out, so they're named until she crosses them off.
export mutation note_guest(user: User, edit db: State, edit tx: Tx, name: UserName) {
  var kitchen = access.own_kitchen(db, user)
  if kitchen.visits.size >= max_people {
    fail calls.invalid("Your report already names {max_people} visitors. Cross some off first.")
  }

  kitchen.begin_visit(tx.new_id(), name.trim(), tx.now)
  db.save_kitchen(user.id, kitchen)
  db.tell_cook(edit tx, user.id, "You noted that {name.trim()} was here.")
}

// This is refused if they've reported more, or left and come back, since she was told about them.
export mutation cross_off(user: User, edit db: State, edit tx: Tx, seen: Seen<Visitor>) {
  var kitchen = access.own_kitchen(db, user)
  sentence = end_seen_visit(edit kitchen, seen)
  db.save_kitchen(user.id, kitchen)
  db.tell_cook(edit tx, user.id, sentence, is_ending: true)
}

// Returns what to tell her. Its claims keep the proofs about `cross_off` short.
fn end_seen_visit(edit kitchen: Kitchen, seen: Seen<Visitor>) -> Text {
  spec was = old kitchen
  claim if visitors_in(was).has(seen.value) { succeeds }
  claim if succeeds {
    was.visits.has(seen.value.id) and not kitchen.visits.has(seen.value.id)
  }

  claim if succeeds {
    every id, visit in was.visits {
      kitchen.visits.has(id) or result == kitchen_rules.crossing_off_entry(visit)
    }
  }

  claim identical(kitchen, Kitchen { ..was, visits: kitchen.visits }) and kitchen.follows(was)
  claim every user_id: Text { kitchen_rules.keeps_open_visits(was, kitchen, user_id) }

  visitor = visitors_in(kitchen).first_where(it => it.id == seen.value.id)
    else fail calls.not_found("They're no longer checked in.")
  seen.check_unchanged(visitor)
  kitchen.end_visit(visitor.id)
  "You crossed off {visitor.name}, who hadn't checked out."
}
