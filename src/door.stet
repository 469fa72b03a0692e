// The cook's own record of who is here, for those who forget to check in or have no account.
import calls { Seen }
import server/backend { Tx, User }
import ../share/limits { max_people }
import ./access
import ./report { Visitor, visitors_in }
import ./state { State, UserName }

export mutation note_member(user: User, edit db: State, edit tx: Tx, id: Text) {
  var kitchen = access.own_kitchen(db, user)
  if not access.own_members(db, user).has(id) {
    fail calls.not_found("They're no longer one of your people. You can note them as a guest.")
  }

  kitchen.begin_visit(id, db.name_of(id), tx.now)
  db.save_kitchen(user.id, kitchen)
  db.tell_cook(edit tx, user.id, "You noted that {db.name_of(id)} was here.")
}

// A guest can't check out, so they're named until she crosses them off.
export mutation note_guest(user: User, edit db: State, edit tx: Tx, name: UserName) {
  var kitchen = access.own_kitchen(db, user)
  if kitchen.visits.size >= max_people {
    fail calls.invalid("Your report already names {max_people} visitors. Cross some off first.")
  }

  kitchen.begin_visit(tx.new_id(), name.trim(), tx.now)
  db.save_kitchen(user.id, kitchen)
  db.tell_cook(edit tx, user.id, "You noted that {name.trim()} was here.")
}

// This is refused if they've reported more, or left and come back, since she was told about them.
export mutation cross_off(user: User, edit db: State, edit tx: Tx, seen: Seen<Visitor>) {
  var kitchen = access.own_kitchen(db, user)
  visitor = visitors_in(kitchen).first_where(it => it.id == seen.value.id)
    else fail calls.not_found("They're no longer checked in.")
  seen.check_unchanged(visitor)
  kitchen.end_visit(visitor.id)
  db.save_kitchen(user.id, kitchen)
  db.tell_cook(edit tx, user.id, "You crossed off {visitor.name}, who hadn't checked out.")
}
