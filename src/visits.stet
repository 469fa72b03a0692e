// A visit runs from checking in, or reporting a change, to checking out.
import calls { Seen }
import server/backend { Tx, User }
import ./access
import ./change { Change }
import ./findings { findings }
import ./kitchen { Kitchen }
import ./kitchen_rules
import ./requests { Request, requests_in }
import ./shelf_views { ShelvesView, shelves_view }
import ./state { State }

// What a visitor sees of a kitchen. It has nothing of anyone else's visit. `since` is none unless
// they have yet to check out, and `mix_ups` are the warnings in the cook's report.
pub data VisitView {
  cook_name: Text,
  kitchen: ShelvesView,
  mix_ups: List<Text>,
  requests: List<Request>,
  since: Moment?,
  changes: List<Text>,
}

export query mine(user: User, db: State, cook_id: Text) -> VisitView {
  kitchen = access.visited_kitchen(db, user, cook_id)
  VisitView {
    cook_name: db.name_of(cook_id),
    kitchen: shelves_view(cook_id, kitchen),
    mix_ups: findings(kitchen.normal, kitchen.current).mix_ups,
    requests: requests_in(kitchen),
    since: kitchen.visits.get(user.id)?.since,
    changes: kitchen.changes_by(user.id),
  }
}

export mutation check_in(user: User, edit db: State, edit tx: Tx, cook_id: Text) {
  var kitchen = access.visited_kitchen(db, user, cook_id)
  name = db.name_of(user.id)
  kitchen.begin_visit(user.id, name, tx.now)
  db.save_kitchen(cook_id, kitchen)
  db.tell_cook(edit tx, cook_id, "{name} checked in.")
}

// A change in words. It's waiting if it's the cook's own, and her report now has its container.
pub data Reported { words: Text, is_waiting: Bool }

// A position only makes sense on the shelves that the person saw, so this is refused if they've
// changed since `revision`.
export mutation report(
  user: User,
  edit db: State,
  edit tx: Tx,
  cook_id: Text,
  revision: Seen<Int>,
  change: Change,
) -> Reported {
  var kitchen = access.kitchen(db, user, cook_id)
  revision.check_unchanged(
    kitchen.revision,
    "The shelves have just changed. Look at them again, and then repeat that if it's still needed.",
  )
  is_cook = access.is_cook(user, cook_id)
  name = if is_cook { "You" } else { db.name_of(user.id) }
  id = change.container_id(kitchen.revision + 1)
  words = record(edit kitchen, is_cook, user.id, name, tx.now, change)
  is_waiting = is_cook and kitchen.is_in_report(id)

  db.save_kitchen(cook_id, kitchen)
  db.tell_cook(edit tx, cook_id, "{name} {words}.")
  Reported { words, is_waiting }
}

// Its claims are just what `State.rules` needs, which keeps the proof for `report` short.
fn record(
  edit kitchen: Kitchen,
  is_cook: Bool,
  user_id: Str,
  name: Str,
  now: Moment,
  change: Change,
) -> Text {
  spec was = old kitchen
  claim if succeeds { kitchen_rules.keeps_change_rules(was, kitchen) }
  claim if succeeds and not is_cook { kitchen_rules.keeps_visitor_rules(was, kitchen, user_id) }
  claim if succeeds { kitchen_rules.keeps_open_visits(was, kitchen, user_id) }
  claim every id, _ in was.visits { kitchen.visits.has(id) }

  if is_cook {
    kitchen.record_own(change)
  } else {
    kitchen.record_for_visitor(user_id, name, now, change)
  }
}

// The visitor confirms that the changes they were shown are all that they made, so 0 says that
// nothing changed. This needs no check-in, since a housemate is seldom going to make one.
export mutation check_out(
  user: User,
  edit db: State,
  edit tx: Tx,
  cook_id: Text,
  change_count: Int,
) {
  var kitchen = access.visited_kitchen(db, user, cook_id)
  if change_count != kitchen.changes_by(user.id).size {
    fail calls.invalid("Your list of changes is different now. Read it, and then check out.")
  }

  is_ending = kitchen.visits.has(user.id)
  kitchen.end_visit(user.id)
  db.save_kitchen(cook_id, kitchen)
  db.tell_cook(edit tx, cook_id, check_out_sentence(db.name_of(user.id), change_count), is_ending)
}

fn check_out_sentence(name: Str, change_count: Int) -> Text {
  if change_count == 0 {
    return "{name} checked out, and confirmed that nothing changed."
  }

  "{name} checked out after {change_count.with_noun("change", "changes")}."
}
