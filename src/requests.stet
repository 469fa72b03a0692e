// The cook asks for a shelf to be put back. Neither of these takes a kitchen's id, so nobody can
// reach another's.
import calls
import server/backend { Tx, User }
import ./access
import ./kitchen { Kitchen }
import ./kitchen_rules { ends_met_requests_spec, request_entry }
import ./listing
import ./order { out_of_order }
import ./state { State }

pub data Request { key shelf_id: Int, shelf_name: Text }

pub fn requests_in(kitchen: Kitchen) -> List<Request> {
  kitchen.requests.map(id => Request { shelf_id: id, shelf_name: kitchen.current.shelf_name(id) })
}

export mutation ask(user: User, edit db: State, edit tx: Tx, shelf_id: Int) {
  var kitchen = access.own_kitchen(db, user)
  if kitchen.requests.has(shelf_id) { return }
  sentence = make_request(edit kitchen, shelf_id)
  db.save_kitchen(user.id, kitchen)
  db.tell_cook(edit tx, user.id, sentence)
}

export mutation withdraw(user: User, edit db: State, edit tx: Tx, shelf_id: Int) {
  var kitchen = access.own_kitchen(db, user)
  if not kitchen.requests.has(shelf_id) { return }
  sentence = drop_request(edit kitchen, shelf_id)
  db.save_kitchen(user.id, kitchen)
  db.tell_cook(edit tx, user.id, sentence)
}

// This and the next return what to tell her. They leave the revision alone, so that the report on
// her page can still be accepted.
pub fn make_request(edit kitchen: Kitchen, shelf_id: Int) -> Text {
  claim identical(kitchen, Kitchen { ..old kitchen, requests: kitchen.requests })
  claim if succeeds { request_entry(old kitchen, kitchen) == result }

  name = Text(listing.shelf(kitchen, shelf_id).name)
  if not out_of_order(kitchen.normal, kitchen.current).has(shelf_id) {
    fail calls.invalid("{name} is already in order.")
  }

  kitchen.requests.push(shelf_id)
  "You asked for {name} to be put back."
}

pub fn drop_request(edit kitchen: Kitchen, shelf_id: Int) -> Text {
  proved require kitchen.requests.has(shelf_id)
  claim identical(kitchen, Kitchen { ..old kitchen, requests: kitchen.requests })
  claim request_entry(old kitchen, kitchen) == result
  claim ends_met_requests_spec(old kitchen, kitchen)

  kitchen.requests.retain(id => id != shelf_id)
  "You withdrew your request for {kitchen.current.shelf_name(shelf_id)}."
}
