// These tests break each rule in `State.rules` on purpose. The mutations never do, so nothing else
// would notice if a rule were weakened or removed.

// Mara has a kitchen.
fn sample_state() -> State {
  var sample = State {}
  sample.save_kitchen("mara", Kitchen {})
  sample
}

fn is_allowed(user_id: Str, make_edit: fn(edit State)) -> Bool {
  before = sample_state()
  var after = copy before, tx = saved_state.fake_tx(user_id, Moment.epoch())
  make_edit(edit after)
  saved_state.run_rules(before, after, edit tx)
  tx.broken_rule is none
}

test "nobody sets someone else's name" {
  expect is_allowed("ann", db => db.names.put("ann", "Ann"))
  expect not is_allowed("bo", db => db.names.put("ann", "Ann"))
}

test "nobody changes a kitchen that they don't belong to" {
  expect is_allowed("mara", db => db.save_kitchen("mara", Kitchen { revision: 1 }))
  expect not is_allowed("stranger", db => db.save_kitchen("mara", Kitchen { revision: 1 }))
  expect not is_allowed("stranger", db => db.save_kitchen("ann", Kitchen {}))
  expect not is_allowed("mara", db => db.kitchens.put("mara", Private("stranger", Kitchen {})))
}
