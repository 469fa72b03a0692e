import ./differences { differences }
import ./findings { findings }
import ./testing/samples {
  baking, cumin, flour, names_on, pepper, salt, sample, sample_kitchen, spices, spot,
}

test "accepting makes the reported shelves normal" {
  var kitchen = sample_kitchen()
  _ = kitchen.record(:move(salt.id, spot(spices, 1)))
  expect kitchen.normal == sample()
  kitchen.accept(kitchen.revision)
  expect names_on(kitchen.normal, spices) == "salt, pepper, cumin, sugar"
}

test "accepting leaves out what was changed after the report was loaded" {
  var kitchen = sample_kitchen()
  _ = kitchen.record(:move(salt.id, spot(spices, 1)))
  loaded = copy kitchen.revision
  _ = kitchen.record(:remove(cumin.id))
  kitchen.accept(loaded)
  expect names_on(kitchen.normal, spices) == "salt, pepper, cumin, sugar"
  expect names_on(kitchen.current, spices) == "salt, pepper, sugar"
}

test "a move that's undone after she has read it is news again" {
  var kitchen = sample_kitchen()
  _ = kitchen.record(:move(cumin.id, spot(spices, 1)))
  loaded = copy kitchen.revision
  _ = kitchen.record(:move(cumin.id, spot(spices, 2)))
  kitchen.accept(loaded)
  expect differences(kitchen.normal, kitchen.current).size == 2
}

test "a replacement isn't a mix-up, even if she accepts the first one after it came" {
  var kitchen = sample_kitchen()
  _ = kitchen.record(:add("Rice", :not_sure, spot(baking, 3)))
  loaded = copy kitchen.revision
  _ = kitchen.record(:remove(loaded))
  _ = kitchen.record(:add("rice", :not_sure, spot(baking, 3)))
  kitchen.accept(loaded)
  expect findings(kitchen.normal, kitchen.current).mix_ups == []

  _ = kitchen.record(:move(flour.id, spot(baking, 3)))
  expect findings(kitchen.normal, kitchen.current).mix_ups
    .any(warning => warning.ends_with("Look for Rice second from the left."))
}

test "a report can't be accepted twice, or after a newer one, or before it exists" {
  var kitchen = sample_kitchen()
  _ = kitchen.record(:empty(salt.id))
  _ = kitchen.record(:empty(cumin.id))
  kitchen.accept(102)
  expect kitchen.accept(each(100, 101, 102, 104)) fails e and e.message.contains("out of date")
}

test "a report can be accepted until twenty changes have followed it" {
  var kitchen = sample_kitchen()
  for _ in 0..10 {
    _ = kitchen.record(:empty(salt.id))
    _ = kitchen.record(:refill(salt.id))
  }

  expect kitchen.shown_at(100) == sample()
  _ = kitchen.record(:empty(salt.id))
  expect kitchen.shown_at(100) is none
}

test "accepting a shelf leaves out the others, and what was changed after the report was loaded" {
  var kitchen = sample_kitchen()
  _ = kitchen.record(:move(salt.id, spot(spices, 1)))
  _ = kitchen.record(:remove(flour.id))
  loaded = copy kitchen.revision
  _ = kitchen.record(each(Change.remove(cumin.id), Change.move(cumin.id, spot(baking, 1))))
  expect kitchen.accept_shelf(loaded, spices) == "You accepted Spice shelf as normal."
  expect names_on(kitchen.normal, spices) == "salt, pepper, cumin, sugar"
  expect names_on(kitchen.normal, baking) == "flour, citric acid"
  expect names_on(kitchen.current, spices) == "salt, pepper, sugar"
}

test "a shelf can't be accepted if the report has a move to it or from it, even one that's undone" {
  var kitchen = sample_kitchen()
  _ = kitchen.record(:move(salt.id, spot(baking, 3)))
  _ = kitchen.record(:move(flour.id, spot(spices, 1)))
  loaded = copy kitchen.revision
  if each(false, true) {
    _ = kitchen.record(:move(flour.id, spot(baking, 1)))
    _ = kitchen.record(:move(salt.id, spot(spices, 3)))
  }

  (id, name) = each((spices, "Spice shelf"), (baking, "Baking shelf"))
  expect kitchen.accept_shelf(loaded, id) fails e
    and e.message
      == "{name} can't be accepted by itself, because flour moved from Baking shelf to Spice shelf."
}

test "a replacement on another shelf hasn't moved, and its old shelf keeps its warning" {
  var kitchen = sample_kitchen()
  _ = kitchen.record(:remove(salt.id))
  _ = kitchen.record(:add("salt", :not_sure, spot(baking, 3)))
  _ = kitchen.accept_shelf(kitchen.revision, baking)
  expect findings(kitchen.normal, kitchen.current).mix_ups == [
    "Spice shelf, third from the left, now holds sugar instead of salt. They feel alike. Look for salt on Baking shelf, third from the left.",
  ]
}

test "a shelf that the report doesn't have can't be accepted" {
  var kitchen = sample_kitchen()
  expect kitchen.accept_shelf(100, 99) fails e and e.message == "That shelf has been removed."
}

test "the cook's own change is normal at once, and someone else's on another shelf isn't" {
  var kitchen = sample_kitchen()
  _ = kitchen.record(:remove(flour.id))
  _ = kitchen.record_own(:move(salt.id, spot(spices, 1)))
  expect names_on(kitchen.normal, spices) == "salt, pepper, cumin, sugar"
  expect names_on(kitchen.normal, baking) == "flour, citric acid"
}

test "her own change waits with the others if it concerns a shelf that someone has changed" {
  var kitchen = sample_kitchen()
  _ = kitchen.record(:remove(flour.id))
  _ = kitchen.record_own(
    each(Change.move(pepper.id, spot(baking, 1)), Change.put_back(flour.id, spot(spices, 1), false))
  )
  expect kitchen.normal == sample()
}
