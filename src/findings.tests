import ./testing/samples { acid, baking, cumin, jar, pepper, salt, sample, spices, spot }

fn moved(container: Container) -> Container { Container { ..container, moved_at: 1 } }

fn emptied(container: Container) -> Container { Container { ..container, is_empty: true } }

fn after(make_changes: fn(edit Arrangement)) -> Findings {
  var current = sample()
  make_changes(edit current)
  findings(sample(), current)
}

test "with no changes there's one sentence" {
  expect after(_ => {})
    == Findings { summary: "Nothing is reported out of place.", mix_ups: [], shelves: [] }
}

test "the moved container is told first, and then each one that it shifted" {
  found = after(current => current.place(moved(pepper), spot(spices, 4)))
  expect found.summary == "1 place could fool your fingers. 4 containers are not as you expect."
  expect found.mix_ups == [
    "Spice shelf, third from the left, now holds sugar instead of salt. They feel alike. Look for salt second from the left.",
  ]
  expect found.shelves.size == 1
  expect found.shelves[0].sentences == [
    "Pepper moved from first to fourth from the left.",
    "Cumin shifted from second to first from the left.",
    "Salt shifted from third to second from the left.",
    "Sugar shifted from fourth to third from the left.",
  ]
  expect found.shelves[0].order == "From the left, it's now: cumin, salt, sugar, pepper."
}

test "a move between shelves is told under both" {
  found = after(current => current.place(moved(salt), spot(baking, 2)))
  expect found.summary == "2 places could fool your fingers. 3 containers are not as you expect."
  expect found.mix_ups[0].ends_with("Look for salt on Baking shelf, second from the left.")
  expect found.shelves[0].sentences == [
    "Salt moved away to Baking shelf, second from the left.",
    "Sugar shifted from fourth to third from the left.",
  ]
  expect found.shelves[1].sentences == [
    "Salt moved here from Spice shelf, to second from the left.",
    "Citric acid shifted from second to third from the left.",
  ]
}

test "a container that's gone is told before the ones that closed up" {
  found = after(current => current.take_off(salt.id))
  expect found.mix_ups[0].ends_with("They feel alike. You're out of salt.")
  expect found.shelves[0].sentences == [
    "Salt ran out. The container that was third from the left is gone.",
    "Sugar shifted from fourth to third from the left.",
  ]
}

test "a replacement is told after the container that it replaces" {
  found = after(current => {
    current.take_off(salt.id)
    current.place(jar(30, "salt"), spot(spices, 3))
  })

  expect found.shelves[0].sentences == [
    "Salt ran out. The container that was third from the left is gone.",
    "New: salt, third from the left. The container feels like nothing else on your shelves.",
  ]
}

test "an empty container that stays shifts nothing" {
  var current = sample()
  current.place(emptied(cumin), spot(spices, 2))
  expect findings(sample(), current).summary == "1 container is not as you expect."
  expect findings(sample(), current).shelves[0].sentences
    == ["Cumin ran out. The empty container is still second from the left."]
  expect findings(current, sample()).shelves[0].sentences
    == ["Refilled: cumin, still second from the left."]
}

test "a container that was moved and emptied gets both facts" {
  found = after(current => current.place(emptied(moved(acid)), spot(baking, 1)))
  expect found.shelves[0].sentences[0]
    == "Citric acid moved from second to first from the left. The container is empty."
}

test "certain mix-ups come before uncertain ones" {
  found = after(current => current.place(jar(30, "cloves", :unknown), spot(spices, 1)))
  expect found.mix_ups == [
    "Spice shelf, fourth from the left, now holds salt instead of sugar. They feel alike. Look for sugar fifth from the left.",
    "Spice shelf, first from the left, now holds cloves instead of pepper. They may feel alike. Look for pepper second from the left.",
  ]
  expect found.shelves[0].sentences[0]
    == "New: cloves, first from the left. Check what the container feels like."
}

test "a warning doesn't send her to an empty container" {
  found = after(current => current.place(emptied(moved(salt)), spot(spices, 4)))
  expect found.mix_ups[0].ends_with("They feel alike. You're out of salt.")
}
