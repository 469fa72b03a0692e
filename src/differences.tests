import ./testing/samples {
  acid, baking, cumin, flour, jar, pepper, salt, sample, spices, spot, sugar,
}

fn after_placing(container: Container, to: Spot) -> Arrangement {
  var current = sample()
  current.place(container, to)
  current
}

fn new_spots(current: Arrangement) -> List<(Int, Spot)> {
  differences(sample(), current).filter_map(it => it.actual()).map(it => (it.container.id, it.spot))
}

test "shelves that are as she expects have nothing to report" {
  expect differences(sample(), sample()).is_empty() and mix_ups(sample(), sample()).is_empty()
}

test "a move is listed with the containers that it shifted, and no others" {
  expect new_spots(after_placing(pepper, spot(spices, 3)))
    == [(cumin.id, spot(spices, 1)), (salt.id, spot(spices, 2)), (pepper.id, spot(spices, 3))]
}

test "a move to another shelf shifts containers on both" {
  expect new_spots(after_placing(salt, spot(baking, 2)))
    == [(sugar.id, spot(spices, 3)), (salt.id, spot(baking, 2)), (acid.id, spot(baking, 3))]
}

test "a container that was only shifted can be a mix-up" {
  var current = sample()
  current.take_off(pepper.id)
  expect mix_ups(sample(), current)
    == [MixUp { spot: spot(spices, 3), expected: salt, found: sugar, is_certain: true }]
}

test "containers that feel different aren't a mix-up" {
  expect mix_ups(sample(), after_placing(pepper, spot(spices, 2))).is_empty()
}

test "a newcomer whose feel is unknown is an uncertain mix-up" {
  found = mix_ups(sample(), after_placing(jar(30, "cornstarch", :unknown), spot(baking, 1)))
  expect found.size == 1 and found[0].expected == flour and not found[0].is_certain
}

test "a new container of the same thing in the same spot isn't a mix-up" {
  var current = after_placing(jar(30, "salt", salt.feel), spot(spices, 3))
  current.take_off(salt.id)
  expect mix_ups(sample(), current).is_empty() and differences(sample(), current).size == 2
}
