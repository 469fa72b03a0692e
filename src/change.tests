import ./findings { findings }
import ./testing/samples { acid, baking, flour, names_on, pepper, salt, sample, spices, spot }

fn after(changes: [Change]) -> Arrangement {
  var current = sample()
  for index, change in changes { _ = change.apply(edit current, sample(), 100 + index) }
  current
}

fn in_words(change: Change) -> Text {
  var current = sample()
  change.apply(edit current, sample(), 100)
}

test "each change is told in words" {
  expect in_words(:move(salt.id, spot(baking, 1)))
    == "moved salt from Spice shelf, third from the left, to Baking shelf, first from the left"
  expect in_words(:add("honey", :nothing_else, spot(baking, 3)))
    == "added honey at Baking shelf, third from the left"
  expect in_words(:remove(acid.id))
    == "used up citric acid, and took its container from Baking shelf, second from the left"
  expect in_words(:empty(flour.id)) == "used up flour, and left its container in place"
}

test "a new container feels as whoever added it says" {
  expect after([:add("rice", :like(salt.id), spot(baking, 1))]).row(baking)[0].feel == salt.feel
  expect after([:add("rice", :nothing_else, spot(baking, 1))]).row(baking)[0].feel == :group(100)
  expect after([:add("rice", :not_sure, spot(baking, 1))]).row(baking)[0].feel is :unknown
}

test "a new container can feel like the one that it replaces" {
  current = after([:remove(flour.id), :add("plaster", :like(flour.id), spot(baking, 1))])
  expect findings(sample(), current).mix_ups.size == 1
}

test "a replacement isn't a mix-up with the container that it replaces, however it's typed" {
  current = after([:remove(salt.id), :add(each("Salt", " SALT "), :not_sure, spot(spices, 3))])
  expect findings(sample(), current).mix_ups.is_empty()
}

test "each mistaken report can be taken back" {
  expect after([:remove(salt.id), :put_back(salt.id, spot(spices, 3), false)]) == sample()
  expect after([:move(salt.id, spot(baking, 1)), :move(salt.id, spot(spices, 3))]) == sample()
  expect after([:empty(salt.id), :refill(salt.id)]) == sample()
  expect after([:add("rice", :not_sure, spot(baking, 1)), :remove(100)]) == sample()
}

test "no two containers on the shelves share a name" {
  expect after([:add("SALT", :not_sure, spot(baking, 1))]) fails e
    and e.message.starts_with("There's already salt at Spice shelf, third from the left.")

  replaced: List<Change> = [:remove(salt.id), :add("salt", :not_sure, spot(baking, 1))]
  expect names_on(after(replaced), baking) == "salt, flour, citric acid"
  expect after(replaced + [:put_back(salt.id, spot(spices, 3), false)]) fails e
    and e.message.starts_with("There's already salt")
}

test "a change that makes no sense is refused" {
  expect in_words(:move(salt.id, spot(spices, 3))) fails e and e.message.contains("already is")
  expect in_words(
    :move(salt.id, spot(spices, each(0, 5, Int.min_value(), Int.max_value())))
  ) fails e and e.message.contains("isn't on the shelves")
  expect in_words(:remove(999)) fails e and e.message.contains("no longer on the shelves")
  expect in_words(:refill(salt.id)) fails e and e.message.contains("already been reported")
  expect in_words(:put_back(salt.id, spot(baking, 1), false)) fails e
    and e.message.contains("already been put back")
  expect after([:remove(salt.id), :move(salt.id, spot(spices, 3))]) fails e
    and e.message.contains("no longer on the shelves")
}

test "a full shelf takes no newcomer, but can be put in another order" {
  var filling = List<Change>()
  for number in 5..=30 {
    filling.push(:add("jar {number}", :nothing_else, spot(spices, number)))
  }

  expect after(filling + [:move(flour.id, spot(spices, 1))]) fails e and e.message.contains("full")
  expect after(filling + [:move(pepper.id, spot(spices, 30))]).at(spot(spices, 30))?.id == pepper.id
}
