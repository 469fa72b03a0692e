import ./differences { differences }
import ./testing/samples { baking, flour, names_on, salt, sample_kitchen, spices, spot }

test "a shelf is listed from the left, and is normal at once" {
  var kitchen = Kitchen {}
  add_shelf(edit kitchen, "Tins", " tea,coffee \r\n\n cocoa, ")
  expect names_on(kitchen.current, kitchen.current.shelves.keys()[0]) == "tea, coffee, cocoa"
  expect kitchen.normal == kitchen.current
}

test "a shelf's list is refused if a name is taken or too long, or there are too many" {
  var kitchen = sample_kitchen()
  expect add_shelf(edit kitchen, "spice SHELF", "") fails e and e.message.contains("already have")
  expect add_shelf(edit kitchen, "A", "Salt") fails e and e.message.contains("already salt")
  expect add_shelf(edit kitchen, "B", "tea, Tea") fails e and e.message.contains("already tea")
  expect add_shelf(edit kitchen, "C", "a".repeat(41)) fails e and e.message == name_too_long
  expect add_shelf(edit kitchen, "D", "a,".repeat(31)) fails e
    and e.message.contains("30 containers")
}

test "a kitchen has up to thirty shelves" {
  var kitchen = Kitchen {}
  for number in 1..=30 { add_shelf(edit kitchen, "Shelf {number}", "") }
  expect add_shelf(edit kitchen, "Another", "") fails e and e.message.contains("30 shelves")
}

test "listing and renaming leave someone else's change in the report" {
  var kitchen = sample_kitchen()
  _ = kitchen.record(:move(salt.id, spot(spices, 4)))
  add_shelf(edit kitchen, "Tins", "tea")
  rename_shelf(edit kitchen, spices, "Rack")
  rename_container(edit kitchen, salt.id, "sea salt")
  expect names_on(kitchen.normal, spices) == "pepper, cumin, sea salt, sugar"
  expect names_on(kitchen.current, spices) == "pepper, cumin, sugar, sea salt"
  expect differences(kitchen.normal, kitchen.current).size == 2
  expect kitchen.shown_at(101) is none
}

test "a container can't take the name of one that she still expects" {
  var kitchen = sample_kitchen()
  _ = kitchen.record(:remove(flour.id))
  expect rename_container(edit kitchen, salt.id, "flour") fails e and e.message.contains("ran out")
}

test "a shelf can't be removed while it has news" {
  var kitchen = sample_kitchen()
  _ = kitchen.record(:remove(flour.id))
  expect remove_shelf(edit kitchen, baking) fails e and e.message.contains("Read your report")
  remove_shelf(edit kitchen, spices)
  expect kitchen.normal.shelves.keys() == [baking] and kitchen.current.shelves.keys() == [baking]
}

test "noting one likeness doesn't make every unknown container alike" {
  var kitchen = sample_kitchen()
  for name in ["rice", "oats"] { _ = kitchen.record(:add(name, :not_sure, spot(baking, 1))) }
  (oats, rice) = (kitchen.current.row(baking)[0].id, kitchen.current.row(baking)[1].id)
  note_alike(edit kitchen, Set.of([rice, flour.id]))
  expect kitchen.current.find(oats)?.container.feel is some(:unknown)
  expect kitchen.current.find(rice)?.container.feel == kitchen.normal.find(flour.id)?.container.feel
}
