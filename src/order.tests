import ./testing/samples { shelves_of }

fn untidy(normal: Str, current: Str) -> Text {
  shelves = shelves_of(current)
  out_of_order(shelves_of(normal), shelves).map(id => shelves.shelf_name(id)).join(" ")
}

const usual = "A: flour sugar salt; B: tea; C:"

test untidy {
  usual, usual                                  => ""
  usual, "A: flour salt sugar; B: tea; C:"      => "A"
  usual, "A: flour sugar; B: tea; C:"           => "A"
  usual, "A: flour sugar; B: tea; C: salt"      => "A C"
  usual, "A: flour sugar salt oats rice; B: tea; C: cocoa" => ""
  usual, "A: flour sugar oats salt; B: tea; C:" => "A"
  usual, "A: flour sugar salt oats tea; B:; C:" => "A B"
}

test "a replacement counts as the container that it replaces" {
  expect untidy(usual, "A: flour Sugar salt; B: tea; C:") == ""
  expect untidy(usual, "A: flour salt Sugar; B: tea; C:") == "A"
  expect untidy(usual, "A: flour salt; B: tea Sugar; C:") == "A B"
}

test "if she expects two of a name, a replacement counts as the one whose shelf it's on" {
  twice = "A: sugar; B: SUGAR; C:"
  expect untidy(twice, "A:; B: SUGAR; C:") == "A"
  expect untidy(twice, "A: SUGAR; B:; C:") == "A B"
  expect untidy(twice, "A: Sugar; B:; C:") == "B"
  expect untidy(twice, "A:; B: Sugar; C:") == "A"
  expect untidy(twice, "A:; B:; C: Sugar") == "A B C"
}

test "being empty doesn't matter" {
  var current = shelves_of(usual)
  current.shelves[0].containers[1].is_empty = true
  expect out_of_order(shelves_of(usual), current) == []
}
