// Compares the kitchen and its report with a plain model, which keeps each shelf as a list of names
// and shares no code with them.
import ./arrangement { Arrangement, Shelf, jar, spot }
import ./change { Change }
import ./findings { findings }
import ./kitchen { Kitchen }

type Food = a | b | c | d | e | f
type Row = Int where 0 <= it <= 1
type Position = Int where 1 <= it <= 5

type Step =
  | put(food: Food, row: Row, position: Position, by_cook: Bool)
  | use_up(food: Food, by_cook: Bool)
  | load_report
  | accept_report

type Rows = List<List<Text>>

// a, b and c feel alike, and so do d and e.
fn feel_of(name: Str) -> Int {
  if name <= "c" { 1 } else if name <= "e" { 2 } else { 3 }
}

fn place_in(rows: Rows, name: Str) -> (Int, Int)? {
  for row, names in rows {
    if names.find_where(it => it == name) is some(index) { return (row, index + 1) }
  }

  none
}

fn rows_of(arrangement: Arrangement) -> Rows {
  [arrangement.row(0), arrangement.row(1)].map(row => row.map(container => Text(container.name)))
}

fn model_kitchen() -> Kitchen {
  var shelves = Arrangement {}
  for row, foods in [[Food.a, :b, :d], [Food.c, :e, :f]] {
    containers = foods.map(food => jar(Int(food), Text(food.name), :group(feel_of(food.name))))
    shelves.shelves[row] = Shelf { name: "Shelf {row}", containers }
  }

  Kitchen { normal: shelves, current: shelves, revision: 100 }
}

type Model {
  real: Rows = [["a", "b", "d"], ["c", "e", "f"]],
  expected: Rows = [["a", "b", "d"], ["c", "e", "f"]],
  page: Page? = none,
}

// The report that the cook has open.
type Page { revision: Int, shown: Rows, changes_since: Int = 0 }

// `to` is none for a container that's used up. Returns false if the change makes no sense.
fn Model.report(edit self, name: Str, to: (Int, Int)?, by_cook: Bool) -> Bool {
  (from, usual) = (place_in(@real, name), place_in(@expected, name))
  if from == to or (from is none and usual is none) { return false }
  var moved = copy @real
  for edit names in moved { names.retain(other => other != name) }
  if to is some((row, position)) {
    if position > moved[row].size + 1 { return false }
    moved[row].insert(position - 1, name)
  }

  touched = [from, usual, to].filter_map(place => place?.0)
  if by_cook and touched.all(row => @real[row] == @expected[row]) {
    for row in touched { @expected[row] = moved[row] }
  }

  @real = moved
  if by_cook { @page = none }
  if edit @page is some(page) { page.changes_since += 1 }
  true
}

fn is_recorded(edit kitchen: Kitchen, change: Change, by_cook: Bool) -> Bool {
  _ = (if by_cook { kitchen.record_own(change) } else { kitchen.record(change) }) catch _ {
    return false
  }

  true
}

test "any series of changes and acceptances agrees with the model" (steps: List<Step>) {
  var kitchen = model_kitchen(), model = Model {}
  for step in steps {
    match step {
      :put(food, row, position, by_cook) => {
        is_possible = model.report(food.name, (Int(row), Int(position)), by_cook)
        expect is_recorded(edit kitchen, :move(Int(food), spot(row, position)), by_cook)
          == is_possible
      }
      :use_up(food, by_cook) => {
        is_possible = model.report(food.name, none, by_cook)
        expect is_recorded(edit kitchen, :remove(Int(food)), by_cook) == is_possible
      }
      :load_report => model.page = Page { revision: kitchen.revision, shown: model.real }
      :accept_report => if model.page.take() is some(page) and page.changes_since <= 20 {
        kitchen.accept(page.revision)
        model.expected = page.shown
      }
    }

    expect_report(kitchen, model.expected, model.real)
  }
}

// Reads the sentences back, and compares them with what the model says has changed.
fn expect_report(kitchen: Kitchen, expected: Rows, real: Rows) {
  expect rows_of(kitchen.normal) == expected and rows_of(kitchen.current) == real
  found = findings(kitchen.normal, kitchen.current)
  sentences = found.shelves.flat_map(shelf => shelf.sentences)
  for food in Food.all {
    (usual, now) = (place_in(expected, food.name), place_in(real, food.name))
    about_it = sentences.filter(it => {
      it.starts_with("{food.name.upper_ascii()} ") or it.starts_with("New: {food.name},")
    })

    expect about_it.is_empty() == (usual == now)
    ending = if now is some((_, position)) {
      "{ordinals[position]} from the left."
    } else {
      "is gone."
    }

    expect about_it.all(it => it.ends_with(ending))
  }

  var warnings = List<Text>()
  for row, names in real {
    for index, name in names {
      usual = expected[row].get(index) else continue
      if usual == name or feel_of(usual) != feel_of(name) { continue }
      warnings.push(
        "Shelf {row}, {ordinals[index + 1]} from the left, now holds {name} instead of {usual}"
      )
    }
  }

  expect found.mix_ups.map(warning => Text(warning.cut('.').0)) == warnings
}

const ordinals: List<Text> = ["", "first", "second", "third", "fourth", "fifth", "sixth"]
