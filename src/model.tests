// Compares the kitchen and its report with a plain model, which is written from NOTES.md and shares
// no code with them.
import ./arrangement { Arrangement, ContainerName, Shelf }
import ./change { Change, Likeness }
import ./findings { findings }
import ./kitchen { Kitchen }
import ./listing
import ./order { out_of_order }
import ./putting_back { putting_back }
import ./requests { drop_request, make_request }
import ./testing/samples { jar, spot }

// There are few of each, so that steps often concern the same jar, name or place.
type Pick = Int where 0 <= it <= 9
type Row = Int where 0 <= it <= 1
type Position = Int where 1 <= it <= 5
type Tab = Int where 0 <= it <= 2
type Word = Int where 0 <= it <= 9
type Feels = like(Pick) | nothing_else | not_sure

const words: List<ContainerName> = [
  "salt", "SALT", "sugar", "rice", "Rice", "rice.", "salt.", "oats", "oats,", "acid, citric",
]

type Step =
  | add(name: Word, feels: Feels, row: Row, position: Position, by_cook: Bool)
  | replace(pick: Pick, feels: Feels, row: Row, position: Position, by_cook: Bool)
  | put(pick: Pick, row: Row, position: Position, by_cook: Bool)
  | put_back(pick: Pick, row: Row, position: Position, is_empty: Bool, by_cook: Bool)
  | use_up(pick: Pick, by_cook: Bool)
  | set_empty(pick: Pick, is_empty: Bool, by_cook: Bool)
  | empty_and_refill_nine_times(Pick)  // This brings a loaded report close to its limit.
  | rename(pick: Pick, name: Word)
  | note_alike(Pick, Pick)
  | note_distinct(Pick)
  | load_report(Tab)
  | accept_report(Tab)
  | accept_shelf(Tab, Row)
  | load_and_accept_shelf(Row)  // Most reports that are drawn are out of date by their turn.
  | ask(Row)
  | withdraw(Row)
  | do_first_step(by_cook: Bool)

// ## The model

// A jar that's on a shelf. `jar` is an index into the model's jars.
data Stood { jar: Int, is_empty: Bool = false }
type Rows = List<List<Stood>>

// `group` is none if nobody has said what it feels like.
data Jar { id: Int, name: Text, group: Int?, has_been_moved: Bool = false }

// A report that the cook has open.
data Page { revision: Int, shown: Rows, changes_since: Int = 0, is_outdated: Bool = false }

type Model {
  jars: List<Jar>,  // every one that there has ever been
  real: Rows,
  expected: Rows,
  pages: Map<Int, Page> = Map(),
  next_group: Int = 10,
  requests: List<Int> = [],
}

data Place { row: Int, position: Int, is_empty: Bool }

fn place_in(rows: Rows, jar: Int) -> Place? {
  for row, stood in rows {
    if stood.find_where(it => it.jar == jar) is some(index) {
      return Place { row, position: index + 1, is_empty: stood[index].is_empty }
    }
  }

  none
}

// Its names only differ in capitals and periods. names.tests draws the other ways.
fn sound_of(name: Str) -> Text { (name.strip_suffix(".") else name).lower_ascii() }

fn sounds_like(name: Str, other: Str) -> Bool { sound_of(name) == sound_of(other) }

// If the kitchen has two names that sound the same, those are told apart by their spelling.
fn Model.is_same_thing(self, name: Str, other: Str) -> Bool {
  has_twins = [@real, @expected].any(rows => {
    Set.of(@namesakes(rows, name, -1).map(it => it.name.lower_ascii())).size > 1
  })

  if has_twins { name.lower_ascii() == other.lower_ascii() } else { sounds_like(name, other) }
}

fn Model.namesakes(self, rows: Rows, name: Str, other_than: Int) -> List<Jar> {
  others = (rows[0] + rows[1]).filter(it => it.jar != other_than).map(it => @jars[it.jar])
  others.filter(it => sounds_like(it.name, name))
}

// This and the next few return false if what's asked makes no sense. `to` is none for a jar that
// leaves the shelves.
fn Model.report(edit self, jar: Int, to: Place?, by_cook: Bool) -> Bool {
  (from, usual) = (place_in(@real, jar), place_in(@expected, jar))
  if from == to { return false }
  var changed = copy @real
  for edit stood in changed { stood.retain(it => it.jar != jar) }
  if to is some(Place { row, position, is_empty }) {
    if position > changed[row].size + 1 { return false }
    changed[row].insert(position - 1, Stood { jar, is_empty })
  }

  touched = [from, usual, to].filter_map(place => place?.row)
  if by_cook and touched.all(row => @real[row] == @expected[row]) {
    for row in touched { @expected[row] = changed[row] }
  }

  @real = changed
  for _, edit page in @pages { page.changes_since += 1 }
  if by_cook { @outdate_pages() }
  true
}

fn Model.add(edit self, id: Int, typed: Str, feels: Feels, to: Place, by_cook: Bool) -> Bool {
  if typed.contains(",") or not @namesakes(@real, typed, -1).is_empty() { return false }
  if feels is :like(pick) and @last_place(@picked(pick)) is none { return false }
  said: Int? = match feels {
    :like(pick) => @jars[@picked(pick)].group
    :nothing_else => @new_group()
    :not_sure => none
  }

  // Only she can say that a replacement has left a group of hers, or settle a doubt.
  usual = (@expected[0] + @expected[1]).map(it => @jars[it.jar])
  replaced_groups = usual.filter(it => sounds_like(it.name, typed)).filter_map(it => it.group)
  leaves_a_group =
    replaced_groups.any(group => said != group and usual.count(it => it.group == group) > 1)
  was_in_doubt = usual.any(it => sounds_like(it.name, typed) and it.group is none)
  group = if (leaves_a_group or was_in_doubt) and not by_cook { none } else { said }

  hers = @namesakes(@expected, typed, -1).map(it => it.name)
  name = hers.first_where(it => it.lower_ascii() == typed.lower_ascii())
    else hers.first()
    else Text(typed)
  @jars.push(Jar { id, name, group })
  is_added = @report(@jars.size - 1, to, by_cook)
  if not is_added { _ = @jars.pop() }
  is_added
}

fn Model.put(edit self, jar: Int, row: Int, position: Int, by_cook: Bool) -> Bool {
  from = place_in(@real, jar) else return false
  @move(jar, Place { row, position, is_empty: from.is_empty }, by_cook)
}

fn Model.put_back(edit self, jar: Int, to: Place, by_cook: Bool) -> Bool {
  is_gone = place_in(@real, jar) is none and place_in(@expected, jar) is not none
  name = @jars[jar].name
  is_free = not @namesakes(@real, name, jar).any(it => @is_same_thing(it.name, name))
  is_gone and is_free and @move(jar, to, by_cook)
}

fn Model.move(edit self, jar: Int, to: Place, by_cook: Bool) -> Bool {
  is_moved = @report(jar, to, by_cook)
  if is_moved { @jars[jar].has_been_moved = true }
  is_moved
}

fn Model.rename(edit self, jar: Int, name: Str) -> Bool {
  if place_in(@real, jar) is none { return false }
  if @jars[jar].name == name { return true }
  if name.contains(",") { return false }
  if [@real, @expected].any(rows => not @namesakes(rows, name, jar).is_empty()) { return false }
  @jars[jar].name = name
  @outdate_pages()
  true
}

// The chosen jars get a group of their own. If `with_their_groups`, so does whatever was like them.
fn Model.regroup(edit self, chosen: [Int], with_their_groups: Bool) -> Bool {
  if chosen.any(jar => place_in(@real, jar) is none) { return false }
  (old_groups, group) = (chosen.filter_map(jar => @jars[jar].group), @new_group())
  for index, edit each_jar in @jars {
    is_alike = with_their_groups and each_jar.group is some(it) and old_groups.has(it)
    if is_alike or chosen.has(index) { each_jar.group = group }
  }

  @outdate_pages()
  true
}

fn Model.accept(edit self, page: Page) -> Bool {
  if page.is_outdated or page.changes_since > 20 { return false }
  @expected = page.shown
  @outdate_pages()
  true
}

fn Model.accept_shelf(edit self, page: Page, row: Int) -> Bool {
  arrived = page.shown[row].any(it => place_in(@expected, it.jar)?.row == 1 - row)
  left = @expected[row].any(it => place_in(page.shown, it.jar)?.row == 1 - row)
  if arrived or left { return false }
  var rows = copy @expected
  rows[row] = page.shown[row]
  @accept(Page { ..page, shown: rows })
}

fn Model.outdate_pages(edit self) {
  for _, edit page in @pages { page.is_outdated = true }
}

fn Model.new_group(edit self) -> Int {
  @next_group += 1
  @next_group
}

// The newest jars come first, since generated numbers tend to be small.
fn Model.picked(self, pick: Pick) -> Int { @jars.size - 1 - pick % @jars.size }

fn Model.id_of(self, pick: Pick) -> Int { @jars[@picked(pick)].id }

fn Model.last_place(self, jar: Int) -> Place? {
  if place_in(@real, jar) is some(place) { place } else { place_in(@expected, jar) }
}

// ## What the model says that she should hear

const ordinals: List<Text> = [
  "first", "second", "third", "fourth", "fifth", "sixth", "seventh", "eighth", "ninth", "tenth",
]

fn nth(position: Int) -> Text { "{ordinals[position - 1]} from the left" }

fn with_capital(name: Str) -> Text { name[..1].upper_ascii() + name[1..] }

// The certain ones come first.
fn Model.warnings(self) -> List<Text> {
  var certain = List<Text>(), uncertain = List<Text>()
  for row, stood in @real {
    for index, it in stood {
      (found, usual) = (@jars[it.jar], @jars[(@expected[row].get(index) else continue).jar])
      if @is_same_thing(found.name, usual.name) { continue }
      swap = "Shelf {row}, {nth(index + 1)}, now holds {found.name} instead of {usual.name}."
      groups = [usual.group] + @replacements(@expected[row][index].jar).map(new => new.group)
      if found.group is not none and groups.has(found.group) {
        certain.push("{swap} They feel alike. {@directions(usual.name, row)}")
      } else if found.group is none or groups.has(none) {
        uncertain.push("{swap} They may feel alike. {@directions(usual.name, row)}")
      }
    }
  }

  certain + uncertain
}

// The new jars with that one's name, wherever they stand. There are none unless it's gone.
fn Model.replacements(self, jar: Int) -> List<Jar> {
  if place_in(@real, jar) is not none { return [] }
  (@real[0] + @real[1])
    .filter(it => place_in(@expected, it.jar) is none)
    .map(it => @jars[it.jar])
    .filter(it => @is_same_thing(it.name, @jars[jar].name))
}

fn Model.directions(self, name: Str, from_row: Int) -> Text {
  for row, stood in @real {
    index = stood.find_where(it => @is_same_thing(@jars[it.jar].name, name) and not it.is_empty)
      else continue
    shelf = if row == from_row { "" } else { "on Shelf {row}, " }
    return "Look for {name} {shelf}{nth(index + 1)}."
  }

  "You're out of {name}."
}

// What she's told about a jar under one shelf's heading. `verb` is "moved" or "shifted".
fn Model.sentence(self, jar: Int, row: Int, verb: Str) -> Text? {
  (usual, place, name) = (place_in(@expected, jar), place_in(@real, jar), @jars[jar].name)
  if usual == place or (usual?.row != row and place?.row != row) { return none }
  title = with_capital(name)
  now = place
    else return "{title} ran out. The container that was {nth((try usual).position)} is gone."
  here = nth(now.position)
  was = usual
    else return "New: {name}, {here}. {@feel_of(jar)}{if now.is_empty { " The container is empty." } else { "" }}"
  if (was.row, was.position) == (now.row, now.position) {
    if now.is_empty {
      return "{title} ran out. The empty container is still {here}."
    }

    return "Refilled: {name}, still {here}."
  }

  path = if now.row != row {
    "away to Shelf {now.row}, {here}"
  } else if was.row != row {
    "here from Shelf {was.row}, to {here}"
  } else {
    "from {ordinals[was.position - 1]} to {here}"
  }

  if was.is_empty == now.is_empty { return "{title} {verb} {path}." }
  "{title} {verb} {path}. The container {if now.is_empty { "is empty" } else { "has been refilled" }}."
}

fn Model.feel_of(self, jar: Int) -> Text {
  group = @jars[jar].group else return "Check what the container feels like."
  var names = List<Text>()
  for it in @real[0] + @real[1] {
    if it.jar != jar and @jars[it.jar].group == group { names.push(@jars[it.jar].name) }
  }

  if names.size > 3 { names = [names[0], names[1], "{names.size - 2} others"] }
  last = names.pop() else return "The container feels like nothing else on your shelves."
  "The container feels like {names.join(", ")}{if names.is_empty() { "" } else { " and " }}{last}."
}

// What's gone is told by its old place, so it mustn't follow what's there now. And what was added
// or moved comes before what it shifted. One that's still in its place may come at any point.
fn turn_of(sentence: Str) -> Int? {
  if sentence.contains(" still ") { return none }
  if sentence.ends_with(" is gone.") { 0 } else if sentence.contains(" shifted ") { 2 } else { 1 }
}

// ## How the model puts things back

// Where a jar on the shelves belongs. It's none for a new one that replaces nothing.
fn Model.home(self, jar: Int) -> Place? {
  if place_in(@expected, jar) is some(usual) { return usual }
  replaced = (@expected[0] + @expected[1])
    .filter(
      it => place_in(@real, it.jar) is none and @is_same_thing(@jars[it.jar].name, @jars[jar].name)
    )
    .filter_map(it => place_in(@expected, it.jar))
  replaced.min_by(place => place.row != place_in(@real, jar)?.row)
}

// What belongs in each spot of a shelf. It's none where there's a gap.
fn Model.belonging(self, row: Int) -> List<Int?> {
  List.filled_by(@expected[row].size, index => {
    (@real[0] + @real[1]).first_where(
      it => @home(it.jar) is some(home) and home.row == row and home.position == index + 1
    )?.jar
  })
}

fn Model.is_in_order(self, row: Int) -> Bool {
  homes = @real[row].map(it => @home(it.jar).map(home => (home.row, home.position)))
  count = @expected[row].size
  homes.size >= count
    and homes == List.filled_by(homes.size, i => if i < count { some((row, i + 1)) } else { none })
}

// Tries every choice of jars to leave alone. `wanted` is hers in order, and then the new ones.
fn Model.left_alone(self, row: Int, wanted: [Int]) -> List<Int> {
  var best = List<Int>()
  for choice in 0..(1 << wanted.size) {
    chosen =
      wanted.filter(jar => (choice >> (wanted.size - 1 - (wanted.find(jar) else never))) & 1 == 1)
    stand_in_order = @real[row].map(it => it.jar).filter(jar => chosen.has(jar)) == chosen
    if stand_in_order and chosen.size >= best.size { best = chosen }
  }

  best
}

// Moves a jar to just after another, or to the left end, and says so.
fn Model.move_after(self, edit rows: Rows, jar: Int, row: Int, left: Int?) -> Text {
  from = place_in(rows, jar) else never
  _ = rows[from.row].remove(from.position - 1)
  position = if left is some(it) { (place_in(rows, it) else never).position + 1 } else { 1 }
  rows[row].insert(position - 1, Stood { jar })
  after = if left is some(it) { ", after {@jars[it].name}" } else { "" }
  "Move {@jars[jar].name} from Shelf {from.row}, {nth(from.position)}, to Shelf {row}, {nth(position)}{after}."
}

// Its shelves never fill up, and never need more than ten steps.
fn Model.how_to_put_back(self) -> List<Text> {
  var rows = copy @real, steps = List<Text>(), gaps = List<Text>()
  for row in 0..2 {
    belonging = @belonging(row)
    for index, jar in belonging {
      if jar is not none { continue }
      name = @jars[@expected[row][index].jar].name
      gaps.push(
        "Shelf {row} can't be put back while {name} is gone. If you have its container, put it back empty."
      )
    }

    (hers, here) = (belonging.filter_map(jar => jar), @real[row].map(it => it.jar))
    wanted = hers + here.filter(jar => @home(jar) is none)
    has_gap = hers.size < belonging.size
    staying = if has_gap { here } else { @left_alone(row, wanted) }
    for index, jar in wanted {
      if staying.has(jar) { continue }
      left = if index >= hers.size {
        rows[row].last_where(it => it.jar != jar)?.jar
      } else {
        hers.get(index - 1)
      }

      steps.push(@move_after(edit rows, jar, row, left))
    }
  }

  steps + gaps
}

// ## Taking each step in both

type Both { kitchen: Kitchen, model: Model }

// Salt, sugar and citric acid feel alike, and so do tea and cocoa. The acid's name was saved when a
// comma was allowed. So were any twins, when a closing period made another name.
fn Both.new(has_twins: Bool) -> Both {
  var listed: List<(ContainerName, Int)> = [
    ("salt", 1), ("sugar", 1), ("tea", 2), ("acid, citric", 1), ("cocoa", 2), ("flour", 3),
  ]
  if has_twins {
    listed[1].0 = "salt."
    listed[5].0 = "Tea."
  }

  rows: Rows = List.filled_by(2, row => List.filled_by(3, i => Stood { jar: row * 3 + i }))
  var shelves = Arrangement {}
  for row, stood in rows {
    containers = stood.map(it => jar(it.jar, listed[it.jar].0, :group(listed[it.jar].1)))
    shelves.shelves[row] = Shelf { name: "Shelf {row}", containers }
  }

  jars = List.filled_by(6, id => Jar { id, name: listed[id].0, group: listed[id].1 })
  Both {
    kitchen: Kitchen { normal: shelves, current: shelves, revision: 100 },
    model: Model { jars, real: rows, expected: rows },
  }
}

// As in a mutation, nothing is kept of an edit that's refused.
fn Both.expect_outcome<E>(edit self, is_possible: Bool, make_edit: fn(edit Kitchen) fails E) {
  var edited = copy @kitchen
  make_edit(edit edited) catch _ {
    expect not is_possible
    return
  }

  expect is_possible
  @kitchen = edited
  @model.requests = @model.requests.filter(row => not @model.is_in_order(row))
}

fn Both.expect_recorded(edit self, is_possible: Bool, change: Change, by_cook: Bool) {
  @expect_outcome(is_possible, it => {
    // Each has a visit to itself, so that none reaches the limit on its changes.
    it.visits.clear()
    _ = if by_cook {
      it.record_own(change)
    } else {
      it.record_for_visitor("ann", "Ann", Moment.epoch(), change)
    }
  })
}

fn Both.set_empty(edit self, pick: Pick, is_empty: Bool, by_cook: Bool) {
  (jar, id) = (@model.picked(pick), @model.id_of(pick))
  to = place_in(@model.real, jar).map(place => Place { ..place, is_empty })
  change: Change = if is_empty { :empty(id) } else { :refill(id) }
  @expect_recorded(@model.report(jar, to, by_cook), change, by_cook)
}

fn Both.add(edit self, name: ContainerName, feels: Feels, row: Int, position: Int, by_cook: Bool) {
  likeness: Likeness = match feels {
    :like(pick) => :like(@model.id_of(pick))
    :nothing_else => :nothing_else
    :not_sure => :not_sure
  }

  to = Place { row, position, is_empty: false }
  is_possible = @model.add(@kitchen.revision + 1, name, feels, to, by_cook)
  @expect_recorded(is_possible, :add(name, likeness, spot(row, position)), by_cook)
}

fn Both.take_step(edit self, step: Step) {
  match step {
    :add(word, feels, row, position, by_cook) => @add(words[word], feels, row, position, by_cook)
    :replace(pick, feels, row, position, by_cook) => {
      was = @model.jars[@model.picked(pick)].name.upper_ascii()
      retyped = if position % 2 == 0 { was } else { was.strip_suffix(".") else "{was}." }
      name = ContainerName.of(retyped) else never
      @take_step(:use_up(pick, false))
      @add(name, feels, row, position, by_cook)
    }
    :put(pick, row, position, by_cook) => {
      is_possible = @model.put(@model.picked(pick), row, position, by_cook)
      @expect_recorded(is_possible, :move(@model.id_of(pick), spot(row, position)), by_cook)
      if is_possible { @expect_verb(@model.picked(pick), "moved") }
    }
    :put_back(pick, row, position, is_empty, by_cook) => {
      (jar, id) = (@model.picked(pick), @model.id_of(pick))
      is_possible = @model.put_back(jar, Place { row, position, is_empty }, by_cook)
      @expect_recorded(is_possible, :put_back(id, spot(row, position), is_empty), by_cook)
      if is_possible { @expect_verb(jar, "moved") }
    }
    :use_up(pick, by_cook) => {
      is_possible = @model.report(@model.picked(pick), none, by_cook)
      @expect_recorded(is_possible, :remove(@model.id_of(pick)), by_cook)
    }
    :set_empty(pick, is_empty, by_cook) => @set_empty(pick, is_empty, by_cook)
    :empty_and_refill_nine_times(pick) => for turn in 0..18 {
      @set_empty(pick, turn % 2 == 0, false)
    }
    :rename(pick, word) => {
      (id, is_possible) = (@model.id_of(pick), @model.rename(@model.picked(pick), words[word]))
      @expect_outcome(is_possible, it => listing.rename_container(edit it, id, words[word]))
    }
    :note_alike(one, other) => {
      ids = Set.of([@model.id_of(one), @model.id_of(other)])
      chosen = [@model.picked(one), @model.picked(other)]
      is_possible = ids.size == 2 and @model.regroup(chosen, true)
      @expect_outcome(is_possible, it => listing.note_alike(edit it, ids))
    }
    :note_distinct(pick) => {
      (id, is_possible) = (@model.id_of(pick), @model.regroup([@model.picked(pick)], false))
      @expect_outcome(is_possible, it => listing.note_distinct(edit it, id))
    }
    :load_report(tab) => {
      @model.pages[tab] = Page { revision: @kitchen.revision, shown: @model.real }
    }
    :accept_report(tab) => {
      page = copy @model.pages.get(tab) else return
      @expect_outcome(@model.accept(page), it => it.accept(page.revision))
    }
    :accept_shelf(tab, row) => {
      page = copy @model.pages.get(tab) else return
      is_possible = @model.accept_shelf(page, row)
      @expect_outcome(is_possible, it => { _ = it.accept_shelf(page.revision, row) })
    }
    :load_and_accept_shelf(row) => {
      @take_step(:load_report(0))
      @take_step(:accept_shelf(0, row))
    }
    :ask(row) => if not @model.requests.has(row) {
      is_possible = not @model.is_in_order(row)
      if is_possible { @model.requests.push(row) }
      @expect_outcome(is_possible, it => { _ = make_request(edit it, row) })
    }
    :withdraw(row) => if @model.requests.has(row) {
      @model.requests.retain(it => it != row)
      _ = drop_request(edit @kitchen, row)
    }
    :do_first_step(by_cook) => {
      first = putting_back(@kitchen.normal, @kitchen.current).steps.first() else return
      (jar, left) =
        (@model.jars.find_where(it => it.id == first.id) else never, @model.how_to_put_back())
      expect @model.put(jar, first.to.shelf_id, first.to.position, by_cook)
      @expect_recorded(true, :move(first.id, first.to), by_cook)
      expect @model.how_to_put_back() == left[1..]
    }
  }
}

fn Both.expect_verb(self, jar: Int, verb: Str) {
  shelves = findings(@kitchen.normal, @kitchen.current).shelves
  for row in 0..2 {
    sentence = @model.sentence(jar, row, verb) else continue
    expect shelves.any(shelf => shelf.id == row and shelf.sentences.has(sentence))
  }
}

fn Both.expect_rows(self, arrangement: Arrangement, rows: Rows) {
  for row, stood in rows {
    expect arrangement.row(row).map(it => (it.id, Text(it.name), it.is_empty))
      == stood.map(it => (@model.jars[it.jar].id, @model.jars[it.jar].name, it.is_empty))
  }
}

fn Both.expect_to_agree(self) {
  @expect_rows(@kitchen.normal, @model.expected)
  @expect_rows(@kitchen.current, @model.real)

  found = findings(@kitchen.normal, @kitchen.current)
  expect found.mix_ups == @model.warnings()
  jars = List.filled_by(@model.jars.size, jar => jar)
  for row in 0..2 {
    told = found.shelves.filter(shelf => shelf.id == row).flat_map(shelf => shelf.sentences)
    expect told.map(it => it.replace(" shifted ", " moved ")).sorted()
      == jars.filter_map(jar => @model.sentence(jar, row, "moved")).sorted()

    turns = told.filter_map(turn_of)
    expect turns == turns.sorted()
  }

  for jar in jars {
    if not @model.jars[jar].has_been_moved { @expect_verb(jar, "shifted") }
  }

  count = jars.count(jar => place_in(@model.expected, jar) != place_in(@model.real, jar))
  expect found.summary.contains(if count == 0 { "Nothing is" } else { "{count} container" })

  expect @kitchen.requests == @model.requests
  how = putting_back(@kitchen.normal, @kitchen.current)
  expect how.steps.map(it => it.sentence) + how.notes == @model.how_to_put_back()
  expect out_of_order(@kitchen.normal, @kitchen.current)
    == [0, 1].filter(row => not @model.is_in_order(row))
}

fn take_steps(steps: [Step], has_twins: Bool = false) {
  var both = Both(has_twins)
  for step in steps {
    both.take_step(step)
    both.expect_to_agree()
  }
}

test "any series of changes, notes and acceptances agrees with the model" (steps: List<Step>) {
  take_steps(steps)
}

// Generated lists tend to be short, and some states take many steps to reach.
test "so does a long series" (steps: [Step; 40]) { take_steps(steps) }

test "and one in a kitchen that was saved with names that sound the same" (steps: [Step; 20]) {
  take_steps(steps, has_twins: true)
}
