// Names that sound the same are the same, unless a kitchen was saved with both.
import calls { Edit }
import test_tabs { role }
import unicode
import server/scenarios { TestClient }
import ./arrangement { ContainerName, Shelf, ShelfName }
import ./change { Change, Likeness }
import ./findings { findings }
import ./kitchen { Kitchen }
import ./listing
import ./main { play }
import ./order { out_of_order }
import ./putting_back { putting_back }
import ./report
import ./shelves
import ./state { may_save }
import ./testing/samples { baking, flour, jar, names_on, sample_kitchen, spot }
import ./testing/scenes {
  adding, findings_of, mara_and_ann, moving, note_alike_by_name, removing, report_of, spot_on,
}
import ./testing/tabs { find_in }

fn replace_spice(
  cook: TestClient,
  helper: TestClient,
  listed: Str,
  typed: ContainerName,
  likeness: Likeness,
  position: Int,
) {
  _ = helper.send(removing(cook, listed))
  _ = helper.send(adding(cook, typed, likeness, "Spices", position))
}

fn has_no_warning_or_gap(cook: TestClient) -> Bool {
  findings_of(cook).mix_ups.is_empty()
    and cook.send(Server.shelves.mine()).putting_back.notes.is_empty()
}

test "a name with the other kind of apostrophe is a replacement, and keeps her note in doubt"
    with scenarios {
  play(() => {
    (mara, ann) = mara_and_ann()
    mara.send(Server.shelves.add("Spices", "za'atar, cumin"))
    note_alike_by_name(mara, ["za'atar", "cumin"])
    replace_spice(mara, ann, "za'atar", "za’atar", :nothing_else, 1)
    expect has_no_warning_or_gap(mara)
    expect findings_of(mara).shelves[0].sentences[1]
      == "New: za'atar, first from the left. Check what the container feels like."

    mara.send(Server.report.accept(report_of(mara).changes.revision))
    _ = ann.send(moving(mara, "cumin", "Spices", 1))
    expect findings_of(mara).mix_ups.map(it => it.contains("They may feel alike.")) == [true, true]
  })
}

test "a closing period, a repeated space or a zero-width space makes no other name" with scenarios {
  play(() => {
    (mara, ann) = mara_and_ann()
    mara.send(Server.shelves.add("Spices", "pepper, cumin, paprika."))
    replace_spice(mara, ann, "paprika.", "paprika", :not_sure, 3)
    expect has_no_warning_or_gap(mara)

    _ = ann.send(adding(mara, "brown sugar", :not_sure, "Baking", 5))
    expect ann.send(adding(mara, "brown  sugar", :not_sure, "Baking", 6)) fails e
      and e.message.starts_with("There's already brown sugar at Baking, fifth from the left.")
    for name in [ContainerName("FLOUR"), ContainerName("flour\u{200b}")] {
      expect ann.send(adding(mara, name, :not_sure, "Baking", 6)) fails e
        and e.message.starts_with("There's already flour at Baking, first from the left.")
    }

    expect mara.send(Server.shelves.add("drinks", "")) fails e
      and e.message == "You already have a shelf called drinks."
    expect mara.send(Server.shelves.add("Drinks.", "")) fails e
      and e.message == "You already have a shelf called Drinks.."
    _ = ann.send(adding(mara, "brownsugar", :not_sure, "Baking", 6))
  })
}

test "a shelf can take another spelling of its own name, which outdates her report" with scenarios {
  play(() => {
    (mara, ann) = mara_and_ann()
    _ = ann.send(moving(mara, "salt", "Baking", 2))
    (loaded, drinks) = (report_of(mara).changes.revision, spot_on(mara, "Drinks", 1).shelf_id)
    expect mara.send(Server.shelves.rename(drinks, Edit.of("Drinks", "drinks."))) == "drinks."
    expect mara.send(Server.report.accept(loaded)) fails e
      and e.message == "This report is out of date, so nothing was accepted. Load the new one."
    expect mara.send(Server.shelves.rename(drinks, Edit.of("drinks.", "BAKING"))) fails e
      and e.message == "You already have a shelf called BAKING."
  })
}

// ## Any way of typing a name, wherever names are compared

type Apostrophe = straight | right | left | modifier
type Invisible = nothing | zero_width_space | no_break | word_joiner

data Typing {
  is_in_capitals: Bool,
  apostrophe: Apostrophe,
  spaces: Int where 1 <= it <= 3,
  period: Bool,
  invisible: Invisible,
  invisible_at: u8,
}

fn Typing.of(self, name: Str) -> Text {
  cased = if @is_in_capitals { unicode.upper(name) } else { Text(name) }
  spaced =
    cased.replace("'", ["'", "’", "‘", "ʼ"][Int(@apostrophe)]).replace(" ", " ".repeat(@spaces))
  typed = if @period { "{spaced}." } else { spaced }
  start = typed.first_bytes(Int(@invisible_at) % (typed.size + 1))
  "{start}{["", "\u{200b}", "\u{feff}", "\u{2060}"][Int(@invisible)]}{typed[start.size..]}"
}

const spice = "piment d'espelette séché"

test "however two people type a name, it's the same name" (hers: Typing, theirs: Typing) {
  var kitchen = sample_kitchen()
  listing.add_shelf(edit kitchen, ShelfName.of(hers.of("Mara's rack")) else never, hers.of(spice))
  rack = kitchen.current.shelves.keys()[2]
  shelf_name = ShelfName.of(theirs.of("Mara's rack")) else never
  (name, id) = (ContainerName.of(theirs.of(spice)) else never, kitchen.current.row(rack)[0].id)
  listing.note_alike(edit kitchen, Set.of([id, flour.id]))

  var refused = copy kitchen
  expect listing.rename_shelf(edit refused, baking, shelf_name) fails _
  expect listing.rename_container(edit refused, flour.id, name) fails _
  expect refused.record_own(:add(name, :not_sure, spot(baking, 1))) fails _
  expect listing.add_shelf(edit refused, shelf_name, "") fails _
  expect listing.add_shelf(edit refused, "Tins", name) fails _

  _ = kitchen.record(:remove(id))
  expect listing.rename_container(edit kitchen, flour.id, name) fails e
    and e.message.contains("ran out")
  _ = kitchen.record_for_visitor(
    "ann",
    "Ann",
    Moment.epoch(),
    :add(name, :nothing_else, spot(rack, 1)),
  )
  expect kitchen.current.row(rack)[0].feel is :unknown
  expect findings(kitchen.normal, kitchen.current).mix_ups == []
  expect putting_back(kitchen.normal, kitchen.current).notes == []
  expect kitchen.record(:put_back(id, spot(baking, 1), false)) fails _
}

test "any other difference makes another name" {
  var kitchen = sample_kitchen()
  listing.add_shelf(edit kitchen, "Rack", "st. john's wort")
  other = each(
    "st john's wort",
    "st. johns wort",
    "st.john's wort",
    "st. john's wort..",
    "st. john`s wort",
  )
  listing.add_shelf(edit kitchen, "Tins", other)
}

test "she finds a container however its name is typed" (hers: Typing, sought: Typing)
    with scenarios, test_tabs {
  play(() => {
    (mara, _) = mara_and_ann()
    mara.send(Server.shelves.add("Spices", hers.of(spice)))
    tab = mara.open_tab("/shelves")
    expect find_in(tab, sought.of(spice)).ends_with(": Spices, first from the left.")

    tab.click("Alike")
    tab.type("Containers that feel alike", sought.of(spice))
    expect tab.count(role(:option)) == 1
  })
}

// ## A kitchen that was saved with twins

const twin_shelf = 3
const straight = jar(31, "za'atar", :group(31))
const curly = jar(32, "za’atar", :group(31))

// The two feel alike. The shelf's name has a twin too.
fn kitchen_with_twins() -> Kitchen {
  var kitchen = sample_kitchen()
  kitchen.current.shelves[twin_shelf] = Shelf {
    name: "Spice shelf.",
    containers: [straight, curly, jar(33, "sumac")],
  }

  kitchen.normal = kitchen.current
  kitchen
}

fn by_cook<E>(edit kitchen: Kitchen, make_edit: fn(edit Kitchen) fails E) {
  was = copy kitchen
  make_edit(edit kitchen)
  expect may_save("mara", was, kitchen, "You accepted the shelves as normal.")
}

fn by_ann(edit kitchen: Kitchen, change: Change) {
  was = copy kitchen
  words = kitchen.record_for_visitor("ann", "Ann", Moment.epoch(), change)
  expect may_save("ann", was, kitchen, "Ann {words}.")
}

test "twins can be moved, used up and renamed, and she can accept and list shelves" {
  var kitchen = kitchen_with_twins()
  by_cook(edit kitchen, it => listing.add_shelf(edit it, "Tins", "tea"))
  by_cook(edit kitchen, it => listing.rename_shelf(edit it, twin_shelf, "Spice shelf."))
  by_ann(edit kitchen, :move(straight.id, spot(twin_shelf, 3)))
  by_ann(edit kitchen, :move(curly.id, spot(twin_shelf, 2)))
  expect names_on(kitchen.current, twin_shelf) == "sumac, za’atar, za'atar"

  (used, left) = each((straight.id, curly.id), (curly.id, straight.id))
  by_ann(edit kitchen, each(Change.remove(used), Change.empty(used)))
  by_cook(edit kitchen, it => it.accept(it.revision))
  by_cook(edit kitchen, it => listing.add_shelf(edit it, "Drinks", "coffee"))
  by_cook(edit kitchen, it => listing.rename_container(edit it, left, "spare za'atar"))
  expect kitchen.normal.find(left)?.container.name == "spare za'atar"
}

test "twins that swap are still a mix-up, and she's sent to the right one" {
  var kitchen = kitchen_with_twins()
  by_ann(edit kitchen, :move(curly.id, spot(twin_shelf, 1)))
  expect findings(kitchen.normal, kitchen.current).mix_ups == [
    "Spice shelf., first from the left, now holds za’atar instead of za'atar. They feel alike. Look for za'atar second from the left.",
    "Spice shelf., second from the left, now holds za'atar instead of za’atar. They feel alike. Look for za’atar first from the left.",
  ]
}

test "a twin that's gone can be put back beside the other, but no more can be added" {
  var kitchen = kitchen_with_twins()
  by_ann(edit kitchen, :remove(straight.id))
  expect findings(kitchen.normal, kitchen.current).mix_ups == [
    "Spice shelf., first from the left, now holds za’atar instead of za'atar. They feel alike. You're out of za'atar.",
  ]
  expect kitchen.record(:add(each("za'atar", "zaʼatar"), :not_sure, spot(baking, 1))) fails e
    and e.message.starts_with("There's already za’atar")

  by_ann(edit kitchen, :put_back(straight.id, spot(twin_shelf, 1), false))
  expect findings(kitchen.normal, kitchen.current).summary == "Nothing is reported out of place."
}

test "of two new twins, only the one that's spelled like hers replaces it" {
  var kitchen = kitchen_with_twins()
  kitchen.normal.shelves[twin_shelf].containers = [jar(30, "za’atar"), jar(33, "sumac")]
  how = putting_back(kitchen.normal, kitchen.current)
  expect how.notes == [] and how.steps.map(it => it.id) == [straight.id]
  by_ann(edit kitchen, :move(straight.id, how.steps[0].to))
  expect putting_back(kitchen.normal, kitchen.current).steps == []
  expect out_of_order(kitchen.normal, kitchen.current) == []
}
