// Names that sound the same are the same, unless a kitchen was saved with both.
import test_tabs { css, role }
import unicode
import server/scenarios { TestClient }
import ./alike { note_alike_by_name }
import ./arrangement { ContainerName, ShelfName, baking, flour, spot }
import ./change { Likeness }
import ./done { mara_and_ann }
import ./findings { findings }
import ./kitchen { sample_kitchen }
import ./listing
import ./main { play }
import ./putting_back { putting_back }
import ./replacing { adding, removing }
import ./report { report_of }
import ./shelves
import ./visits { moving, reporting, spot_on }

fn replace_spice(
  cook: TestClient,
  helper: TestClient,
  listed: Str,
  typed: ContainerName,
  likeness: Likeness,
  position: Int,
) {
  _ = helper.send(removing(cook, listed))
  _ = helper.send(reporting(cook, :add(typed, likeness, spot_on(cook, "Spices", position))))
}

fn has_no_warning_or_gap(cook: TestClient) -> Bool {
  report_of(cook).changes.findings.mix_ups.is_empty()
    and cook.send(Server.shelves.mine()).putting_back.notes.is_empty()
}

test "a name with the other kind of apostrophe is a replacement, and keeps her note in doubt"
    with scenarios {
  play(() => {
    (mara, ann) = mara_and_ann()
    mara.send(Server.shelves.add("Spices", "za'atar, cumin"))
    note_alike_by_name(mara, ["za'atar", "cumin"])
    replace_spice(mara, ann, "za'atar", "za’atar", :nothing_else, 1)
    expect has_no_warning_or_gap(mara)
    expect report_of(mara).changes.findings.shelves[0].sentences[1]
      == "New: za'atar, first from the left. Check what the container feels like."

    mara.send(Server.report.accept(report_of(mara).changes.revision))
    _ = ann.send(moving(mara, "cumin", "Spices", 1))
    expect report_of(mara).changes.findings.mix_ups.map(it => it.contains("They may feel alike."))
      == [true, true]
  })
}

test "a closing period, a repeated space or a zero-width space makes no other name" with scenarios {
  play(() => {
    (mara, ann) = mara_and_ann()
    mara.send(Server.shelves.add("Spices", "pepper, cumin, paprika."))
    replace_spice(mara, ann, "paprika.", "paprika", :not_sure, 3)
    expect has_no_warning_or_gap(mara)

    _ = ann.send(adding(mara, "brown sugar", :not_sure, 5))
    expect ann.send(adding(mara, "brown  sugar", :not_sure, 6)) fails e
      and e.message.starts_with("There's already brown sugar at Baking, fifth from the left.")
    for name in [ContainerName("FLOUR"), ContainerName("flour\u{200b}")] {
      expect ann.send(adding(mara, name, :not_sure, 6)) fails e
        and e.message.starts_with("There's already flour at Baking, first from the left.")
    }

    expect mara.send(Server.shelves.add("drinks", "")) fails e
      and e.message == "You already have a shelf called drinks."
    expect mara.send(Server.shelves.add("Drinks.", "")) fails e
      and e.message == "You already have a shelf called Drinks.."
    _ = ann.send(adding(mara, "brownsugar", :not_sure, 6))
  })
}

// ## Any way of typing a name, wherever names are compared

type Apostrophe = straight | right | left | modifier
type Invisible = nothing | zero_width_space | no_break | word_joiner

data Typing {
  is_in_capitals: Bool,
  apostrophe: Apostrophe,
  spaces: Int where 1 <= it <= 3,
  period: Bool,
  invisible: Invisible,
  invisible_at: u8,
}

fn Typing.of(self, name: Str) -> Text {
  cased = if @is_in_capitals { unicode.upper(name) } else { Text(name) }
  spaced =
    cased.replace("'", ["'", "’", "‘", "ʼ"][Int(@apostrophe)]).replace(" ", " ".repeat(@spaces))
  typed = if @period { "{spaced}." } else { spaced }
  start = typed.first_bytes(Int(@invisible_at) % (typed.size + 1))
  "{start}{["", "\u{200b}", "\u{feff}", "\u{2060}"][Int(@invisible)]}{typed[start.size..]}"
}

const spice = "piment d'espelette séché"

test "however two people type a name, it's the same name" (hers: Typing, theirs: Typing) {
  var kitchen = sample_kitchen()
  listing.add_shelf(edit kitchen, ShelfName.of(hers.of("Mara's rack")) else never, hers.of(spice))
  rack = kitchen.current.shelves.keys()[2]
  shelf_name = ShelfName.of(theirs.of("Mara's rack")) else never
  (name, id) = (ContainerName.of(theirs.of(spice)) else never, kitchen.current.row(rack)[0].id)
  listing.note_alike(edit kitchen, Set.of([id, flour.id]))

  var refused = copy kitchen
  expect listing.rename_shelf(edit refused, baking, shelf_name) fails _
  expect listing.rename_container(edit refused, flour.id, name) fails _
  expect refused.record_own(:add(name, :not_sure, spot(baking, 1))) fails _
  expect listing.add_shelf(edit refused, shelf_name, "") fails _
  expect listing.add_shelf(edit refused, "Tins", name) fails _

  _ = kitchen.record(:remove(id))
  expect listing.rename_container(edit kitchen, flour.id, name) fails e
    and e.message.contains("ran out")
  _ = kitchen.record_for_visitor(
    "ann",
    "Ann",
    Moment.epoch(),
    :add(name, :nothing_else, spot(rack, 1)),
  )
  expect kitchen.current.row(rack)[0].feel is :unknown
  expect findings(kitchen.normal, kitchen.current).mix_ups == []
  expect putting_back(kitchen.normal, kitchen.current).notes == []
  expect kitchen.record(:put_back(id, spot(baking, 1), false)) fails _
}

test "any other difference makes another name" {
  var kitchen = sample_kitchen()
  listing.add_shelf(edit kitchen, "Rack", "st. john's wort")
  other = each(
    "st john's wort",
    "st. johns wort",
    "st.john's wort",
    "st. john's wort..",
    "st. john`s wort",
  )
  listing.add_shelf(edit kitchen, "Tins", other)
}

test "she finds a container however its name is typed" (hers: Typing, sought: Typing)
    with scenarios, test_tabs {
  play(() => {
    (mara, _) = mara_and_ann()
    mara.send(Server.shelves.add("Spices", hers.of(spice)))
    tab = mara.open_tab("/shelves")
    tab.type("Find a container", sought.of(spice))
    tab.click("Find")
    expect tab.has_text(css(".finder"), ": Spices, first from the left.")

    tab.click("Alike")
    tab.type("Containers that feel alike", sought.of(spice))
    expect tab.count(role(:option)) == 1
  })
}
