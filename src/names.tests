// Names that sound the same are the same, unless a kitchen was saved with both.
import server/scenarios { TestClient }
import ./alike { note_alike_by_name }
import ./arrangement { ContainerName }
import ./change { Likeness }
import ./done { mara_and_ann }
import ./main { play }
import ./replacing { adding, removing }
import ./report { report_of }
import ./shelves
import ./visits { moving, reporting, spot_on }

fn replace_spice(
  cook: TestClient,
  helper: TestClient,
  listed: Str,
  typed: ContainerName,
  likeness: Likeness,
  position: Int,
) {
  _ = helper.send(removing(cook, listed))
  _ = helper.send(reporting(cook, :add(typed, likeness, spot_on(cook, "Spices", position))))
}

fn has_no_warning_or_gap(cook: TestClient) -> Bool {
  report_of(cook).changes.findings.mix_ups.is_empty()
    and cook.send(Server.shelves.mine()).putting_back.notes.is_empty()
}

test "a name with the other kind of apostrophe is a replacement, and keeps her note in doubt"
    with scenarios {
  play(() => {
    (mara, ann) = mara_and_ann()
    mara.send(Server.shelves.add("Spices", "za'atar, cumin"))
    note_alike_by_name(mara, ["za'atar", "cumin"])
    replace_spice(mara, ann, "za'atar", "za’atar", :nothing_else, 1)
    expect has_no_warning_or_gap(mara)
    expect report_of(mara).changes.findings.shelves[0].sentences[1]
      == "New: za'atar, first from the left. Check what the container feels like."

    mara.send(Server.report.accept(report_of(mara).changes.revision))
    _ = ann.send(moving(mara, "cumin", "Spices", 1))
    expect report_of(mara).changes.findings.mix_ups.map(it => it.contains("They may feel alike."))
      == [true, true]
  })
}

test "a closing period, a repeated space or a zero-width space makes no other name" with scenarios {
  play(() => {
    (mara, ann) = mara_and_ann()
    mara.send(Server.shelves.add("Spices", "pepper, cumin, paprika."))
    replace_spice(mara, ann, "paprika.", "paprika", :not_sure, 3)
    expect has_no_warning_or_gap(mara)

    _ = ann.send(adding(mara, "brown sugar", :not_sure, 5))
    expect ann.send(adding(mara, "brown  sugar", :not_sure, 6)) fails e
      and e.message.starts_with("There's already brown sugar at Baking, fifth from the left.")
    for name in [ContainerName("FLOUR"), ContainerName("flour\u{200b}")] {
      expect ann.send(adding(mara, name, :not_sure, 6)) fails e
        and e.message.starts_with("There's already flour at Baking, first from the left.")
    }

    expect mara.send(Server.shelves.add("drinks", "")) fails e
      and e.message == "You already have a shelf called drinks."
    expect mara.send(Server.shelves.add("Drinks.", "")) fails e
      and e.message == "You already have a shelf called Drinks.."
    _ = ann.send(adding(mara, "brownsugar", :not_sure, 6))
  })
}
