// The largest kitchen that the limits allow, and the longest names.
import test_tabs { css }
import server/scenarios { kill, start }
import ./arrangement { ContainerName }
import ./main { play }
import ./report
import ./shelves
import ./testing/scenes {
  accepting, adding, asking, findings_of, helper_of, id_of, moving, new_cook, note_alike_by_name,
  removing, report_of,
}

fn long_name(shelf: Int, position: Int) -> Text { "{shelf}-{position}".pad_end(40, 'W') }

test "thirty full shelves survive a restart with twenty reports still open" with scenarios {
  set_time_limit(2m)
  play(() => {
    mara = new_cook("Mara")
    for shelf in 0..30 {
      names = List.filled_by(30, position => long_name(shelf, position))
      mara.send(Server.shelves.add("Shelf {shelf}", names.join(",")))
    }

    ann = helper_of(mara, "Ann")
    _ = ann.send(moving(mara, long_name(0, 0), "Shelf 0", 30))
    loaded = report_of(mara).changes.revision
    for shelf in 1..=20 {
      _ = ann.send(moving(mara, long_name(shelf, 0), "Shelf {shelf}", 30))
    }

    kill()
    start([])
    mara.send(Server.report.accept(loaded))
    expect findings_of(mara).summary == "600 containers are not as you expect."

    for shelf in 1..=20 { mara.send(asking(mara, "Shelf {shelf}")) }
    expect report_of(mara).changes.step_count == 20 and report_of(mara).requests.size == 20
    expect mara.send(Server.shelves.mine()).putting_back.notes == ["And 10 more."]

    mara.send(accepting(mara, "Shelf 20"))
    expect findings_of(mara).summary == "570 containers are not as you expect."
    expect report_of(mara).changes.step_count == 19 and report_of(mara).requests.size == 19

    expect mara.send(moving(mara, long_name(1, 1), "Shelf 1", 3)).is_waiting
    expect not mara.send(moving(mara, long_name(29, 1), "Shelf 29", 3)).is_waiting
    _ = ann.send(removing(mara, long_name(28, 0)))
    retyped = ContainerName.of(long_name(28, 0).lower_ascii()) else never
    _ = ann.send(adding(mara, retyped, :not_sure, "Shelf 28", 2))
    expect findings_of(mara).mix_ups.size == 2
  })
}

test "long names don't push any screen off a small phone" with scenarios, test_tabs {
  set_time_limit(2m)
  play(() => {
    (mara, shelf) = (new_cook("M".repeat(60)), "W".repeat(40))
    (first, second) = (long_name(0, 1), long_name(0, 2))
    mara.send(Server.shelves.add(shelf, "{first}, {second}"))
    note_alike_by_name(mara, [first, second])
    ann = helper_of(mara, "A".repeat(60))
    _ = ann.send(moving(mara, first, shelf, 2))
    if each(false, true) { mara.send(asking(mara, shelf)) }

    (cook_tab, visit_tab) = (mara.open_tab("/"), ann.open_tab("/"))
    cook_tab.resize(340, 700)
    for path in ["/", "/shelves", "/alike", "/people", "/history"] {
      cook_tab.visit(path)
      expect not cook_tab.overflows_horizontally(css("html"))
    }

    visit_tab.resize(340, 700)
    for path in ["/kitchens", "/kitchens/{id_of(mara)}"] {
      visit_tab.visit(path)
      expect not visit_tab.overflows_horizontally(css("html"))
    }
  })
}
