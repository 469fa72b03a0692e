import calls { Seen }
import test_tabs { css }
import server/scenarios { wait }
import ./door
import ./main { play }
import ./report
import ./testing/scenes {
  container_id, cook_with_shelves, emptying, helper_of, id_of, report_of, reporting,
}
import ./visits

test "the history tells who did what and when, and the report has the latest"
    with scenarios, test_tabs {
  play(() => {
    mara = cook_with_shelves()
    (ann, bo, kitchen) = (helper_of(mara, "Ann"), helper_of(mara, "Bo"), id_of(mara))
    ann.send(Server.visits.check_in(kitchen))
    _ = ann.send(emptying(mara, "salt"))
    ann.send(Server.visits.check_out(kitchen, 1))
    wait(2h)
    bo.send(Server.visits.check_out(kitchen, 0))
    mara.send(Server.report.accept(report_of(mara).changes.revision))
    _ = mara.send(reporting(mara, :refill(container_id(mara, "salt"))))

    expected: List<Text> = [
      "You refilled salt. Mar 1, 2027, 11:00 AM",
      "You accepted the shelves as normal. Mar 1, 2027, 11:00 AM",
      "Bo checked out, and confirmed that nothing changed. Mar 1, 2027, 11:00 AM",
      "Ann checked out after 1 change. Mar 1, 2027, 9:00 AM",
      "Ann used up salt, and left its container in place. Mar 1, 2027, 9:00 AM",
      "Ann checked in. Mar 1, 2027, 9:00 AM",
      "Bo joined your kitchen. Mar 1, 2027, 9:00 AM",
      "Ann joined your kitchen. Mar 1, 2027, 9:00 AM",
    ]
    tab = mara.open_tab("/")
    expect tab.texts(css(".events li")) == expected[..3]
    tab.click("History")
    expect tab.texts(css(".events li")) == expected
    expect ann.send(Server.history.page(none)) fails e and e.kind is :forbidden
  })
}

test "the second page starts where the first one ends" with scenarios, test_tabs {
  play(() => {
    mara = cook_with_shelves()
    for number in 1..=16 {
      mara.send(Server.door.note_guest("Guest {number}"))
      mara.send(Server.door.cross_off(Seen.of(report_of(mara).visitors[0])))
    }

    tab = mara.open_tab("/history")
    expect tab.count(css(".events li")) == 30
    tab.click("Older")
    expect tab.texts(css(".events li")) == [
      "You crossed off Guest 1, who hadn't checked out. Mar 1, 2027, 9:00 AM",
      "You noted that Guest 1 was here. Mar 1, 2027, 9:00 AM",
    ]
  })
}
