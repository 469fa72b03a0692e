// An account may cause 2,000 history entries in a day.
import calls { Seen }
import tasks
import test_tabs { css }
import time
import server/scenarios { StoredRow, TestClient, kill, move_clock, start, stored_rows }
import ./door
import ./main { play }
import ./people
import ./report
import ./shelves
import ./testing/scenes {
  accepting, asking, cook_with_shelves, helper_of, id_of, invite_by_name, member_id, moving,
  report_of, spice_shelf, withdrawing,
}
import ./visiting
import ./visits

const refusal = "That's a lot for one day. Try again tomorrow."

fn check_in_often(helper: TestClient, cook: TestClient, times: Int) {
  check_in = Server.visits.check_in(id_of(cook))
  for _ in 0..times { helper.send(check_in) }
}

// This leaves out the store's own tables, where it keeps each reply in case a call is repeated.
fn saved_rows() -> List<StoredRow> {
  stored_rows().filter(row => not row.table.starts_with("kit_"))
}

test "after 2,000 entries a helper can only check out, in any kitchen, until midnight UTC"
    with scenarios {
  set_time_limit(5m)
  play(() => {
    (mara, zoe) = (cook_with_shelves(), cook_with_shelves("Zoe"))
    (ann, bo) = (helper_of(mara, "Ann"), helper_of(mara, "Bo"))
    invite_by_name(zoe, "Ann")
    ann.send(Server.visiting.join(id_of(zoe)))
    check_in_often(ann, mara, 1998)  // Joining the two kitchens made two more.

    for _ in 0..2 {
      for cook in [copy mara, copy zoe] {
        before = report_of(cook)
        expect ann.send(moving(cook, "salt", "Spice shelf", 1)) fails e and e.message == refusal
        expect report_of(cook) == before
      }

      kill()
      start([])
    }

    ann.send(Server.visits.check_out(id_of(mara), 0))
    expect report_of(mara).lately[0].sentence
      == "Ann checked out, and confirmed that nothing changed."
    expect ann.send(Server.visits.check_out(id_of(mara), 0)) fails e and e.message == refusal

    _ = bo.send(moving(mara, "sugar", "Spice shelf", 1))
    mara.send(Server.report.accept(report_of(mara).changes.revision))

    midnight = time.parse("2027-03-02T00:00:00Z") else never
    move_clock(midnight - 1m - report_of(mara).lately[0].at)
    expect ann.send(moving(mara, "salt", "Spice shelf", 1)) fails e and e.message == refusal
    move_clock(1m)
    _ = ann.send(moving(mara, "salt", "Spice shelf", 1))
    expect spice_shelf(mara) == "salt, sugar, pepper, cumin"
  })
}

test "at the limit, all that adds an entry is refused, apart from what ends a visit or a membership"
    with scenarios, test_tabs {
  set_time_limit(5m)
  play(() => {
    // Mara is a cook, who also helps Zoe and has an invitation from Yan.
    (mara, zoe, yan) = (cook_with_shelves(), cook_with_shelves("Zoe"), cook_with_shelves("Yan"))
    for cook in [copy zoe, copy yan] { invite_by_name(cook, "Mara") }
    mara.send(Server.visiting.join(id_of(zoe)))
    _ = helper_of(mara, "Ann").send(moving(mara, "salt", "Baking shelf", 1))
    mara.send(asking(mara, "Spice shelf"))
    mara.send(Server.shelves.add("Drinks", "coffee"))
    check_in_often(mara, zoe, 1996)

    // Of five at once, just two are taken.
    check_in = Server.visits.check_in(id_of(zoe))
    replies = tasks.map_index(5, _ => mara.post_call(check_in))
    expect replies.count(it => it.status() < 300) == 2
      and replies.count(it => it.contains(refusal)) == 3

    (ann_id, before) = (member_id(mara, "Ann"), saved_rows())
    for reply in [
      mara.post_call(moving(mara, "cumin", "Spice shelf", 1)),
      mara.post_call(Server.report.accept(report_of(mara).changes.revision)),
      mara.post_call(accepting(mara, "Drinks")),
      mara.post_call(asking(mara, "Baking shelf")),
      mara.post_call(withdrawing(mara, "Spice shelf")),
      mara.post_call(Server.door.note_member(ann_id)),
      mara.post_call(Server.door.note_guest("The plumber")),
      mara.post_call(Server.visiting.join(id_of(yan))),
    ] {
      expect reply.contains(refusal)
    }

    expect saved_rows() == before

    tab = mara.open_tab("/kitchens/{id_of(zoe)}")
    tab.click("flour, first from the left")
    tab.click("Used up, and the container stays")
    expect tab.has_text(css("body"), refusal)
    tab.click("Close")
    tab.click("Nothing changed, check me out")
    mara.send(Server.visiting.leave(id_of(zoe)))
    expect report_of(zoe).lately[..2].map(it => it.sentence) == [
      "Mara stopped visiting your kitchen.",
      "Mara checked out, and confirmed that nothing changed.",
    ]

    mara.send(Server.door.cross_off(Seen.of(report_of(mara).visitors[0])))
    mara.send(Server.people.remove(ann_id))
    expect report_of(mara).lately[..2].map(it => it.sentence)
      == ["You removed Ann from your people.", "You crossed off Ann, who hadn't checked out."]

    // What adds no entry isn't limited.
    mara.send(Server.shelves.add("Tins", "tea"))
    mara.send(asking(mara, "Spice shelf"))
  })
}
