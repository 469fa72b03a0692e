// An account may cause 2,000 history entries in a day.
import time
import server/scenarios { TestClient, kill, move_clock, start }
import ./main { play }
import ./people { helper_of, id_of, invite_by_name }
import ./report { report_of }
import ./shelves { cook_with_shelves }
import ./visiting
import ./visits { moving, spice_shelf }

const refusal = "That's a lot for one day. Try again tomorrow."

fn check_in_often(helper: TestClient, cook: TestClient, times: Int) {
  check_in = Server.visits.check_in(id_of(cook))
  for _ in 0..times { helper.send(check_in) }
}

test "after 2,000 entries a helper can only check out, in any kitchen, until midnight UTC"
    with scenarios {
  set_time_limit(5m)
  play(() => {
    (mara, zoe) = (cook_with_shelves(), cook_with_shelves("Zoe"))
    (ann, bo) = (helper_of(mara, "Ann"), helper_of(mara, "Bo"))
    invite_by_name(zoe, "Ann")
    ann.send(Server.visiting.join(id_of(zoe)))
    check_in_often(ann, mara, 1998)  // Joining the two kitchens made two more.

    for _ in 0..2 {
      for cook in [copy mara, copy zoe] {
        before = report_of(cook)
        expect ann.send(moving(cook, "salt", "Spice shelf", 1)) fails e and e.message == refusal
        expect report_of(cook) == before
      }

      kill()
      start([])
    }

    ann.send(Server.visits.check_out(id_of(mara), 0))
    expect report_of(mara).lately[0].sentence
      == "Ann checked out, and confirmed that nothing changed."
    expect ann.send(Server.visits.check_out(id_of(mara), 0)) fails e and e.message == refusal

    _ = bo.send(moving(mara, "sugar", "Spice shelf", 1))
    mara.send(Server.report.accept(report_of(mara).changes.revision))

    midnight = time.parse("2027-03-02T00:00:00Z") else never
    move_clock(midnight - 1m - report_of(mara).lately[0].at)
    expect ann.send(moving(mara, "salt", "Spice shelf", 1)) fails e and e.message == refusal
    move_clock(1m)
    _ = ann.send(moving(mara, "salt", "Spice shelf", 1))
    expect spice_shelf(mara) == "salt, sugar, pepper, cumin"
  })
}
