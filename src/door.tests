import test_tabs { css }
import server/scenarios { checkpoint, wait }
import ./main { play }
import ./people
import ./testing/scenes {
  cook_with_shelves, helper_of, id_of, mara_and_ann, member_id, moving, report_of,
}
import ./testing/tabs { summary_in, visit_tab }
import ./visiting
import ./visits

test "a helper whom the cook notes as here is named until they check out"
    with scenarios, test_tabs {
  play(() => {
    mara = cook_with_shelves()
    (ann, tab) = (visit_tab(mara, "Ann"), mara.open_tab("/people"))
    tab.click("Note Ann as here")
    expect tab.has_text(css("main li"), "Not checked out")
    tab.click("Report")
    expect summary_in(tab)[1] == "Ann hasn't checked out, so something may be unreported."
    wait(2s)
    ann.click("Nothing changed, check me out")
    wait(2s)
    expect summary_in(tab)[1] == "Nobody is still checked in."
  })
}

test "a guest is named until the cook crosses them off" with scenarios, test_tabs {
  play(() => {
    tab = cook_with_shelves().open_tab("/people")
    tab.type("The guest's name", "The plumber")
    tab.click("Note this guest")
    wait(72h)
    tab.click("Report")
    expect tab.texts(css(".visitors li p"))
      == ["The plumber came 3 days ago, and has reported nothing so far."]
    tab.click("Cross off The plumber")
    tab.click(css("dialog button", text: "Cross off"))
    expect summary_in(tab)[1] == "Nobody is still checked in."
  })
}

test "she can note thirty visitors, and a helper can still check in after that" with scenarios {
  play(() => {
    (mara, ann) = mara_and_ann()
    for number in 1..=30 { mara.send(Server.door.note_guest("Guest {number}")) }
    expect mara.send(Server.door.note_guest("The plumber")) fails e
      and e.message == "Your report already names 30 visitors. Cross some off first."
    ann.send(Server.visits.check_in(id_of(mara)))
    expect report_of(mara).visitors.size == 31
  })
}

test "a visitor who is removed, or stops visiting, is still named" with scenarios {
  play(() => {
    mara = cook_with_shelves()
    (ann, bo) = (helper_of(mara, "Ann"), helper_of(mara, "Bo"))
    ann.send(Server.visits.check_in(id_of(mara)))
    bo.send(Server.visits.check_in(id_of(mara)))
    mara.send(Server.people.remove(member_id(mara, "Ann")))
    bo.send(Server.visiting.leave(id_of(mara)))
    expect report_of(mara).visitors.map(it => it.name) == ["Ann", "Bo"]
  })
}

test "only the cook crosses someone off, and not if they've reported more since" with scenarios {
  play(() => {
    mara = cook_with_shelves()
    (ann, bo) = (helper_of(mara, "Ann"), helper_of(mara, "Bo"))
    ann.send(Server.visits.check_in(id_of(mara)))
    crossing_off = Server.door.cross_off(Seen.of(report_of(mara).visitors[0]))
    expect bo.send(crossing_off) fails e and e.kind is :forbidden
    _ = ann.send(moving(mara, "salt", "Spice shelf", 1))
    expect mara.send(crossing_off) fails e and e.code == "changed_elsewhere"
    expect report_of(mara).visitors.size == 1
  })
}

test "the cook can't note a stranger's account as here, which would tell her its name"
    with scenarios {
  play(() => {
    (mara, other) = (cook_with_shelves(), cook_with_shelves("Zoe"))
    expect mara.send(Server.door.note_member(id_of(other))) fails e and e.kind is :not_found
  })
}

test "someone who has just checked in came just now" with scenarios, test_tabs {
  play(() => {
    mara = cook_with_shelves()
    helper_of(mara, "Ann").send(Server.visits.check_in(id_of(mara)))
    expect mara.open_tab("/").texts(css(".visitors li p"))
      == ["Ann came just now, and has reported nothing so far."]
  })
}

type Seconds = Int where 0 <= it <= 100

test "whenever she opens her report, and however long it's open, it says when they came" (
  before_opening: Seconds,
) with scenarios, test_tabs {
  set_time_limit(2m)
  play(() => {
    mara = cook_with_shelves()

    // An earlier visitor's time is on the screen too, and is kept up to date meanwhile.
    mara.send(Server.door.note_guest("The plumber"))
    wait(100s)
    helper_of(mara, "Ann").send(Server.visits.check_in(id_of(mara)))
    since = report_of(mara).visitors[1].since
    wait(1s * before_opening)
    tab = mara.open_tab("/")
    for _ in 0..12 {
      heard = tab.texts(css(".visitors li p"))[1]
      age = Duration.from_ms(checkpoint().at - since.ms())
      if age < 59s { expect heard.starts_with("Ann came just now, ") }
      if age > 61s {
        expect heard.contains(" minute") and heard.contains(" ago, ")
      }

      expect not heard.starts_with("Ann came now")
      wait(7s)
    }
  })
}
