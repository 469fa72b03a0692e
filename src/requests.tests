import calls { Edit }
import tasks
import test_tabs { BrowserTab, css }
import server/scenarios { becomes_true, kill, start, wait }
import ./home
import ./main { play }
import ./shelves
import ./testing/scenes {
  adding, asked_for, asking, container_id, emptying, helper_of, id_of, mara_and_ann, moving,
  own_history, removing, report_of, spot_on, withdrawing,
}
import ./testing/tabs { press_done, question_in, steps_in }

const asked = "You asked for Baking to be put back."

test "asking and withdrawing are each in her history once, and don't outdate her report"
    with scenarios {
  play(() => {
    (mara, ann) = mara_and_ann()
    _ = ann.send(moving(mara, "rice", "Baking", 1))
    loaded = report_of(mara).changes
    for _ in 0..2 { mara.send(asking(mara, "Baking")) }
    expect asked_for(mara) == ["Baking"] and own_history(mara) == [asked]
    for _ in 0..2 { mara.send(withdrawing(mara, "Baking")) }
    expect asked_for(mara) == [] and report_of(mara).changes == loaded
    expect own_history(mara) == ["You withdrew your request for Baking.", asked]
  })
}

test "she can't ask for a shelf that's in order, or that she has removed" with scenarios {
  play(() => {
    (mara, _) = mara_and_ann()
    (drinks, revision) = (spot_on(mara, "Drinks", 1).shelf_id, report_of(mara).changes.revision)
    expect mara.send(Server.requests.ask(drinks)) fails e
      and e.message == "Drinks is already in order."
    mara.send(Server.shelves.remove(drinks, calls.Seen.of(revision)))
    expect mara.send(Server.requests.ask(drinks)) fails e
      and e.message == "That shelf has been removed."
  })
}

test "a helper can't ask or withdraw, even one who is a cook elsewhere" with scenarios {
  play(() => {
    (mara, ann) = mara_and_ann()
    _ = ann.send(moving(mara, "rice", "Drinks", 1))
    mara.send(asking(mara, "Baking"))
    (before, ask, withdraw) = (report_of(mara), asking(mara, "Drinks"), withdrawing(mara, "Baking"))
    expect ann.send(ask) fails e and e.kind is :forbidden
    expect ann.send(withdraw) fails e and e.kind is :forbidden
    ann.send(Server.home.set_up_kitchen())
    expect ann.send(ask) fails e and e.kind is :invalid
    ann.send(withdraw)
    expect report_of(mara) == before
  })
}

test "a request outlasts a restart and renamings, and ends for good with no entry" with scenarios {
  play(() => {
    (mara, ann) = mara_and_ann()
    _ = ann.send(moving(mara, "rice", "Baking", 1))
    mara.send(asking(mara, "Baking"))
    _ = mara.send(
      Server.shelves.rename(spot_on(mara, "Baking", 1).shelf_id, Edit.of("Baking", "Pantry"))
    )
    _ = mara.send(
      Server.shelves.rename_container(container_id(mara, "rice"), Edit.of("rice", "oats"))
    )
    kill()
    start([])
    expect asked_for(mara) == ["Pantry"]

    _ = (if each(true, false) { mara } else { ann }).send(moving(mara, "oats", "Pantry", 4))
    lately = report_of(mara).lately
    expect lately[0].sentence.contains(" moved oats ") and lately[1].sentence == asked
    _ = ann.send(moving(mara, "oats", "Pantry", 1))
    expect asked_for(mara) == []
  })
}

test "a renaming ends a request if it makes another shelf's replacement just a new container"
    with scenarios {
  play(() => {
    (mara, ann) = mara_and_ann()
    _ = ann.send(removing(mara, "sugar"))
    _ = ann.send(adding(mara, "sugar", :not_sure, "Drinks", 3))
    for shelf in ["Baking", "Drinks"] { mara.send(asking(mara, shelf)) }
    _ = mara.send(
      Server.shelves.rename_container(container_id(mara, "sugar"), Edit.of("sugar", "cocoa"))
    )
    expect asked_for(mara) == ["Baking"]
  })
}

test "two askings that race with the move that meets them leave no request" with scenarios {
  play(() => {
    (mara, ann) = mara_and_ann()
    _ = ann.send(moving(mara, "rice", "Baking", 1))
    (ask, move) = (asking(mara, "Baking"), moving(mara, "rice", "Baking", 4))
    simulate(only: [], () => {
      replies =
        tasks.map_index(3, i => if i == 0 { ann.post_call(move) } else { mara.post_call(ask) })
      refusals = replies.count(it => it.contains("Baking is already in order."))
      expect replies[0].status() == 200 and replies.count(it => it.status() < 300) == 3 - refusals
      expect asked_for(mara) == [] and own_history(mara).size == Int(refusals < 2)
    })
  })
}

// ## Through the page

const ask_for_baking = "Ask for Baking to be put back"
const has_asked = "Mara has asked for Baking to be put back."

fn requests_in_report(tab: BrowserTab) -> List<Text> { tab.texts(css(".request p")) }

test "her people see a request until one of them has met it" with scenarios, test_tabs {
  play(() => {
    (mara, ann) = mara_and_ann()
    _ = ann.send(moving(mara, "rice", "Baking", 1))
    _ = ann.send(moving(mara, "coffee", "Drinks", 1))
    report = mara.open_tab("/")
    report.double_click(ask_for_baking)
    expect report.texts(css(":focus p")) == ["You've asked for Baking to be put back."]
    expect own_history(mara) == [asked] and not report.is_visible("Load the new report")
    expect report.texts(css(".by-shelf button")) == [
      "Withdraw",
      "Accept Baking as normal",
      "Ask for Drinks to be put back",
      "Accept Drinks as normal",
    ]

    tab = ann.open_tab("/kitchens/{id_of(mara)}")
    expect tab.texts(css("#check-out .request")) == [has_asked]
    tab.click("Check out with 2 changes")
    expect tab.texts(css("dialog .request")) == [has_asked]
    tab.click("That's everything, check me out")
    expect tab.is_visible("You're checked out.")

    kill()
    start([])
    later = helper_of(mara, "Bo").open_tab("/kitchens/{id_of(mara)}")
    later.click("See how to put things back")
    expect later.is_visible(has_asked)
      and later.texts(css(":focus p"))[0]
        == "Move rice from Baking, first from the left, to Baking, fourth from the left, after salt."
    press_done(later)
    expect becomes_true(1m, () => requests_in_report(report) == [])
      and not later.is_visible(has_asked)
    report.click(ask_for_baking)
    expect report.has_text(css("body"), "Baking is already in order.")

    _ = ann.send(moving(mara, "rice", "Baking", 1))
    wait(2s)
    expect requests_in_report(report) == [] and not later.is_visible(has_asked)
  })
}

test "accepting ends a request, as she's warned, unless the shelf has changed since"
    with scenarios, test_tabs {
  play(() => {
    (mara, ann) = mara_and_ann()
    _ = ann.send(moving(mara, "rice", "Baking", 1))
    (report, has_changed) = (mara.open_tab("/"), each(false, true))
    report.click(ask_for_baking)
    if has_changed { _ = ann.send(moving(mara, "flour", "Baking", 4)) }
    wait(2s)
    report.click("Accept this as normal")
    expect report.has_text(css("dialog"), "This may end your request for Baking.")
    report.click("Accept")

    shelves = mara.open_tab("/shelves")
    if not has_changed {
      expect steps_in(shelves) == []
        and requests_in_report(report) == []
        and own_history(mara).size == 2
      return
    }

    step =
      "Move flour from Baking, fourth from the left, to Baking, second from the left, after rice."
    expect steps_in(shelves) == [step] and asked_for(mara) == ["Baking"]
    wait(1s)
    report.click("Withdraw your request for Baking")
    expect report.texts(css(":focus button")) == [ask_for_baking] and asked_for(mara) == []
    wait(2s)
    expect steps_in(shelves) == [step]
  })
}

test "the warning names each request, even one that's slow to be saved" with scenarios, test_tabs {
  play(() => {
    (mara, ann) = mara_and_ann()
    _ = ann.send(moving(mara, "rice", "Drinks", 1))
    report = mara.open_tab("/")
    report.set_network(each(:late_request(1500ms), :late_reply(1500ms)), only: "requests/ask")
    report.click(ask_for_baking)
    report.click("Ask for Drinks to be put back")
    expect becomes_true(10s, () => report.is_enabled("Accept this as normal"))
    report.click("Accept this as normal")
    expect report.has_text(
      css("dialog"),
      "This may end your request for Baking. This may end your request for Drinks.",
    )
  })
}

test "the warning has her requests in the order that she made them" with scenarios, test_tabs {
  play(() => {
    (mara, ann) = mara_and_ann()
    _ = ann.send(moving(mara, "coffee", "Drinks", 1))
    report = mara.open_tab("/")
    report.click("Ask for Drinks to be put back")
    _ = ann.send(moving(mara, "salt", "Baking", 2))
    wait(2s)
    report.click("Load the new report")
    report.click(ask_for_baking)
    report.click("Accept this as normal")
    expect question_in(report) == [
      "Accept this as normal?",
      "From now on, your report will compare the shelves with this order. This may end your request for Drinks. This may end your request for Baking.",
    ]
  })
}

test "an open report has a request for a shelf that was in order when it was loaded"
    with scenarios, test_tabs {
  play(() => {
    (mara, ann) = mara_and_ann()
    if each(false, true) { _ = ann.send(emptying(mara, "flour")) }

    report = mara.open_tab("/")
    _ = ann.send(moving(mara, "rice", "Baking", 1))
    mara.send(asking(mara, "Baking"))
    wait(2s)
    expect requests_in_report(report) == ["You've asked for Baking to be put back."]
    report.click("Withdraw your request for Baking")
    expect asked_for(mara) == [] and report.count(css("main:focus-within")) == 1
    expect not report.is_visible(ask_for_baking)
  })
}

test "a request doesn't slow a check-out with no changes" with scenarios, test_tabs {
  play(() => {
    (mara, ann) = mara_and_ann()
    _ = ann.send(moving(mara, "rice", "Baking", 1))
    mara.send(asking(mara, "Baking"))
    tab = helper_of(mara, "Bo").open_tab("/kitchens/{id_of(mara)}")
    expect tab.texts(css("#check-out .request")) == [has_asked]
    tab.click("Nothing changed, check me out")
    expect tab.is_visible("You're checked out.") and asked_for(mara) == ["Baking"]
  })
}
