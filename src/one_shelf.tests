// The cook accepts one shelf of her report.
import tasks
import test_tabs { css }
import server/scenarios { TestClient, kill, start, wait }
import ./home
import ./main { play }
import ./shelves
import ./testing/scenes {
  accepting, adding, asked_for, asking, container_id, emptying, findings_of, id_of, mara_and_ann,
  moving, own_history, removing, report_of, reporting, spot_on,
}
import ./testing/tabs {
  press_accept, press_done, question_in, sentences_in, shown_on, steps_in, summary_in,
}

// Ann has swapped the salt and the sugar on Baking, and added cocoa to Drinks.
fn after_a_visit() -> (TestClient, TestClient) {
  (mara, ann) = mara_and_ann()
  _ = ann.send(moving(mara, "salt", "Baking", 2))
  _ = ann.send(adding(mara, "cocoa", :nothing_else, "Drinks", 1))
  (mara, ann)
}

fn listed_shelves(cook: TestClient) -> List<Text> { findings_of(cook).shelves.map(it => it.name) }

const out_of_date = "This report is out of date, so nothing was accepted. Load the new one."

test "a helper can't accept a shelf, even one who is a cook elsewhere" with scenarios {
  play(() => {
    (mara, ann) = after_a_visit()
    (before, call) = (report_of(mara), accepting(mara, "Baking"))
    expect ann.send(call) fails e and e.kind is :forbidden
    ann.send(Server.home.set_up_kitchen())
    expect ann.send(call) fails e and e.kind is :invalid
    expect report_of(mara) == before and before.changes.findings.mix_ups.size == 2
  })
}

test "her own change to a shelf that she has accepted is normal at once" with scenarios {
  play(() => {
    (mara, _) = after_a_visit()
    mara.send(accepting(mara, "Drinks"))
    _ = mara.send(moving(mara, "coffee", "Drinks", 1))
    expect listed_shelves(mara) == ["Baking"]
  })
}

test "a shelf can be accepted until twenty changes have followed its report" with scenarios {
  play(() => {
    (mara, ann) = after_a_visit()
    (call, changes) = (accepting(mara, "Drinks"), each(20, 21))
    for turn in 0..changes { _ = ann.send(moving(mara, "flour", "Baking", 2 - turn % 2)) }
    expect mara.post_call(call).contains(out_of_date) == (changes == 21)
    expect listed_shelves(mara).has("Drinks") == (changes == 21)
  })
}

test "of two shelves that are accepted at once, one is, and a change that races with them isn't"
    with scenarios {
  play(() => {
    (mara, ann) = after_a_visit()
    (names, change) = (["Baking", "Drinks"], removing(mara, "tea"))
    acceptances = names.map(name => accepting(mara, name))
    simulate(only: [], () => {
      replies = tasks.map_index(3, i => if i == 2 {
        ann.post_call(change)
      } else {
        mara.post_call(acceptances[i])
      })

      taken = if replies[0].status() < 300 { 0 } else { 1 }
      expect replies[1 - taken].contains(out_of_date)
      expect own_history(mara) == ["You accepted {names[taken]} as normal."]
      sentences = findings_of(mara).shelves.flat_map(it => it.sentences)
      expect sentences.any(it => it.starts_with("Tea ran out.")) == (replies[2].status() == 200)
      expect listed_shelves(mara).has("Baking") == (taken == 1)
    })
  })
}

// ## Through the page

const ann_is_here = "Ann hasn't checked out, so something may be unreported."
const all_clear = "Nothing is reported out of place."

test "she accepts one shelf, and hears what's left" with scenarios, test_tabs {
  play(() => {
    (mara, _) = after_a_visit()
    tab = mara.open_tab("/")
    expect summary_in(tab)[0]
      == "2 places could fool your fingers. 5 containers are not as you expect."
    press_accept(tab, "Drinks")
    left = "2 places could fool your fingers. 2 containers are not as you expect."
    expect summary_in(tab) == ["Accepted Drinks.", left, ann_is_here]
      and tab.is_focused(css("#summary"))
    expect tab.texts(css(".by-shelf h3")) == ["Baking"]
      and tab.is_visible("1 move would put things back.")
    expect tab.texts(css(".visitors li p"))
      == ["Ann came just now, and has reported 2 changes so far."]

    report = report_of(mara)
    expect report.lately[0].sentence == "You accepted Drinks as normal."
      and own_history(mara).size == 1
    kill()
    start([])
    expect report_of(mara) == report
  })
}

test "her request for another shelf stands, until it's met" with scenarios, test_tabs {
  play(() => {
    (mara, ann) = after_a_visit()
    report = mara.open_tab("/")
    report.click("Ask for Baking to be put back")
    report.click("Accept Drinks as normal")
    expect question_in(report) == ["Accept Drinks as normal?"]
    report.click("Accept")
    expect asked_for(mara) == ["Baking"]

    tab = ann.open_tab("/kitchens/{id_of(mara)}")
    expect steps_in(tab) == [
      "Move salt from Baking, second from the left, to Baking, third from the left, after sugar.",
    ]
    press_done(tab)
    expect asked_for(mara) == [] and summary_in(mara.open_tab("/"))[0] == all_clear
    expect shown_on(tab, "Drinks") == "cocoa, tea, coffee"
  })
}

test "she's warned about that shelf's request, and can accept the shelves in turn"
    with scenarios, test_tabs {
  play(() => {
    (mara, ann) = after_a_visit()
    tab = mara.open_tab("/")
    tab.click("Ask for Baking to be put back")
    before = report_of(mara)
    tab.click("Accept Baking as normal")
    expect question_in(tab) == ["Accept Baking as normal?", "This may end your request for Baking."]
    tab.click("Cancel")
    expect report_of(mara) == before and tab.is_focused("Accept Baking as normal")

    press_accept(tab, "Baking")
    expect asked_for(mara) == []
      and summary_in(tab)[..2] == ["Accepted Baking.", "3 containers are not as you expect."]
    press_accept(tab, "Drinks")
    expect summary_in(tab) == ["Accepted Drinks.", all_clear, ann_is_here]

    _ = ann.send(moving(mara, "salt", "Baking", 3))
    expect findings_of(mara).mix_ups[0]
      == "Baking, second from the left, now holds sugar instead of salt. They feel alike. Look for salt third from the left."
  })
}

test "accepting a shelf covers what was used up there" with scenarios, test_tabs {
  play(() => {
    (mara, ann) = mara_and_ann()
    tea = container_id(mara, "tea")
    _ = ann.send(removing(mara, "tea"))
    _ = ann.send(emptying(mara, "rice"))
    (report, tab) = (mara.open_tab("/"), ann.open_tab("/kitchens/{id_of(mara)}"))
    expect steps_in(tab)[0].starts_with("Drinks can't be put back while tea is gone.")
      and tab.is_visible("Put back tea")

    press_accept(report, "Drinks")
    wait(2s)
    expect steps_in(tab) == [] and not tab.is_visible("Put back tea")
    expect ann.send(reporting(mara, :put_back(tea, spot_on(mara, "Drinks", 1), true))) fails e
      and e.message == "That container is no longer on the shelves."
    expect sentences_in(report)
      == ["Rice ran out. The empty container is still fourth from the left."]
    press_accept(report, "Baking")
    expect summary_in(report)[1] == all_clear
  })
}

test "accepting a shelf makes her other open report out of date" with scenarios, test_tabs {
  play(() => {
    (mara, _) = after_a_visit()
    other = mara.open_tab("/")
    press_accept(mara.open_tab("/", browser: "phone"), "Drinks")
    wait(2s)
    press_accept(other, "Baking")
    expect other.has_text(css("body"), out_of_date) and other.is_visible("Load the new report")
    expect other.is_focused("Accept Baking as normal")
    expect own_history(mara) == ["You accepted Drinks as normal."]
    expect findings_of(mara).mix_ups.size == 2
  })
}

test "a shelf that changed after she loaded the report is listed again, and its request stands"
    with scenarios, test_tabs {
  play(() => {
    (mara, ann) = after_a_visit()
    mara.send(asking(mara, "Drinks"))
    tab = mara.open_tab("/")
    _ = ann.send(moving(mara, "tea", "Drinks", 3))
    wait(2s)
    press_accept(tab, "Drinks")
    expect summary_in(tab)[0] == "Accepted Drinks." and asked_for(mara) == ["Drinks"]
    expect sentences_in(tab)[2..] == [
      "Tea moved from second to third from the left.",
      "Coffee shifted from third to second from the left.",
    ]
  })
}

test "a move between two shelves keeps either from being accepted, and she's told why"
    with scenarios, test_tabs {
  play(() => {
    (mara, ann) = mara_and_ann()
    mara.send(Server.shelves.add("Tins", "beans, peas"))
    _ = ann.send(moving(mara, "sugar", "Drinks", 3))
    _ = ann.send(moving(mara, "peas", "Tins", 1))
    (tab, before) = (mara.open_tab("/"), report_of(mara))
    for shelf in ["Baking", "Drinks"] {
      reason = "{shelf} can't be accepted by itself, because sugar moved from Baking to Drinks."
      expect tab.is_visible(reason) and not tab.is_visible("Accept {shelf} as normal")
      expect mara.send(accepting(mara, shelf)) fails e and e.message == reason
    }

    expect report_of(mara) == before
    press_accept(tab, "Tins")
    expect summary_in(tab)[1]
      == "1 place could fool your fingers. 3 containers are not as you expect."
    press_accept(tab)
    expect summary_in(tab)[..2] == ["Accepted.", all_clear]
  })
}

test "while a shelf is being accepted, no question can hide the report that follows"
    with scenarios, test_tabs {
  play(() => {
    (mara, _) = after_a_visit()
    tab = mara.open_tab("/")
    tab.set_network(:late_reply(1500ms), only: each("report/accept_shelf", "report/mine"))
    press_accept(tab, "Drinks")
    tab.click(each("Accept Baking as normal", "Accept this as normal"))
    expect question_in(tab) == []
    wait(5s)
    expect summary_in(tab)[0] == "Accepted Drinks." and tab.is_focused(css("#summary"))
    press_accept(tab, "Baking")
    expect summary_in(tab)[..2] == ["Accepted Baking.", all_clear]
  })
}

test "a shelf is accepted once on a bad network, without a change that overtakes it"
    with scenarios, test_tabs {
  play(() => {
    (mara, ann) = after_a_visit()
    tab = mara.open_tab("/")
    tab.set_network(each(:late_request(3s), :lost_request(1), :lost_reply(1), :repeat(3s)))
    press_accept(tab, "Drinks")
    _ = ann.send(removing(mara, "coffee"))
    wait(45s)
    expect summary_in(tab)[0] == "Accepted Drinks." and own_history(mara).size == 1
    expect findings_of(mara).shelves[1].sentences
      == ["Coffee ran out. The container that was third from the left is gone."]
  })
}
