import test_tabs { BrowserTab, css }
import server/scenarios { TestClient, becomes_true, wait }
import ./home
import ./main { play }
import ./shelves
import ./testing/scenes {
  cook_with_rack, cook_with_shelves, emptying, findings_of, helper_of, id_of, mara_and_ann, moving,
  report_of, reporting,
}
import ./testing/tabs { press_accept, sentences_in, summary_in }
import ./visits

test "with nothing reported there's nothing to accept" with scenarios, test_tabs {
  play(() => {
    tab = cook_with_shelves().open_tab("/")
    expect summary_in(tab) == ["Nothing is reported out of place.", "Nobody is still checked in."]
    expect not tab.is_visible("Accept this as normal")
  })
}

test "accepting clears the changes, but not the visitors" with scenarios, test_tabs {
  play(() => {
    mara = cook_with_shelves()
    _ = helper_of(mara, "Ann").send(moving(mara, "cumin", "Spice shelf", 1))
    helper_of(mara, "Bo").send(Server.visits.check_in(id_of(mara)))
    wait(2h)
    tab = mara.open_tab("/")
    expect sentences_in(tab) == [
      "Cumin moved from second to first from the left.",
      "Pepper shifted from first to second from the left.",
    ]
    expect tab.texts(css(".visitors li p")) == [
      "Ann came 2 hours ago, and has reported 1 change so far.",
      "Bo came 2 hours ago, and has reported nothing so far.",
    ]

    press_accept(tab)
    expect summary_in(tab) == [
      "Accepted.",
      "Nothing is reported out of place.",
      "Ann and Bo haven't checked out, so something may be unreported.",
    ]
    expect tab.is_focused(css("#summary")) and sentences_in(tab).is_empty()
  })
}

test "her acceptance leaves out a change made after she loaded the page" with scenarios, test_tabs {
  play(() => {
    mara = cook_with_shelves()
    ann = helper_of(mara, "Ann")
    _ = ann.send(moving(mara, "cumin", "Spice shelf", 1))
    tab = mara.open_tab("/")

    // Each of these has the page fetch the report again.
    is_hidden = each(false, true)
    if is_hidden { tab.hide() }
    _ = ann.send(emptying(mara, "flour"))
    if is_hidden { tab.show() }
    expect becomes_true(5s, () => tab.is_visible("Load the new report"))
    expect sentences_in(tab).size == 2

    wait(1s)
    press_accept(tab)
    expect summary_in(tab)[0].starts_with("Accepted, apart from what changed after you loaded")
    expect sentences_in(tab) == ["Flour ran out. The empty container is still first from the left."]
  })
}

test "nor does it cover one that overtakes it on a slow network" with scenarios, test_tabs {
  play(() => {
    mara = cook_with_shelves()
    ann = helper_of(mara, "Ann")
    _ = ann.send(moving(mara, "cumin", "Spice shelf", 1))
    tab = mara.open_tab("/")
    tab.set_network(each(:late_request(3s), :lost_request(1), :lost_reply(1), :repeat(3s)))
    press_accept(tab)
    _ = ann.send(emptying(mara, "flour"))
    wait(45s)
    expect findings_of(mara).shelves.map(it => it.name) == ["Baking shelf"]
  })
}

test "nor one that a slow load brings while she's being asked" with scenarios, test_tabs {
  play(() => {
    mara = cook_with_shelves()
    ann = helper_of(mara, "Ann")
    _ = ann.send(moving(mara, "cumin", "Spice shelf", 1))
    tab = mara.open_tab("/")
    _ = ann.send(emptying(mara, "flour"))
    wait(2s)
    tab.set_network(:late_reply(1500ms), only: "report/mine")
    tab.click("Load the new report")
    if not tab.is_disabled("Accept this as normal") {
      tab.click("Accept this as normal")
      wait(2s)
      tab.click("Accept")
    }

    wait(2s)
    expect sentences_in(tab).has("Flour ran out. The empty container is still first from the left.")
  })
}

test "she's told of news, and can load it and then accept it" with scenarios, test_tabs {
  play(() => {
    mara = cook_with_shelves()
    tab = mara.open_tab("/")
    _ = helper_of(mara, "Ann").send(moving(mara, "sugar", "Spice shelf", 3))
    news = "There's a newer report, which says: 2 containers are not as you expect."
    expect becomes_true(5s, () => tab.has_text(css(".news"), news))
    expect summary_in(tab)[0] == "Out of date: Nothing is reported out of place."
    wait(1s)
    tab.click("Load the new report")
    press_accept(tab)
    expect findings_of(mara).shelves.is_empty()
  })
}

test "after Back, a newer report isn't swapped in while she listens" with scenarios, test_tabs {
  play(() => {
    mara = cook_with_shelves()
    ann = helper_of(mara, "Ann")
    _ = ann.send(moving(mara, "cumin", "Spice shelf", 1))
    tab = mara.open_tab("/")
    tab.click("Shelves")
    _ = ann.send(emptying(mara, "flour"))
    tab.set_network(:late_reply(1500ms), only: "report/mine")
    tab.back()
    expect sentences_in(tab).size == 2
    wait(5s)
    expect sentences_in(tab).size == 2 and tab.is_visible("Load the new report")
  })
}

const loaded_again = "This report was loaded again, and may have changed."

test "if a reload has lost her report, Back tells her first that this one was loaded again"
    with scenarios, test_tabs {
  play(() => {
    (mara, ann) = mara_and_ann()
    _ = ann.send(moving(mara, "coffee", "Drinks", 1))
    tab = mara.open_tab("/")
    expect not tab.is_visible(loaded_again)
    tab.click("Shelves")
    tab.reload()
    _ = ann.send(moving(mara, "salt", "Baking", 2))
    tab.back()
    expect summary_in(tab)[..2]
      == [loaded_again, "2 places could fool your fingers. 4 containers are not as you expect."]
    expect tab.is_focused(css("#summary")) and tab.count(css(".mix-ups li")) == 2

    tab.click("Shelves")
    tab.click("Report")
    expect not tab.is_visible(loaded_again)
  })
}

// Measuring puts this in Chromium, which restores a page's scroll, and may restore the page itself.
test "Back puts her at the top of a report that's loaded again, however she left it"
    with scenarios, test_tabs {
  set_time_limit(2m)
  play(() => {
    mara = cook_with_rack()
    ann = helper_of(mara, "Ann")
    _ = ann.send(moving(mara, "thyme", "Spice rack", 1))
    tab = mara.open_tab("/")
    tab.focus("Accept this as normal")
    expect tab.bounding_box(css("#summary")).y < 0.0

    (by_link, loads_another) = each((true, false), (true, true), (false, true))
    if by_link { tab.press_in("Shelves", "enter") }
    if loads_another { tab.visit("/people") } else { tab.reload() }
    _ = ann.send(emptying(mara, "bay"))
    if loads_another {
      tab.click("Report")
      tab.back()
      if by_link { tab.back() }
    }

    tab.back()
    wait(2s)
    expect summary_in(tab)[0] == loaded_again and tab.is_focused(css("#summary"))
    expect sentences_in(tab).any(it => it.ends_with("The container is empty."))
    expect 0.0 <= tab.bounding_box(css("#summary")).y < 300.0
  })
}

test "an old page can't undo what she has accepted on another" with scenarios, test_tabs {
  play(() => {
    mara = cook_with_shelves()
    ann = helper_of(mara, "Ann")
    _ = ann.send(moving(mara, "cumin", "Spice shelf", 1))
    old_tab = mara.open_tab("/")
    _ = ann.send(moving(mara, "salt", "Spice shelf", 1))
    press_accept(mara.open_tab("/", browser: "phone"))
    wait(2s)
    press_accept(old_tab)
    expect old_tab.has_text(css("body"), "This report is out of date, so nothing was accepted.")
    expect findings_of(mara).shelves.is_empty()
  })
}

test "a helper can't accept, even one who is a cook elsewhere" with scenarios {
  play(() => {
    mara = cook_with_shelves()
    ann = helper_of(mara, "Ann")
    _ = ann.send(moving(mara, "cumin", "Spice shelf", 1))
    before = report_of(mara)
    accepting = Server.report.accept(before.changes.revision)
    expect ann.send(accepting) fails e and e.kind is :forbidden
    ann.send(Server.home.set_up_kitchen())
    expect ann.send(accepting) fails e and e.kind is :invalid
    expect report_of(mara) == before
  })
}

// ## Whatever she presses, in any order

table Scope | label: Str {
  whole     | "Accept this as normal"
  spices    | "Accept Spice shelf as normal"
  baking    | "Accept Baking shelf as normal"
}

type Step =
  | use_up  // by Ann, as are the other changes
  | load(is_slow: Bool)
  | accept(scope: Scope, changes_meanwhile: Bool, agrees: Bool)
  | leave_and_return(by_back: Bool, is_slow: Bool)
  | listen

// `is_loading` is whether she has asked for a report that has yet to come.
type Sitting { mara: TestClient, ann: TestClient, tab: BrowserTab, is_loading: Bool = false }

// Each change gets a sentence of its own, which stays the same until it's accepted.
fn Sitting.use_up(self) {
  containers = @mara.send(Server.shelves.mine()).shelves.flat_map(shelf => shelf.containers)
  full = containers.first_where(container => not container.is_empty) else return
  _ = @ann.send(reporting(@mara, :empty(full.id)))
}

fn is_about_baking(sentence: Str) -> Bool {
  sentence.starts_with("Flour") or sentence.starts_with("Citric acid")
}

fn Sitting.unaccepted(self) -> List<Text> {
  report_of(@mara).changes.findings.shelves.flat_map(shelf => shelf.sentences)
}

fn Sitting.can_press(self, label: Str) -> Bool {
  @tab.is_visible(label) and not @tab.is_disabled(label)
}

fn Sitting.listen(edit self) {
  heard = sentences_in(@tab)
  wait(2s)
  expect @is_loading or sentences_in(@tab) == heard
  expect sentences_in(@tab) == @unaccepted() or @tab.is_visible("Load the new report")
  @is_loading = false
}

fn Sitting.take_step(edit self, step: Step) {
  match step {
    :use_up => {
      @use_up()
      @listen()
    }
    :load(is_slow) => if not @is_loading and @can_press("Load the new report") {
      if is_slow { @tab.set_network(:late_reply(1500ms), only: "report/mine") }
      @tab.click("Load the new report")
      @is_loading = is_slow
    }
    :accept(scope, changes_meanwhile, agrees) => if @can_press(scope.label) {
      heard = sentences_in(@tab)
      covered = heard.filter(it => scope is :whole or is_about_baking(it) == (scope is :baking))
      @tab.click(scope.label)
      if changes_meanwhile { @use_up() }
      @listen()

      // The question hides the page from her, so nothing on it may change.
      expect sentences_in(@tab) == heard
      left = @unaccepted().filter(sentence => not (agrees and covered.has(sentence)))
      @tab.click(if agrees { "Accept" } else { "Cancel" })
      wait(1s)
      expect @unaccepted() == left
    }
    :leave_and_return(by_back, is_slow) => {
      @listen()
      @tab.click("Shelves")
      @use_up()
      if is_slow { @tab.set_network(:late_reply(1500ms), only: "report/mine") }
      if by_back { @tab.back() } else { @tab.click("Report") }
      expect becomes_true(5s, () => @tab.is_visible("Your kitchen"))
      expect by_back or sentences_in(@tab) == @unaccepted()
      @listen()
    }
    :listen => @listen()
  }
}

test "her report changes only when she asks, and she accepts just what it said" (steps: [Step; 8])
    with scenarios, test_tabs {
  set_time_limit(2m)
  play(() => {
    mara = cook_with_shelves()
    ann = helper_of(mara, "Ann")
    _ = ann.send(emptying(mara, "flour"))
    var sitting = Sitting { mara: copy mara, ann, tab: mara.open_tab("/") }
    sitting.take_step(:use_up)
    for step in steps { sitting.take_step(step) }
  })
}

// ## However she goes back to it

type Move = follow_link | type_address | reload | back | forward

// `pages` is the tab's history, in which true is her report and false is her shelves. `heard` is
// the report that she last loaded.
type Browsing { sitting: Sitting, pages: List<Bool>, at: Int, heard: List<Text> }

fn Browsing.go_on_to(edit self, is_report: Bool) {
  @pages.truncate(@at + 1)
  @pages.push(is_report)
  @at += 1
}

// Ann changes something before each move, so the newest report is never one that Mara has heard.
fn Browsing.make(edit self, move: Move) {
  (tab, was_on_report) = (@sitting.tab, @pages[@at])
  if (move is :back and @at == 0) or (move is :forward and @at == @pages.size - 1) { return }
  @sitting.use_up()
  match move {
    :follow_link => tab.click(if was_on_report { "Shelves" } else { "Report" })
    :type_address => tab.visit(if was_on_report { "/shelves" } else { "/" })
    :reload => tab.reload()
    :back => tab.back()
    :forward => tab.forward()
  }

  match move {
    :follow_link | :type_address => @go_on_to(not was_on_report)
    :reload => {}
    :back => @at -= 1
    :forward => @at += 1
  }

  wait(2s)
  if not @pages[@at] { return }
  is_told = summary_in(tab)[0] == loaded_again
  if move is :back | :forward and not is_told {
    expect sentences_in(tab) == @heard
  } else {
    expect sentences_in(tab) == @sitting.unaccepted() and is_told == (move is :back | :forward)
    expect not is_told or tab.is_focused(css("#summary"))
  }

  @heard = sentences_in(tab)
}

test "Back and Forward give her the report that she last loaded, or say that it was loaded again" (
  moves: [Move; 4],
) with scenarios, test_tabs {
  set_time_limit(2m)
  play(() => {
    mara = cook_with_shelves()
    sitting = Sitting { mara: copy mara, ann: helper_of(mara, "Ann"), tab: mara.open_tab("/") }
    var browsing = Browsing { sitting, pages: [true], at: 0, heard: [] }
    browsing.make(each(Move.follow_link, Move.type_address))
    for move in moves { browsing.make(move) }
    while browsing.at > 0 { browsing.make(:back) }
  })
}
