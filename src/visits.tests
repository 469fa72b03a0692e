import tasks
import test_server { NetworkMode }
import test_tabs { BrowserTab, css }
import server/scenarios { TestClient, anonymous, becomes_true, kill, start, wait }
import ./account { joined }
import ./door
import ./main { play }
import ./people
import ./testing/scenes {
  container_id, cook_with_shelves, emptying, findings_of, helper_of, id_of, mara_and_ann, member_id,
  moving, report_of, reporting, spice_shelf,
}
import ./testing/tabs { add_in, choose_place, move_in, put_back_in, shown_on, visit_tab }

test "someone who has reported a change can't say that nothing changed" with scenarios {
  play(() => {
    mara = cook_with_shelves()
    (ann, kitchen) = (helper_of(mara, "Ann"), id_of(mara))
    _ = ann.send(moving(mara, "salt", "Spice shelf", 1))
    ann.send(Server.visits.check_in(kitchen))
    expect ann.send(Server.visits.check_out(kitchen, 0)) fails e
      and e.message.starts_with("Your list of changes is different now.")
    expect ann.send(Server.visits.mine(kitchen)).since is not none
    ann.send(Server.visits.check_out(kitchen, 1))
    expect ann.send(Server.visits.mine(kitchen)).since is none
  })
}

test "a visit has up to 200 changes, and they can carry on after checking out" with scenarios {
  set_time_limit(2m)
  play(() => {
    (mara, ann) = mara_and_ann()
    for turn in 0..200 { _ = ann.send(moving(mara, "salt", "Baking", 2 + turn % 2)) }
    move = moving(mara, "salt", "Baking", 2)
    expect ann.send(move) fails e
      and e.message == "That's a lot for one visit. Check out, and then carry on reporting."
    expect findings_of(mara).summary == "Nothing is reported out of place."

    ann.send(Server.visits.check_out(id_of(mara), 200))
    expect report_of(mara).lately[0].sentence == "Ann checked out after 200 changes."
    _ = ann.send(move)
    expect findings_of(mara).mix_ups.size == 2
  })
}

test "of several people who report from the same shelves at once, one succeeds" with scenarios {
  play(() => {
    mara = cook_with_shelves()
    helpers = ["Ann", "Bo", "Cy"].map(name => helper_of(mara, name))
    moves = ["cumin", "salt", "sugar"].map(name => moving(mara, name, "Spice shelf", 1))
    simulate(only: [], () => {
      replies = tasks.map_index(3, i => helpers[i].post_call(moves[i]))
      expect replies.count(reply => reply.contains("The shelves have just changed")) == 2
      winner = replies.find_where(reply => reply.status() == 200) else never
      outcomes = [
        "cumin, pepper, salt, sugar",
        "salt, pepper, cumin, sugar",
        "sugar, pepper, cumin, salt",
      ]
      expect spice_shelf(mara) == outcomes[winner]
    })
  })
}

test "a change that races with the end of its visit leaves its visitor named" with scenarios {
  play(() => {
    mara = cook_with_shelves()
    ann = helper_of(mara, "Ann")
    ann.send(Server.visits.check_in(id_of(mara)))
    move = moving(mara, "salt", "Spice shelf", 1)
    check_out = Server.visits.check_out(id_of(mara), 0)
    cross_off = Server.door.cross_off(Seen.of(report_of(mara).visitors[0]))
    simulate(only: [], () => {
      replies = tasks.map_index(3, i => match i {
        0 => ann.post_call(move)
        1 => ann.post_call(check_out)
        else => mara.post_call(cross_off)
      })

      expect replies[0].status() == 200
      report = report_of(mara)
      expect report.visitors.map(it => (it.name, it.change_count)) == [("Ann", 1)]
      expect report.lately[0].sentence.starts_with("Ann moved salt")
    })
  })
}

test "a change is saved once, even if the server crashes or its disk fails" with scenarios {
  play(() => {
    mara = cook_with_shelves()
    ann = helper_of(mara, "Ann")
    (same_call, move) =
      (ann.with_header("idempotency-key", "k1"), moving(mara, "salt", "Spice shelf", 1))
    _ = simulate(() => same_call.post_call(move))
    _ = same_call.send(move)
    kill()
    start([])
    expect ann.send(Server.visits.mine(id_of(mara))).changes.size == 1
    expect spice_shelf(mara) == "salt, pepper, cumin, sugar"
  })
}

test "a stranger or someone who was removed can't see or change a kitchen" with scenarios {
  play(() => {
    mara = cook_with_shelves()
    (kitchen, removed) = (id_of(mara), helper_of(mara, "Ann"))
    mara.send(Server.people.remove(member_id(mara, "Ann")))
    expect anonymous().send(Server.visits.mine(kitchen)) fails e and e.kind is :signed_out
    for outsider in [removed, joined("Mal")] {
      expect outsider.send(Server.visits.mine(kitchen)) fails e and e.kind is :not_found
      expect outsider.send(Server.visits.check_in(kitchen)) fails e and e.kind is :not_found
      expect outsider.send(moving(mara, "salt", "Spice shelf", 1)) fails e and e.kind is :not_found
      expect outsider.send(Server.visits.check_out(kitchen, 0)) fails e and e.kind is :not_found
    }
  })
}

test "the cook isn't a visitor in her own kitchen" with scenarios {
  play(() => {
    mara = cook_with_shelves()
    expect mara.send(Server.visits.check_in(id_of(mara))) fails e and e.kind is :forbidden
  })
}

// ## Through the page

fn visitor_names(cook: TestClient) -> List<Text> { report_of(cook).visitors.map(it => it.name) }

test "a helper checks in, and confirms that nothing changed" with scenarios, test_tabs {
  play(() => {
    mara = cook_with_shelves()
    tab = visit_tab(mara, "Ann")
    tab.click("I'm here, check me in")
    expect visitor_names(mara) == ["Ann"]
    wait(1s)
    tab.click("Nothing changed, check me out")
    expect tab.is_visible("You're checked out.") and visitor_names(mara).is_empty()
  })
}

test "a helper reports changes, reads them back and checks out" with scenarios, test_tabs {
  play(() => {
    mara = cook_with_shelves()
    tab = visit_tab(mara, "Ann")
    tab.click("flour, first from the left")
    tab.click("Used up, and the container stays")
    add_in(
      tab,
      "baking soda",
      "Second from the left, between flour and citric acid",
      "Baking shelf",
      feels_like: "citric acid",
    )
    expect tab.is_visible("flour, first from the left, empty")
    expect tab.is_visible("baking soda, second from the left, new, could pass for citric acid")
    expect tab.is_visible("citric acid, third from the left, out of place")
    expect not tab.is_visible("Nothing changed, check me out") and visitor_names(mara) == ["Ann"]

    tab.click("Check out with 2 changes")
    expect tab.texts(css("dialog li")) == [
      "You used up flour, and left its container in place.",
      "You added baking soda at Baking shelf, second from the left.",
      "Move baking soda from Baking shelf, second from the left, to Baking shelf, third from the left, after citric acid.",
      "Baking shelf, second from the left, now holds baking soda instead of citric acid. They feel alike. Look for citric acid third from the left.",
    ]
    tab.click("That's everything, check me out")
    expect tab.is_visible("You're checked out.") and visitor_names(mara).is_empty()
  })
}

test "a helper is shown her warnings, on their screen and at the check-out"
    with scenarios, test_tabs {
  play(() => {
    (mara, ann) = mara_and_ann()
    tab = ann.open_tab("/kitchens/{id_of(mara)}")
    move_in(tab, "salt", "Second")
    lines: List<Text> = [
      "Can you put these right before you go?",
      "If you do, report that here too. Otherwise Mara will be warned:",
      "Baking, second from the left, now holds salt instead of sugar. They feel alike. Look for sugar third from the left.",
      "Baking, third from the left, now holds sugar instead of salt. They feel alike. Look for salt second from the left.",
    ]
    expect tab.texts(css(".mix-ups h3, .mix-ups p, .mix-ups li")) == lines
    tab.click("Check out with 1 change")
    expect tab.texts(css("dialog .mix-ups h3, dialog .mix-ups p, dialog .mix-ups li")) == lines
  })
}

test "someone who is crossed off as they read back isn't taken to say that nothing changed"
    with scenarios, test_tabs {
  play(() => {
    mara = cook_with_shelves()
    tab = visit_tab(mara, "Ann")
    tab.click("flour, first from the left")
    tab.click("Used up, and the container stays")
    tab.click("Check out with 1 change")
    mara.send(Server.door.cross_off(Seen.of(report_of(mara).visitors[0])))
    wait(2s)
    if tab.is_visible("That's everything, check me out") {
      tab.click("That's everything, check me out")
    }

    expect report_of(mara).lately[0].sentence == "You crossed off Ann, who hadn't checked out."
  })
}

test "a container that was reported as gone by mistake can be put back" with scenarios, test_tabs {
  play(() => {
    mara = cook_with_shelves()
    tab = visit_tab(mara, "Ann")
    tab.click("cumin, second from the left")
    expect not tab.is_visible("Rename")
    tab.click("Used up, and the container is gone")
    expect shown_on(tab, "Spice shelf") == "pepper, salt, sugar"
    put_back_in(tab, "cumin", "Second from the left, between pepper and salt (its usual spot)")
    expect findings_of(mara).shelves.is_empty()
  })
}

test "putting back an empty container doesn't hide that it ran out" with scenarios, test_tabs {
  play(() => {
    mara = cook_with_shelves()
    (ann, flour) = (helper_of(mara, "Ann"), container_id(mara, "flour"))
    _ = ann.send(reporting(mara, :empty(flour)))
    _ = ann.send(reporting(mara, :remove(flour)))
    tab = visit_tab(mara, "Bo")
    tab.click("Put back flour")
    choose_place(tab, "First from the left, before citric acid (its usual spot)")
    tab.click("It's there now")
    expect findings_of(mara).shelves
      .any(shelf => { shelf.sentences[0].starts_with("Flour ran out.") })

    wait(1s)
    tab.type("Is there anything in it?", "No, it's empty")
    tab.click("It's there now")
    expect tab.is_visible(
      "You put flour back at Baking shelf, first from the left, with its container empty."
    )
    expect findings_of(mara).shelves[0].sentences
      == ["Flour ran out. The empty container is still first from the left."]
  })
}

test "a helper moves a container by its handle" with scenarios, test_tabs {
  play(() => {
    mara = cook_with_shelves()
    tab = visit_tab(mara, "Ann")
    move_by_keys(tab, "pepper", "right", 2)
    expect spice_shelf(mara) == "cumin, salt, pepper, sugar"
    expect shown_on(tab, "Spice shelf") == "cumin, salt, pepper, sugar"
  })
}

// Lifts a container by its handle, presses that arrow key some times, and drops it.
fn move_by_keys(tab: BrowserTab, name: Str, arrow: Str, times: Int) {
  tab.press_in("Move {name}", "space")
  for _ in 0..times { tab.press(arrow) }
  tab.press("space")
}

test "a container that's dropped while another is being saved is saved too"
    with scenarios, test_tabs {
  play(() => {
    mara = cook_with_shelves()
    tab = visit_tab(mara, "Ann")
    tab.set_network(:late_request(1500ms))
    move_by_keys(tab, "pepper", "right", 2)
    move_by_keys(tab, "salt", "left", 1)
    if each(false, true) { tab.click("Visits") }
    wait(5s)
    expect spice_shelf(mara) == "salt, cumin, pepper, sugar"
  })
}

test "whatever the network does, drops are saved as the board showed them, or else refused"
    with scenarios, test_tabs {
  set_time_limit(2m)
  play(() => {
    mara = cook_with_shelves()
    (tab, bo) = (visit_tab(mara, "Ann"), helper_of(mara, "Bo"))
    (network, is_overtaken) = each(
      (NetworkMode.late_request(1500ms), false),
      (NetworkMode.late_reply(1500ms), false),
      (NetworkMode.lost_request(1), false),
      (NetworkMode.lost_reply(1), false),
      (NetworkMode.late_request(1500ms), true),
    )
    tab.set_network(network)
    move_by_keys(tab, "pepper", "right", 2)
    move_by_keys(tab, "salt", "left", 1)
    move_by_keys(tab, "sugar", "left", 2)
    expect shown_on(tab, "Spice shelf") == "salt, sugar, cumin, pepper"
    if is_overtaken { _ = bo.send(moving(mara, "cumin", "Spice shelf", 1)) }
    wait(10s)

    // The later drops were placed among jars that had moved, so they fall with the first.
    saved = if is_overtaken { "cumin, pepper, salt, sugar" } else { "salt, sugar, cumin, pepper" }
    expect spice_shelf(mara) == saved and shown_on(tab, "Spice shelf") == saved
    expect tab.has_text(css("body"), "The shelves have just changed.") == is_overtaken
  })
}

test "a helper drags a container to another shelf" with scenarios, test_tabs {
  play(() => {
    mara = cook_with_shelves()
    tab = visit_tab(mara, "Ann")
    tab.hover("Move cumin")
    tab.pointer_down()
    tab.point_at("salt, third from the left", 5.0, 40.0)
    tab.point_at(css(".jar", showing: "citric acid"), 5.0, 40.0)
    tab.pointer_up()
    expect shown_on(tab, "Baking shelf") == "flour, cumin, citric acid"
    expect spice_shelf(mara) == "pepper, salt, sugar"
  })
}

test "a position isn't saved if the shelf changed while it was being chosen"
    with scenarios, test_tabs {
  play(() => {
    mara = cook_with_shelves()
    (tab, bo) = (visit_tab(mara, "Ann"), helper_of(mara, "Bo"))
    tab.click("pepper, first from the left")
    choose_place(tab, "Second from the left, between cumin and salt")
    _ = bo.send(moving(mara, "sugar", "Spice shelf", 1))
    wait(2s)
    tab.click("It's there now")
    expect tab.has_text(css("dialog"), "changed since")
    expect spice_shelf(mara) == "sugar, pepper, cumin, salt"
  })
}

test "a change is reported once, whatever the network does" with scenarios, test_tabs {
  play(() => {
    mara = cook_with_shelves()
    tab = visit_tab(mara, "Ann")
    tab.click("cumin, second from the left")
    tab.set_network(each(:lost_request(1), :lost_reply(1), :repeat(5s)))
    tab.click("Used up, and the container is gone")
    wait(45s)
    expect tab.is_visible("Check out with 1 change") and tab.count(css("dialog")) == 0
  })
}

test "a check-out that can't be sent doesn't seem to have been" with scenarios, test_tabs {
  play(() => {
    mara = cook_with_shelves()
    tab = visit_tab(mara, "Ann")
    tab.click("I'm here, check me in")
    wait(1s)
    tab.set_network(:offline)
    tab.click("Nothing changed, check me out")
    expect becomes_true(1m, () => tab.has_text(css("body"), "The server can't be reached"))
    expect tab.is_visible("You're checked in.") and visitor_names(mara) == ["Ann"]
  })
}

type Meanwhile = crossed_off | checks_out_elsewhere | reports_elsewhere

test "whatever happens as they read back, a check-out confirms the changes that are listed" (
  events: [Meanwhile; 2],
) with scenarios, test_tabs {
  play(() => {
    mara = cook_with_shelves()
    (ann, kitchen) = (helper_of(mara, "Ann"), id_of(mara))
    _ = ann.send(emptying(mara, "flour"))
    tab = ann.open_tab("/kitchens/{kitchen}")
    tab.click("Check out with 1 change")
    for index, event in events {
      visitor = report_of(mara).visitors.first()
      match event {
        :crossed_off => if visitor is some(it) { mara.send(Server.door.cross_off(Seen.of(it))) }
        :checks_out_elsewhere =>
          ann.send(Server.visits.check_out(kitchen, visitor?.change_count else 0))
        :reports_elsewhere => { _ = ann.send(emptying(mara, ["salt", "sugar"][index])) }
      }

      wait(2s)
    }

    // The list stays open for as long as their visit does.
    is_open = tab.is_visible("That's everything, check me out")
    expect is_open or events.any(event => event is not :reports_elsewhere)
    if not is_open { return }
    count = tab.count(css(".reported li"))
    tab.click("That's everything, check me out")
    expect report_of(mara).lately[0].sentence
      == "Ann checked out after {count.with_noun("change", "changes")}."
  })
}
