// The steps on each screen, and their "Done" button.
import test_tabs { css, role }
import server/scenarios { wait }
import ./main { play }
import ./shelves
import ./testing/scenes {
  adding, container_id, cook_with_rack, findings_of, helper_of, id_of, mara_and_ann, moving,
  new_cook, rack_spices, removing, reporting, spot_on,
}
import ./testing/tabs { press_done, shown_on, steps_in, summary_in }

test "one move mends twelve warnings" with scenarios, test_tabs {
  play(() => {
    mara = cook_with_rack()
    ann = helper_of(mara, "Ann")
    _ = ann.send(moving(mara, "thyme", "Spice rack", 1))
    (report, tab) = (mara.open_tab("/"), ann.open_tab("/kitchens/{id_of(mara)}"))
    expect report.count(css(".mix-ups li")) == 12
    expect report.texts(css(".mix-ups + p a")) == ["1 move would put things back."]
    expect steps_in(tab) == [
      "Move thyme from Spice rack, first from the left, to Spice rack, twelfth from the left, after pepper.",
    ]

    press_done(tab)
    expect tab.is_visible("Check out with 2 changes")
      and not tab.is_visible("How to put things back")
    expect tab.is_focused(css("#put-back"))

    // Her link is counted as of when she loaded the report.
    wait(2s)
    expect report.is_visible("1 move would put things back.")
    report.click("Load the new report")
    expect summary_in(report)[0] == "Nothing is reported out of place."
    expect report.count(css(".to-steps")) == 0
  })
}

test "a reversed rack shows ten steps, to her by the link and to a visitor at the check-out"
    with scenarios, test_tabs {
  play(() => {
    mara = cook_with_rack()
    ann = helper_of(mara, "Ann")
    for name in rack_spices[1..] { _ = ann.send(moving(mara, name, "Spice rack", 1)) }
    tab = mara.open_tab("/")
    tab.click("11 moves would put things back.")
    lines = steps_in(tab)
    expect tab.is_focused(css("#put-back")) and lines[10..] == ["And 1 more."]
    expect lines[0]
      == "Move bay from Spice rack, eleventh from the left, to Spice rack, twelfth from the left, after basil."
    expect tab.count(css("#put-back button")) == 1
      and tab.count(css(".steps li:first-child button")) == 1

    visit = ann.open_tab("/kitchens/{id_of(mara)}")
    visit.click("Check out with 11 changes")
    expect visit.texts(css("dialog .put-back p")) == lines
    expect visit.count(css("dialog .put-back button")) == 0
  })
}

test "the steps that are left read as they did, whoever presses Done" with scenarios, test_tabs {
  play(() => {
    (mara, ann) = mara_and_ann()
    _ = ann.send(moving(mara, "salt", "Drinks", 1))
    _ = ann.send(moving(mara, "tea", "Baking", 2))
    _ = ann.send(adding(mara, "cocoa", :nothing_else, "Baking", 1))
    tab = if each(true, false) {
      ann.open_tab("/kitchens/{id_of(mara)}")
    } else {
      mara.open_tab("/shelves")
    }

    steps: List<Text> = [
      "Move salt from Drinks, first from the left, to Baking, fifth from the left, after sugar.",
      "Move cocoa from Baking, first from the left, to Baking, sixth from the left, after rice.",
      "Move tea from Baking, second from the left, to Drinks, first from the left.",
    ]
    for done in 0..3 {
      expect steps_in(tab) == steps[done..]
      press_done(tab)
      expect tab.is_focused(css("#put-back"))
    }

    report = mara.open_tab("/")
    expect steps_in(tab) == []
      and report.texts(css(".by-shelf li")) == [
        "New: cocoa, fifth from the left. The container feels like nothing else on your shelves.",
      ]
    expect report.texts(css(".to-steps, .by-shelf button")) == ["Accept Baking as normal"]
  })
}

test "the step is the same however salt came to be before sugar" with scenarios, test_tabs {
  play(() => {
    (mara, ann) = mara_and_ann()
    match each(0..3) {
      0 => { _ = ann.send(moving(mara, "salt", "Baking", 2)) }
      1 => { _ = ann.send(moving(mara, "sugar", "Baking", 3)) }
      else => {
        _ = ann.send(removing(mara, "sugar"))
        _ = ann.send(adding(mara, "Sugar", :nothing_else, "Baking", 3))
      }
    }

    expect steps_in(ann.open_tab("/kitchens/{id_of(mara)}")) == [
      "Move salt from Baking, second from the left, to Baking, third from the left, after sugar.",
    ]
  })
}

test "Done is refused if someone else's change came first, whether or not the screen has it"
    with scenarios, test_tabs {
  play(() => {
    (mara, ann) = mara_and_ann()
    bo = helper_of(mara, "Bo")
    _ = ann.send(moving(mara, "salt", "Baking", 2))
    tab = ann.open_tab("/kitchens/{id_of(mara)}")
    (change, is_shown) = (moving(mara, each("flour", "coffee"), "Drinks", 1), each(true, false))
    if not is_shown {
      tab.set_network(:late_request(1500ms), only: "visits/report")
      tab.click("Done")
    }

    _ = bo.send(change)
    wait(3s)
    if is_shown { tab.click("Done") }
    expect tab.has_text(
      css("body"),
      if is_shown { "changed since" } else { "The shelves have just changed." },
    )
    expect tab.is_visible("Check out with 1 change")

    press_done(tab)
    expect tab.is_visible("Check out with 2 changes")
  })
}

test "a double click, or a lost reply, doesn't take the next step too" with scenarios, test_tabs {
  play(() => {
    (mara, ann) = mara_and_ann()
    _ = ann.send(moving(mara, "rice", "Baking", 1))
    _ = ann.send(moving(mara, "coffee", "Drinks", 1))
    tab = ann.open_tab("/kitchens/{id_of(mara)}")
    tab.set_network(each(:ok, :lost_reply(1)))
    tab.double_click("Done")
    wait(45s)
    expect steps_in(tab) == [
      "Move coffee from Drinks, first from the left, to Drinks, second from the left, after tea.",
    ]
  })
}

test "a shelf with a gap waits for its container to be put back" with scenarios, test_tabs {
  play(() => {
    (mara, ann) = mara_and_ann()
    sugar = container_id(mara, "sugar")
    _ = ann.send(removing(mara, "sugar"))
    _ = ann.send(moving(mara, "salt", "Baking", 1))
    _ = ann.send(moving(mara, "rice", "Drinks", 2))
    tab = ann.open_tab("/kitchens/{id_of(mara)}")
    gap =
      "Baking can't be put back while sugar is gone. If you have its container, put it back empty."
    expect steps_in(tab) == [
      "Move rice from Drinks, second from the left, to Baking, second from the left, after salt.",
      gap,
    ]
    press_done(tab)
    expect steps_in(tab) == [gap] and shown_on(tab, "Baking") == "salt, rice, flour"

    _ = ann.send(reporting(mara, :put_back(sugar, spot_on(mara, "Baking", 1), true)))
    wait(2s)
    expect steps_in(tab)
      == ["Move flour from Baking, fourth from the left, to Baking, first from the left."]
  })
}

test "a shelf that has lost everything has no steps, and a sentence for each gap"
    with scenarios, test_tabs {
  play(() => {
    (mara, ann) = mara_and_ann()
    for name in ["tea", "coffee"] { _ = ann.send(removing(mara, name)) }
    tab = mara.open_tab("/")
    expect tab.texts(css(".by-shelf h3, .by-shelf li, .by-shelf p")) == [
      "Drinks",
      "Tea ran out. The container that was first from the left is gone.",
      "Coffee ran out. The container that was second from the left is gone.",
      "There's nothing on this shelf now.",
    ]
    expect tab.count(css(".to-steps")) == 0

    tab.click("Shelves")
    expect steps_in(tab) == [
      "Drinks can't be put back while tea is gone. If you have its container, put it back empty.",
      "Drinks can't be put back while coffee is gone. If you have its container, put it back empty.",
    ]
  })
}

test "a container that's brought home to a shelf with a gap doesn't swap with one like it"
    with scenarios, test_tabs {
  play(() => {
    (mara, ann) = mara_and_ann()
    (gone, place) =
      each(("rice", "second from the left, after flour"), ("flour", "first from the left"))
    _ = ann.send(removing(mara, gone))
    _ = ann.send(moving(mara, "sugar", "Drinks", 3))
    tab = ann.open_tab("/kitchens/{id_of(mara)}")
    expect tab.texts(css(".steps p"))
      == ["Move sugar from Drinks, third from the left, to Baking, {place}."]

    press_done(tab)
    found = findings_of(mara)
    if gone == "rice" {
      expect found.mix_ups == [] and found.summary == "1 container is not as you expect."
    } else {
      // The gap itself has shifted the salt.
      expect found.mix_ups == [
        "Baking, second from the left, now holds salt instead of sugar. They feel alike. Look for sugar first from the left.",
      ]
    }
  })
}

test "with no room for the first step, there's no button and no link" with scenarios, test_tabs {
  play(() => {
    mara = new_cook("Mara")
    names = List.filled_by(30, index => if index == 2 { "salt" } else { "jar {index}" })
    mara.send(Server.shelves.add("Baking", names.join(", ")))
    mara.send(Server.shelves.add("Drinks", "tea, coffee"))
    ann = helper_of(mara, "Ann")
    _ = ann.send(moving(mara, "salt", "Drinks", 1))
    _ = ann.send(adding(mara, "cocoa", :nothing_else, "Baking", 30))
    tab = ann.open_tab("/kitchens/{id_of(mara)}")
    expect steps_in(tab) == ["There's no room on Baking for salt."]
      and not tab.is_visible(role(:button, "Done"))
    expect mara.open_tab("/").count(css(".to-steps")) == 0
  })
}
