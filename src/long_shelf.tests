// A shelf that is longer than the screen is wide, on a screen of any width.
import test_tabs { css }
import server/scenarios { wait }
import ./main { play }
import ./testing/scenes { cook_with_rack, helper_of, id_of, moving }
import ./testing/tabs { move_in, shown_on }

test "on any screen a long shelf is one row, which scrolls to its last jar"
    with scenarios, test_tabs {
  set_time_limit(2m)
  play(() => {
    mara = cook_with_rack()
    for tab in [
      mara.open_tab("/shelves"),
      helper_of(mara, "Ann").open_tab("/kitchens/{id_of(mara)}"),
    ] {
      for (width, height) in [(340, 700), (844, 390), (1280, 800)] {
        tab.resize(width, height)
        jars = tab.bounding_boxes(css(".jar"))
        expect jars.size == 12 and not tab.overflows_horizontally(css("html"))
        for i in 1..12 {
          expect jars[i].x > jars[i - 1].x
            and jars[i].y + jars[i].height == jars[0].y + jars[0].height
        }

        tab.scroll_by(css(".jars"), 2000.0, 0.0)
        last = tab.bounding_box("thyme, twelfth from the left")
        expect last.x > 0.0 and last.x + last.width <= F64(width)
      }
    }
  })
}

test "on a wide screen the twelfth jar can be reached and moved" with scenarios, test_tabs {
  set_time_limit(2m)
  play(() => {
    mara = cook_with_rack()
    tab = if each(true, false) {
      mara.open_tab("/shelves")
    } else {
      helper_of(mara, "Ann").open_tab("/kitchens/{id_of(mara)}")
    }

    tab.resize(1280, 800)
    twelfth = "thyme, twelfth from the left"
    expect tab.bounding_box(twelfth).y == tab.bounding_box("basil, first from the left").y
    move_in(tab, twelfth, "First from the left, before basil")
    expect shown_on(tab, "Spice rack").starts_with("thyme, basil")
  })
}

test "a jar that's dragged to the screen's edge scrolls its shelf" with scenarios, test_tabs {
  set_time_limit(2m)
  play(() => {
    mara = cook_with_rack()
    tab = helper_of(mara, "Ann").open_tab("/kitchens/{id_of(mara)}")
    tab.resize(each(390, 1280), 800)
    tab.hover("Move basil")
    tab.pointer_down()
    shelf = tab.bounding_box(css(".jars"))
    for x in [shelf.width / 2.0, shelf.width - 5.0] { tab.point_at(css(".jars"), x, 60.0) }
    wait(5s)
    tab.pointer_up()
    expect shown_on(tab, "Spice rack").ends_with("thyme, basil")
  })
}

test "her link doesn't leave the steps' heading under the top bar" with scenarios, test_tabs {
  set_time_limit(2m)
  play(() => {
    mara = cook_with_rack()
    _ = helper_of(mara, "Ann").send(moving(mara, "thyme", "Spice rack", 1))
    tab = mara.open_tab("/")
    tab.resize(390, 600)
    tab.click("1 move would put things back.")
    bar = tab.bounding_box(css(".shell > header"))
    expect tab.bounding_box(css("#put-back h2")).y >= bar.y + bar.height
  })
}
