import test_tabs { css, role }
import server/scenarios
import ./main { play }
import ./testing/scenes {
  container_id, cook_with_shelves, findings_of, helper_of, id_of, moving, note_alike_by_name,
}
import ./testing/tabs { add_in, summary_in }

test "the cook notes what feels alike, and later takes one out" with scenarios, test_tabs {
  play(() => {
    tab = cook_with_shelves().open_tab("/alike")
    for pair in [["salt", "sugar"], ["citric acid", "salt"]] {
      for name in pair {
        tab.type("Containers that feel alike", name)
        tab.click(role(:option, name))
      }

      tab.press("escape")
      tab.click("These feel alike")
    }

    expect tab.texts(css(".group h2")) == ["Salt, sugar and citric acid feel alike."]
    tab.click("Ungroup sugar")
    expect tab.texts(css(".group h2")) == ["Salt and citric acid feel alike."]
  })
}

test "a likeness needs two containers" with scenarios, test_tabs {
  play(() => {
    tab = cook_with_shelves().open_tab("/alike")
    tab.click("These feel alike")
    expect tab.has_text(css("form"), "Pick two or more containers.")
  })
}

test "the report leads with the mix-ups, then the visitors, then the shelves"
    with scenarios, test_tabs {
  play(() => {
    mara = cook_with_shelves()
    _ = helper_of(mara, "Ann").send(moving(mara, "pepper", "Baking shelf", 3))

    // A likeness counts even if she only notes it after the move.
    note_alike_by_name(mara, ["salt", "sugar"])
    tab = mara.open_tab("/")
    expect summary_in(tab)[0]
      == "1 place could fool your fingers. 4 containers are not as you expect."
    expect tab.texts(css("main h2"))
      == ["Check before you use these", "Not checked out", "Shelf by shelf", "Lately"]
    expect tab.texts(css(".mix-ups li")) == [
      "Spice shelf, third from the left, now holds sugar instead of salt. They feel alike. Look for salt second from the left.",
    ]
    expect tab.texts(css(".by-shelf h3, .by-shelf p")) == [
      "Spice shelf",
      "From the left, it's now: cumin, salt, sugar.",
      "Spice shelf can't be accepted by itself, because pepper moved from Spice shelf to Baking shelf.",
      "Baking shelf",
      "From the left, it's now: flour, citric acid, pepper.",
      "Baking shelf can't be accepted by itself, because pepper moved from Spice shelf to Baking shelf.",
    ]
  })
}

test "a helper's doubt is a warning until the cook settles it" with scenarios, test_tabs {
  play(() => {
    mara = cook_with_shelves()
    ann = helper_of(mara, "Ann")

    // Ann skips the question of what it feels like.
    tab = ann.open_tab("/kitchens/{id_of(mara)}")
    add_in(tab, "cornstarch", "First from the left, before flour", "Baking shelf")
    expect findings_of(mara).mix_ups.size == 1
    expect ann.send(Server.alike.note_distinct(container_id(mara, "cornstarch"))) fails e
      and e.kind is :forbidden
    mara.open_tab("/alike").click("Nothing else feels like cornstarch")
    expect findings_of(mara).mix_ups.is_empty()
  })
}
