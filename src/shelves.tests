import test_tabs { css }
import server/scenarios
import ./account { joined }
import ./main { play }
import ./testing/scenes { cook_with_shelves, emptying, helper_of, mara_and_ann, new_cook, removing }
import ./testing/tabs { add_in, choose_place, find_in, put_back_in, question_in, shown_on }

test "the cook lists a shelf, and hears each container's position" with scenarios, test_tabs {
  play(() => {
    tab = new_cook("Mara").open_tab("/shelves")
    expect tab.is_visible("List your first shelf")
    tab.type("Shelf name", "Tins")
    tab.type("Containers, from left to right", "tea, coffee, tea")
    tab.click("Add shelf")
    expect tab.has_text(css("form"), "There's already tea at Tins, first from the left.")
    tab.type("Containers, from left to right", "tea, coffee, cocoa")
    tab.click("Add shelf")
    expect shown_on(tab, "Tins") == "tea, coffee, cocoa"
    expect tab.texts(css(".jar-position")) == ["1", "2", "3"]
    expect tab.is_visible("cocoa, third from the left") and tab.is_focused("Shelf name")
  })
}

test "the cook finds a container by part of its name" with scenarios, test_tabs {
  play(() => {
    tab = cook_with_shelves().open_tab("/shelves")
    expect find_in(tab, "ACID") == "Citric acid: Baking shelf, second from the left."
    expect find_in(tab, "tea") == "Nothing on your shelves is called tea."
  })
}

test "she finds a container that's empty, but not one that's gone" with scenarios, test_tabs {
  play(() => {
    (mara, ann) = mara_and_ann()
    _ = ann.send(emptying(mara, "rice"))
    _ = ann.send(removing(mara, "coffee"))
    tab = mara.open_tab("/shelves")
    expect find_in(tab, "RI") == "Rice: Baking, fourth from the left, empty."
    expect find_in(tab, "coffee") == "Nothing on your shelves is called coffee."
    tab.click("Put back coffee")
    expect question_in(tab)
      == ["Coffee", "It was reported as gone from Drinks, second from the left."]
  })
}

test "the cook renames one shelf and removes another" with scenarios, test_tabs {
  play(() => {
    tab = cook_with_shelves().open_tab("/shelves")
    tab.click("Edit Spice shelf")
    tab.type("Name", "Rack")
    tab.click("Save")
    tab.click("Edit Baking shelf")
    tab.click("Remove this shelf")
    expect tab.is_visible("Remove Baking shelf and its 2 containers?")
    tab.click("Remove")
    expect tab.texts(css(".shelf h2")) == ["Rack"]
  })
}

test "the cook moves, adds, renames and uses up containers, and it's all normal at once"
    with scenarios, test_tabs {
  play(() => {
    tab = cook_with_shelves().open_tab("/shelves")
    tab.click("salt, third from the left")
    expect tab.texts(css("select[required] option")) == [
      "Choose a position",
      "First from the left, before pepper",
      "Second from the left, between pepper and cumin",
      "Third from the left, between cumin and sugar (its usual spot)",
      "Fourth from the left, after sugar",
    ]
    choose_place(tab, "Second from the left, between flour and citric acid", "Baking shelf")
    tab.click("It's there now")
    expect shown_on(tab, "Baking shelf") == "flour, salt, citric acid"
    expect tab.is_focused(css("h2", text: "Baking shelf"))

    add_in(tab, "cloves", "First from the left, before pepper", "Spice shelf")
    expect tab.is_visible("You added cloves at Spice shelf, first from the left.")

    tab.click("cumin, third from the left")
    tab.click("Used up, and the container is gone")
    tab.click("pepper, second from the left")
    tab.type("Name", "black pepper")
    tab.click("Rename")
    expect shown_on(tab, "Spice shelf") == "cloves, black pepper, sugar"
    expect tab.count(css(".is-changed")) == 0 and tab.count(css(".gone")) == 0
  })
}

test "the cook's shelves show a helper's changes, and she can put them right"
    with scenarios, test_tabs {
  play(() => {
    mara = cook_with_shelves()
    ann = helper_of(mara, "Ann")
    _ = ann.send(removing(mara, "cumin"))
    _ = ann.send(emptying(mara, "flour"))
    tab = mara.open_tab("/shelves")
    expect tab.texts(css(".shelf:first-child .jar"))
      == ["1 pepper", "2 salt out of place", "3 sugar out of place"]
    expect tab.texts(css(".shelf:first-child .gone button")) == ["Put back cumin"]

    tab.click("salt, second from the left, out of place")
    expect tab.is_visible(
      "It's listed at Spice shelf, second from the left. Its usual spot is Spice shelf, third from the left."
    )
    tab.click("Close")
    put_back_in(tab, "cumin", "Second from the left, between pepper and salt (its usual spot)")
    tab.click("flour, first from the left, empty")
    tab.click("It's been refilled")
    tab.click("Report")
    expect tab.is_visible("Nothing is reported out of place.")
  })
}

test "someone with no kitchen is told why they have no shelves" with scenarios, test_tabs {
  play(() => {
    tab = joined("Ann").open_tab("/shelves")
    expect tab.is_visible("That's only for a cook, and you haven't set up a kitchen.")
  })
}
