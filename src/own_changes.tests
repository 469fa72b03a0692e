// What the cook hears when a change of her own has to wait in her report.
import test_tabs { BrowserTab, css }
import server/scenarios { wait }
import ./done { mara_and_ann, press_done }
import ./main { play }
import ./one_shelf { accepting }
import ./people { id_of }
import ./report { report_of }
import ./visits { container_id, moving, reporting }

const not_normal = "That isn't normal until you accept it in your report, so you won't be warned if someone undoes it."

// What the newest toast says, without its button.
fn heard_in(tab: BrowserTab) -> Text {
  (tab.texts(css("[data-kind]")).first() else never).replace(" ×", "")
}

fn open_jar(tab: BrowserTab, name: Str) {
  wait(1s)
  tab.click(css(".jar[aria-label^='{name},']"))
}

fn choose_position(tab: BrowserTab, position: Int) {
  tab.type("Position", tab.texts(css("select[required] option"))[position])
}

fn move_in(tab: BrowserTab, name: Str, shelf: Str, position: Int) {
  open_jar(tab, name)
  tab.type("Shelf", shelf)
  choose_position(tab, position)
  tab.click("It's there now")
}

fn add_in(tab: BrowserTab, name: Str, shelf: Str, position: Int) {
  wait(1s)
  tab.click("Add a container to {shelf}")
  tab.type("What's in it", name)
  choose_position(tab, position)
  tab.click("Add it")
}

test "she hears at once that her change is waiting, and her history doesn't say so"
    with scenarios, test_tabs {
  play(() => {
    (mara, ann) = mara_and_ann()
    _ = ann.send(reporting(mara, :empty(container_id(mara, "rice"))))
    tab = mara.open_tab("/shelves")
    move_in(tab, "salt", "Baking", 2)
    moved = "You moved salt from Baking, third from the left, to Baking, second from the left."
    expect heard_in(tab) == "{moved} {not_normal}"
    expect report_of(mara).lately[0].sentence == moved

    add_in(tab, "icing sugar", "Baking", 5)
    expect heard_in(tab) == "You added icing sugar at Baking, fifth from the left. {not_normal}"
    mara.send(accepting(mara, "Baking"))
    _ = ann.send(moving(mara, "salt", "Baking", 3))
    expect report_of(mara).changes.findings.mix_ups.size == 2
  })
}

test "she doesn't if it's normal at once, or puts the container back, or is a step's Done"
    with scenarios, test_tabs {
  play(() => {
    (mara, ann) = mara_and_ann()
    visit = ann.open_tab("/kitchens/{id_of(mara)}")
    move_in(visit, "salt", "Baking", 2)
    expect heard_in(visit)
      == "You moved salt from Baking, third from the left, to Baking, second from the left."

    tab = mara.open_tab("/shelves")
    move_in(tab, "coffee", "Drinks", 1)
    expect heard_in(tab)
      == "You moved coffee from Drinks, second from the left, to Drinks, first from the left."
    move_in(tab, "salt", "Baking", 3)
    expect heard_in(tab)
      == "You moved salt from Baking, second from the left, to Baking, third from the left."

    // The first step leaves the salt in her report, since the tea is still to its left.
    _ = ann.send(moving(mara, "salt", "Drinks", 1))
    _ = ann.send(moving(mara, "tea", "Baking", 2))
    wait(2s)
    tab.reload()
    press_done(tab)
    expect heard_in(tab)
      == "You moved salt from Drinks, first from the left, to Baking, fourth from the left."
    press_done(tab)
    expect heard_in(tab)
      == "You moved tea from Baking, second from the left, to Drinks, second from the left."
    expect not tab.is_visible("Done")
  })
}
