// A shelf's order has commas between its containers, so a name with one would sound like two.
import test_tabs { css }
import server/scenarios
import ./change { Change }
import ./kitchen_rules
import ./listing
import ./main { play }
import ./shelves
import ./testing/samples { baking, jar, names_on, sample_kitchen, spices, spot }
import ./testing/scenes { baker, helper_of, id_of, report_of }
import ./testing/tabs { add_in }

const refusal = "A container's name can't have a comma."

test "a comma is refused when a container is added or renamed, and nothing changes"
    with scenarios, test_tabs {
  play(() => {
    mara = baker()
    visit = helper_of(mara, "Ann").open_tab("/kitchens/{id_of(mara)}")
    (shelves_before, report_before) = (mara.send(Server.shelves.mine()), report_of(mara))
    add_in(visit, "beans, black", "First from the left, before flour", "Baking")
    expect visit.has_text(css("dialog"), refusal)

    tab = mara.open_tab("/shelves")
    tab.click("rice, fourth from the left")
    tab.type("Name", "rice, brown")
    tab.click("Rename")
    expect tab.has_text(css("dialog"), refusal)
    expect mara.send(Server.shelves.mine()) == shelves_before and report_of(mara) == report_before
  })
}

test "a name that was saved with a comma stays, and its container can still be used" {
  var kitchen = sample_kitchen()
  kitchen.current.place(jar(30, "beans, black"), spot(baking, 1))
  kitchen.accept(kitchen.revision)
  changes: List<Change> = [
    :move(30, spot(spices, 1)),
    :empty(30),
    :remove(30),
    :put_back(30, spot(baking, 2), false),
  ]
  for change in changes {
    was = copy kitchen
    _ = kitchen.record_for_visitor("ann", "Ann", Moment.epoch(), change)
    expect kitchen_rules.adds_no_comma(was, kitchen)
  }

  expect kitchen.current.at(spot(baking, 2))?.name == "beans, black"
  expect listing.rename_container(edit kitchen, 30, "beans, red") fails e and e.message == refusal
  listing.rename_container(edit kitchen, 30, "black beans")
  expect names_on(kitchen.current, baking) == "flour, black beans, citric acid"
}
