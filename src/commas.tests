// A shelf's order has commas between its containers, so a name with one would sound like two.
import test_tabs { css }
import server/scenarios
import ./main { play }
import ./people { helper_of, id_of }
import ./replacing { baker }
import ./report { report_of }
import ./shelves

const refusal = "A container's name can't have a comma."

test "a comma is refused when a container is added or renamed, and nothing changes"
    with scenarios, test_tabs {
  play(() => {
    mara = baker()
    visit = helper_of(mara, "Ann").open_tab("/kitchens/{id_of(mara)}")
    (shelves_before, report_before) = (mara.send(Server.shelves.mine()), report_of(mara))
    visit.click("Add a container to Baking")
    visit.type("What's in it", "beans, black")
    visit.type("Position", "First from the left, before flour")
    visit.click("Add it")
    expect visit.has_text(css("dialog"), refusal)

    tab = mara.open_tab("/shelves")
    tab.click("rice, fourth from the left")
    tab.type("Name", "rice, brown")
    tab.click("Rename")
    expect tab.has_text(css("dialog"), refusal)
    expect mara.send(Server.shelves.mine()) == shelves_before and report_of(mara) == report_before
  })
}
