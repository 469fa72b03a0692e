import test_tabs { css, open_tab }
import server/scenarios
import ./account { join_by_form }
import ./main { play }
import ./testing/scenes { new_cook }
import ./testing/tabs { summary_in, visit_tab }

test "someone joins and sets up their kitchen" with scenarios, test_tabs {
  play(() => {
    tab = open_tab("/")
    join_by_form(tab, "Mara")
    tab.click("Set up my kitchen")
    expect tab.is_visible("List your first shelf")
  })
}

test "setting up a second time doesn't replace the kitchen" with scenarios {
  play(() => {
    expect new_cook("Mara").send(Server.home.set_up_kitchen()) fails e
      and e.message == "You have already set up your kitchen."
  })
}

test "each screen of a new kitchen says that it has nothing yet" with scenarios, test_tabs {
  play(() => {
    mara = new_cook("Mara")
    tab = mara.open_tab("/")
    expect summary_in(tab) == ["Nothing is reported out of place.", "Nobody is still checked in."]
    expect tab.is_visible("Begin by listing your shelves.")
    tab.click("History")
    expect tab.is_visible("Nothing has happened yet.")

    visit = visit_tab(mara, "Ann")
    expect visit.texts(css("#check-out p"))
      == ["You aren't checked in. Check in when you arrive, and out before you leave."]
    expect visit.is_visible("Mara hasn't listed any shelves yet.")
  })
}
