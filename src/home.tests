import test_tabs { open_tab }
import server/scenarios
import ./account { join_by_form }
import ./main { play }
import ./testing/scenes { new_cook }

test "someone joins and sets up their kitchen" with scenarios, test_tabs {
  play(() => {
    tab = open_tab("/")
    join_by_form(tab, "Mara")
    tab.click("Set up my kitchen")
    expect tab.is_visible("List your first shelf")
  })
}

test "setting up a second time doesn't replace the kitchen" with scenarios {
  play(() => {
    expect new_cook("Mara").send(Server.home.set_up_kitchen()) fails e
      and e.message == "You have already set up your kitchen."
  })
}
