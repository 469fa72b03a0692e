// The example in README.md, press by press. Keep the two the same.
import test_tabs { css, open_tab, role }
import server/scenarios { becomes_true, wait }
import ./account { join_by_form }
import ./main { play }
import ./testing/tabs { move_in }

test "from creating an account to the warning that the cook hears" with scenarios, test_tabs {
  play(() => {
    mara = open_tab("/")
    join_by_form(mara, "Mara")
    mara.click("Set up my kitchen")
    mara.type("Shelf name", "Baking")
    mara.type("Containers, from left to right", "flour, sugar, salt, rice")
    mara.click("Add shelf")

    mara.click("Alike")
    for name in ["sugar", "salt"] {
      mara.type("Containers that feel alike", name)
      mara.click(role(:option, name))
    }

    mara.press("escape")
    mara.click("These feel alike")
    mara.click("People")
    mara.type("Their email address", "ann@example.com")
    mara.click("Invite")
    wait(5s)

    ann = open_tab("/", browser: "private")
    join_by_form(ann, "Ann")
    ann.click("Join Mara's kitchen")
    move_in(ann, "salt", "Second from the left, between flour and sugar")

    mara.click("Report")
    expect mara.texts(css("#summary p, .mix-ups h2, .mix-ups li")) == [
      "2 places could fool your fingers. 2 containers are not as you expect.",
      "Ann hasn't checked out, so something may be unreported.",
      "Check before you use these",
      "Baking, second from the left, now holds salt instead of sugar. They feel alike. Look for sugar third from the left.",
      "Baking, third from the left, now holds sugar instead of salt. They feel alike. Look for salt second from the left.",
    ]
    expect mara.is_visible("Accept this as normal")
      and mara.is_visible("Ask for Baking to be put back")

    wait(1s)
    ann.click("Done")
    expect becomes_true(5s, () => mara.is_visible("Load the new report"))
    wait(1s)
    mara.click("Load the new report")
    expect mara.is_visible("Nothing is reported out of place.")
  })
}
