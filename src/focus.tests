// A screen reader loses its place if a press removes what had the focus, and nothing else takes it.
import test_tabs { css }
import server/scenarios
import ./door
import ./home
import ./main { play }
import ./shelves
import ./testing/scenes { helper_of, invite_by_name, new_cook, note_alike_by_name }

// `presses` has a button on the screen, and then one in each dialog that follows.
data Removal { is_cook: Bool, path: Text, presses: List<Text> }

const removals: List<Removal> = [
  Removal { is_cook: true, path: "/", presses: ["Cross off The plumber", "Cross off"] },
  Removal {
    is_cook: true,
    path: "/shelves",
    presses: ["Edit Tins", "Remove this shelf", "Remove"],
  },
  Removal { is_cook: true, path: "/alike", presses: ["Ungroup tea"] },
  Removal { is_cook: true, path: "/people", presses: ["Note Ann as here"] },
  Removal { is_cook: true, path: "/people", presses: ["Remove Ann", "Remove"] },
  Removal { is_cook: true, path: "/kitchens", presses: ["Decline Ann's invitation"] },
  Removal { is_cook: false, path: "/kitchens", presses: ["Stop visiting Mara", "Stop visiting"] },
  Removal {
    is_cook: false,
    path: "/people",
    presses: ["Withdraw the invitation to mara@example.com"],
  },
]

test "the focus stays on the screen when a press removes a list's only row"
    with scenarios, test_tabs {
  play(() => {
    mara = new_cook("Mara")
    mara.send(Server.shelves.add("Tins", "tea, coffee"))
    note_alike_by_name(mara, ["tea", "coffee"])
    mara.send(Server.door.note_guest("The plumber"))
    ann = helper_of(mara, "Ann")
    ann.send(Server.home.set_up_kitchen())
    invite_by_name(ann, "Mara")

    Removal { is_cook, path, presses } = removals[each(0..removals.size)]
    tab = (if is_cook { mara } else { ann }).open_tab(path)
    tab.click(presses[0])
    for label in presses[1..] { tab.click(css("dialog button", text: label)) }
    expect tab.count(css("main:focus-within")) == 1
  })
}
