// What the cook hears when a change of her own has to wait in her report.
import test_tabs { BrowserTab, css }
import server/scenarios { wait }
import ./main { play }
import ./testing/scenes {
  accepting, adding, emptying, findings_of, id_of, mara_and_ann, moving, removing, report_of,
}
import ./testing/tabs { add_in, move_in, open_jar, press_done, put_back_in }

const not_normal = "That isn't normal until you accept it in your report, so you won't be warned if someone undoes it."

// What the newest toast says, without its button.
fn heard_in(tab: BrowserTab) -> Text {
  (tab.texts(css("[data-kind]")).first() else never).replace(" ×", "")
}

test "she hears at once that her change is waiting, and her history doesn't say so"
    with scenarios, test_tabs {
  play(() => {
    (mara, ann) = mara_and_ann()
    _ = ann.send(emptying(mara, "rice"))
    tab = mara.open_tab("/shelves")
    move_in(tab, "salt", "Second", "Baking")
    moved = "You moved salt from Baking, third from the left, to Baking, second from the left."
    expect heard_in(tab) == "{moved} {not_normal}"
    expect report_of(mara).lately[0].sentence == moved

    add_in(tab, "icing sugar", "Fifth", "Baking")
    expect heard_in(tab) == "You added icing sugar at Baking, fifth from the left. {not_normal}"
    mara.send(accepting(mara, "Baking"))
    _ = ann.send(moving(mara, "salt", "Baking", 3))
    expect findings_of(mara).mix_ups.size == 2
  })
}

test "she doesn't if it's normal at once, or puts the container back, or is a step's Done"
    with scenarios, test_tabs {
  play(() => {
    (mara, ann) = mara_and_ann()
    visit = ann.open_tab("/kitchens/{id_of(mara)}")
    move_in(visit, "salt", "Second", "Baking")
    expect heard_in(visit)
      == "You moved salt from Baking, third from the left, to Baking, second from the left."

    tab = mara.open_tab("/shelves")
    move_in(tab, "coffee", "First", "Drinks")
    expect heard_in(tab)
      == "You moved coffee from Drinks, second from the left, to Drinks, first from the left."
    move_in(tab, "salt", "Third", "Baking")
    expect heard_in(tab)
      == "You moved salt from Baking, second from the left, to Baking, third from the left."

    // The first step leaves the salt in her report, since the tea is still to its left.
    _ = ann.send(moving(mara, "salt", "Drinks", 1))
    _ = ann.send(moving(mara, "tea", "Baking", 2))
    wait(2s)
    tab.reload()
    press_done(tab)
    expect heard_in(tab)
      == "You moved salt from Drinks, first from the left, to Baking, fourth from the left."
    press_done(tab)
    expect heard_in(tab)
      == "You moved tea from Baking, second from the left, to Drinks, second from the left."
    expect not tab.is_visible("Done")
  })
}

// ## Every kind of change, after every kind of news

type News = nothing | emptied | moved | moved_away | gone | replaced | neighbor_emptied | elsewhere
type Deed = put_first | put_in_its_spot | put_away | empty_or_refill | use_up | add

// Does that to the salt, from her shelves screen. Returns false if it can't be done.
fn do_to_salt(tab: BrowserTab, deed: Deed) -> Bool {
  is_there = tab.count(css(".jar[aria-label^='salt,']")) == 1
  (shelf, position) = match deed {
    :add => {
      if not is_there { add_in(tab, "salt", "Third", "Drinks") }
      return not is_there
    }
    :empty_or_refill | :use_up => {
      if not is_there { return false }
      open_jar(tab, "salt")
      tab.click(
        if deed is :use_up {
          "Used up, and the container is gone"
        } else if tab.is_visible("It's been refilled") {
          "It's been refilled"
        } else {
          "Used up, and the container stays"
        }
      )
      return true
    }
    :put_first => ("Baking", "First")
    :put_in_its_spot => ("Baking", "Third")
    :put_away => ("Drinks", "Second")
  }

  if is_there {
    move_in(tab, "salt", position, shelf)
  } else {
    put_back_in(tab, "salt", position, shelf)
  }

  not tab.is_visible("That's where it already is. Choose its new place.")
}

test "she's told that it isn't normal just when her report then has that container"
    with scenarios, test_tabs {
  set_time_limit(2m)
  play(() => {
    (mara, ann) = mara_and_ann()
    (news, deed) = (News.all[each(0..News.all.size)], Deed.all[each(0..Deed.all.size)])
    match news {
      :nothing => {}
      :emptied => { _ = ann.send(emptying(mara, "salt")) }
      :moved => { _ = ann.send(moving(mara, "salt", "Baking", 2)) }
      :moved_away => { _ = ann.send(moving(mara, "salt", "Drinks", 1)) }
      :gone | :replaced => { _ = ann.send(removing(mara, "salt")) }
      :neighbor_emptied => { _ = ann.send(emptying(mara, "rice")) }
      :elsewhere => { _ = ann.send(moving(mara, "coffee", "Drinks", 1)) }
    }

    if news is :replaced { _ = ann.send(adding(mara, "salt", :not_sure, "Baking", 3)) }
    tab = mara.open_tab("/shelves")
    if not do_to_salt(tab, deed) { return }

    // The salt that was replaced is another container than the one that she has changed.
    sentences = findings_of(mara).shelves.flat_map(shelf => shelf.sentences)
    is_in_report = if news is :replaced or deed is :add {
      sentences.any(it => it.starts_with("New: salt"))
    } else {
      sentences.any(it => it.starts_with("Salt") or it.starts_with("Refilled: salt"))
    }

    told = report_of(mara).lately[0].sentence
    expect heard_in(tab) == if is_in_report { "{told} {not_normal}" } else { told }
  })
}
