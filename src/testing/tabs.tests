// What scenes read and press on the page.
import test_tabs { BrowserTab, css }
import server/scenarios { TestClient, wait }
import ./scenes { helper_of, id_of }

// A new helper's screen for the cook's kitchen.
pub fn visit_tab(cook: TestClient, name: Str) -> BrowserTab {
  helper_of(cook, name).open_tab("/kitchens/{id_of(cook)}")
}

// ## Reading

pub fn summary_in(tab: BrowserTab) -> List<Text> { tab.texts(css("#summary p")) }

pub fn sentences_in(tab: BrowserTab) -> List<Text> { tab.texts(css(".by-shelf li")) }

pub fn steps_in(tab: BrowserTab) -> List<Text> { tab.texts(css("#put-back p")) }

// The containers that a tab shows on a shelf.
pub fn shown_on(tab: BrowserTab, shelf: Str) -> Text {
  tab.texts(css(".jars[aria-label='{shelf}'] .jar-name")).join(", ")
}

pub fn question_in(tab: BrowserTab) -> List<Text> { tab.texts(css("dialog h2, dialog p")) }

// ## Pressing

// It waits first, or the page would take this for a double press of the last "Done".
pub fn press_done(tab: BrowserTab) {
  wait(1s)
  tab.click("Done")
}

// Accepts that shelf, or else the whole report.
pub fn press_accept(tab: BrowserTab, shelf: Str? = none) {
  tab.click("Accept {shelf else "this"} as normal")
  tab.click("Accept")
}

// Looks for a container on her shelves screen, and returns the answer.
pub fn find_in(tab: BrowserTab, sought: Str) -> Text {
  tab.type("Find a container", sought)
  tab.click("Find")
  tab.texts(css(".finder p")).join("")
}

// ## The dialogs for a change

// `jar` is a container's name, or its whole label, such as "salt, third from the left".
pub fn open_jar(tab: BrowserTab, jar: Str) {
  if jar.has(',') { tab.click(jar) } else { tab.click(css(".jar[aria-label^='{jar},']")) }
}

// `position` is an option's first word, or all of it, such as "First from the left, before tea".
// Without `shelf`, it's on the one that the dialog starts with.
pub fn choose_place(tab: BrowserTab, position: Str, shelf: Str? = none) {
  if shelf is some(name) { tab.type("Shelf", name) }
  options = tab.texts(css("select[required] option"))
  chosen = options.first_where(it => it == position or it.cut(' ').0 == position) else never
  tab.type("Position", chosen)
}

pub fn move_in(tab: BrowserTab, jar: Str, position: Str, shelf: Str? = none) {
  open_jar(tab, jar)
  choose_place(tab, position, shelf)
  tab.click("It's there now")
}

// It has some in it.
pub fn put_back_in(tab: BrowserTab, name: Str, position: Str, shelf: Str? = none) {
  tab.click("Put back {name}")
  choose_place(tab, position, shelf)
  tab.type("Is there anything in it?", "Yes, it has some in it")
  tab.click("It's there now")
}

// Without `feels_like`, it skips that question.
pub fn add_in(tab: BrowserTab, name: Str, position: Str, shelf: Str, feels_like: Str? = none) {
  tab.click("Add a container to {shelf}")
  tab.type("What's in it", name)
  choose_place(tab, position)
  if feels_like is some(other) { tab.type("By touch alone, it feels like", other) }
  tab.click("Add it")
}
