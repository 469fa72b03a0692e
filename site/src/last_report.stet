// The report that the cook last loaded, which Back and Forward return to. They draw a screen from
// its last results and then start it over with fresh ones, which would otherwise swap the report
// while she listens.
import browser
import router
import ../../src/report { Changes }

// The report that's on her screen. `outcome` says what she has just accepted, if anything.
pub data Loaded { changes: Changes, is_loaded_again: Bool = false, outcome: Text = "" }

// The report to show when her screen opens.
pub fn first_loaded(latest: Changes) -> Loaded {
  if not has_returned() { return Loaded { changes: latest } }
  if recall() is some(changes) { return Loaded { changes } }
  Loaded { changes: latest, is_loaded_again: true }
}

// Keeps `loaded` for Back, and tells her if Back has had to load another.
pub view BackNotice(latest: Changes, edit loaded: Loaded) {
  task keep_for_back {
    restart on @loaded.changes

    remember(@loaded.changes)
  }

  // Back scrolls to where she was in the other report, once this one is drawn.
  task go_to_top {
    run while @loaded.is_loaded_again

    _ = await Window.next_frame()
    Window.scroll("html", 0, 0)
  }

  // Back can show this page again just as she left it, without starting the view over.
  task check_on_return {
    loop {
      await Window.wait_for(["pagehide"])
      @loaded.is_loaded_again = false
      await Window.wait_for(["pageshow"])
      last = last_revision() else continue
      if last == @loaded.changes.revision { continue }
      await until latest.revision >= last
      @loaded = Loaded { changes: latest, is_loaded_again: true }
      Window.focus("summary")
    }
  }

  if @loaded.is_loaded_again {
    <p><strong>"This report was loaded again, and may have changed."</strong></p>
  }
}

// ## What the tab remembers

var last_loaded: Changes? = none

// The browser may bring back an earlier page with all its vars, after she has loaded a newer report
// on another. So the tab also stores the revision of the last one.
const revision_key = "last-report"

fn remember(loaded: Changes) {
  @last_loaded = loaded

  // An earlier page first draws its own old results, and those mustn't count as the last report.
  if last_revision() is some(last) and last > loaded.revision { return }
  _ = Storage.set(:session, revision_key, "{loaded.revision}")
}

// It's none if the browser allows no storage.
fn last_revision() -> Int? { (try Storage.get(:session, revision_key)).to_int() }

// It's none if this page doesn't have that report, as after a reload.
fn recall() -> Changes? {
  kept = try @last_loaded
  if last_revision() is some(last) and last != kept.revision { return none }
  kept
}

// Whether Back or Forward has led here. The router doesn't know if that loaded the page.
fn has_returned() -> Bool {
  if router.arrival is not :loaded { return router.arrival is :back_forward }
  loading = window.performance.get_entries_by_type("navigation").first() else return false

  // As a PerformanceNavigationTiming, it would send every test of the report to Chromium.
  fields = JSON.parse(loading.as_json()) catch _ { panic("as_json gives JSON") }
  fields.get("type")?.as_text() == "back_forward"
}
