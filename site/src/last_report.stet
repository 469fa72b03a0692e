// The report that the cook last loaded, which Back and Forward return to. They draw a screen from
// its last results and then start it over with fresh ones, which would otherwise swap the report
// while she listens.
import browser
import router
import ../../src/report { Changes }

var last_loaded: Changes? = none

// The browser may bring back an earlier page with all its vars, after she has loaded a newer report
// on another. So the tab also stores the revision of the last one.
const revision_key = "last-report"

pub fn remember(loaded: Changes) {
  @last_loaded = loaded

  // An earlier page first draws its own old results, and those mustn't count as the last report.
  if last_revision() is some(last) and last > loaded.revision { return }
  _ = Storage.set(:session, revision_key, "{loaded.revision}")
}

// It's none if the browser allows no storage.
pub fn last_revision() -> Int? { (try Storage.get(:session, revision_key)).to_int() }

// It's none if this page doesn't have that report, as after a reload.
pub fn recall() -> Changes? {
  kept = try @last_loaded
  if last_revision() is some(last) and last != kept.revision { return none }
  kept
}

// Whether Back or Forward has led here. The router doesn't know if that loaded the page.
pub fn has_returned() -> Bool {
  if router.arrival is not :loaded { return router.arrival is :back_forward }
  loading = window.performance.get_entries_by_type("navigation").first() else return false

  // As a PerformanceNavigationTiming, it would send every test of the report to Chromium.
  fields = JSON.parse(loading.as_json()) catch _ { panic("as_json gives JSON") }
  fields.get("type")?.as_text() == "back_forward"
}
