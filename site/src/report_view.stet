// The cook's report.
import widgets/dialog
import ../../share/words { listed }
import ../../src/findings { ShelfFindings }
import ../../src/report { Changes, Report, Visitor }
import ../../src/requests { Request }
import ./findings_view { MixUps, ShelfByShelf }
import ./history_screen { EventList }
import ./last_report { has_returned, last_revision, recall, remember }
import ./requests_view { OwnRequest }
import ./visitors_view { Visitors }

// `latest` follows the server, but the changes on the page stay as they were when it was loaded,
// until she asks for the new ones. So the text never shifts under her screen reader, and what she
// accepts is what she was told.
pub view ReportView(latest: Report) {
  var loaded = if has_returned() { recall() else latest.changes } else { latest.changes }
  var is_loaded_again = has_returned() and recall() is none
  var outcome = ""
  var is_accepting = false
  live is_busy = load_news.running or ask.running
  live has_news = latest.changes.revision > @loaded.revision

  task keep_for_back {
    restart on @loaded

    remember(@loaded)
  }

  // Back scrolls to where she was in the other report, once this one is drawn.
  task go_to_top {
    run while @is_loaded_again

    _ = await Window.next_frame()
    Window.scroll("html", 0, 0)
  }

  // Back can show this page again just as she left it, without starting the view over.
  task check_on_return {
    loop {
      await Window.wait_for(["pagehide"])
      @is_loaded_again = false
      await Window.wait_for(["pageshow"])
      last = last_revision() else continue
      if last == @loaded.revision { continue }
      await until latest.changes.revision >= last
      show(latest.changes, is_unasked: true)
    }
  }

  fn show(changes: Changes, is_unasked: Bool = false) {
    @loaded = changes
    @is_loaded_again = is_unasked
    @outcome = ""
    Window.focus("summary")
  }

  fn load_latest() {
    fresh = (await Server.report.mine()) else return
    show(fresh.changes)
  }

  // She can't accept while this runs, or the new report could arrive unheard behind the question.
  action load_news() {
    skip if running

    await load_latest()
  }

  // Nor while this runs, or the question would leave out the new request.
  action ask(shelf_id: Int) {
    queue if running

    await Server.requests.ask(shelf_id)
  }

  // One at a time, or the report that one loads could arrive behind the next one's question. This
  // doesn't disable the buttons, since the one that she pressed has to keep the focus.
  fn accept(heard_revision: Int, only: ShelfFindings?) {
    if @is_accepting { return }
    @is_accepting = true
    on_exit(() => { @is_accepting = false })
    if only is some(shelf) {
      await accept_shelf(heard_revision, shelf)
    } else {
      await accept_all(heard_revision)
    }
  }

  fn accept_all(heard_revision: Int) {
    detail = "From now on, your report will compare the shelves with this order.{warnings_for(latest.requests)}"
    if not await dialog.confirm("Accept this as normal?", detail, accept: "Accept") { return }
    await Server.report.accept(heard_revision)
    await load_latest()
    @outcome = if @loaded.findings.shelves.is_empty() {
      "Accepted."
    } else {
      "Accepted, apart from what changed after you loaded the report. Here's what is left."
    }
  }

  fn accept_shelf(heard_revision: Int, shelf: ShelfFindings) {
    detail = warnings_for(latest.requests.filter(it => it.shelf_id == shelf.id)).trim()
    if not await dialog.confirm("Accept {shelf.name} as normal?", detail, accept: "Accept") {
      return
    }

    await Server.report.accept_shelf(heard_revision, shelf.id)
    await load_latest()
    @outcome = "Accepted {shelf.name}."
  }

  <title>"Your kitchen. {latest.changes.findings.summary}"</title>
  <h1>"Your kitchen"</h1>
  <div role="alert" class="news">
    if @has_news {
      <div class="notice">
        <p>"There's a newer report, which says: {latest.changes.findings.summary}"</p>
        <button on.click={load_news()}>"Load the new report"</button>
      </div>
    }
  </div>
  <div id="summary" class="summary" tabindex="-1" autofocus={@is_loaded_again}>
    if @is_loaded_again {
      <p><strong>"This report was loaded again, and may have changed."</strong></p>
    }
    if not @outcome.is_empty() { <p class="outcome">{@outcome}</p> }
    <p>
      if @has_news { "Out of date: " } {@loaded.findings.summary}
    </p>
    <p role="status">{who_is_here(latest.visitors)}</p>
  </div>
  if not latest.has_shelves {
    <p class="empty"><a href="/shelves">"Begin by listing your shelves."</a></p>
  }
  <MixUps findings={@loaded.findings}/>
  if @loaded.step_count > 0 {
    <p class="to-steps">
      <a href="/shelves#put-back">
        "{@loaded.step_count.with_noun("move", "moves")} would put things back."
      </a>
    </p>
  }
  <div class="keeps-focus" tabindex="-1"><Visitors visitors={latest.visitors}/></div>
  <ShelfByShelf findings={@loaded.findings}>
    view after_shelf(shelf) {
      <div class="keeps-focus" tabindex="-1">
        if latest.requests.first_where(it => it.shelf_id == shelf.id) is some(request) {
          <OwnRequest request={request}/>
        } else if @loaded.out_of_order.has(shelf.id) {
          <button class="small" on.click={ask(shelf.id)}>
            "Ask for {shelf.name} to be put back"
          </button>
        }
      </div>
      if @loaded.ties.get(shelf.id) is some(reason) {
        <p class="muted">{reason}</p>
      } else {
        <div>
          <button
            class="small"
            disabled={@is_busy}
            on.click={await accept(@loaded.revision, copy shelf)}
          >
            "Accept {shelf.name} as normal"
          </button>
        </div>
      }
    }
  </ShelfByShelf>

  // On another page she may have asked about a shelf that this report doesn't have.
  <div class="keeps-focus" tabindex="-1">
    for request in latest.requests
        if not @loaded.findings.shelves.any(it => it.id == request.shelf_id) {
      <OwnRequest request={request}/>
    }
  </div>
  if not @loaded.findings.shelves.is_empty() {
    <div class="accept">
      <button class="primary" disabled={@is_busy} on.click={await accept(@loaded.revision, none)}>
        "Accept this as normal"
      </button>
      <p class="muted">
        "Or ask someone to put things back. What's back in place leaves the report."
      </p>
    </div>
  }
  if not latest.lately.is_empty() {
    <section>
      <h2>"Lately"</h2>
      <EventList events={latest.lately}/>
    </section>
  }
}

fn warnings_for(requests: [Request]) -> Text {
  requests.map(it => " This may end your request for {it.shelf_name}.").join("")
}

fn who_is_here(visitors: [Visitor]) -> Text {
  if visitors.is_empty() { return "Nobody is still checked in." }
  verb = if visitors.size == 1 { "hasn't" } else { "haven't" }
  "{listed(visitors.map(it => it.name))} {verb} checked out, so something may be unreported."
}
