// The cook's report.
import ../../share/words { listed }
import ../../src/findings { ShelfFindings }
import ../../src/history { Event }
import ../../src/report { Report, Visitor }
import ../../src/requests
import ./accepting { AcceptAll, AcceptShelf, confirm_and_accept, outcome_of }
import ./findings_view { MixUps, ShelfByShelf }
import ./history_screen { EventList }
import ./last_report { BackNotice, Loaded, first_loaded }
import ./requests_view { OtherRequests, ShelfRequest }
import ./visitors_view { Visitors }

// `latest` follows the server, but the changes on the page stay as they were when it was loaded,
// until she asks for the new ones. So the text never shifts under her screen reader, and what she
// accepts is what she was told. This view only decides when that report is swapped, which is why
// it has the three things that mustn't overlap: loading, asking and accepting.
pub view ReportView(latest: Report) {
  var loaded = first_loaded(latest.changes)
  var is_accepting = false
  live changes = @loaded.changes
  live is_busy = load_newer.running or ask.running

  fn load_latest() {
    fresh = (await Server.report.mine()) else return
    @loaded = Loaded { changes: fresh.changes }
    Window.focus("summary")
  }

  // She can't accept while this runs, or the new report could arrive unheard behind the question.
  action load_newer() {
    skip if running

    await load_latest()
  }

  // Nor while this runs, or the question would leave out the new request.
  action ask(shelf_id: Int) {
    queue if running

    await Server.requests.ask(shelf_id)
  }

  // One at a time, or the report that one loads could arrive behind the next one's question. This
  // doesn't disable the buttons, since the one that she pressed has to keep the focus.
  fn accept(heard_revision: Int, only: ShelfFindings?) {
    if @is_accepting { return }
    @is_accepting = true
    on_exit(() => { @is_accepting = false })
    if not await confirm_and_accept(heard_revision, only, latest.requests) { return }
    await load_latest()
    @loaded.outcome = outcome_of(only, @changes.findings)
  }

  <Summary latest={latest} loaded={@loaded} on.load_newer={load_newer()}>
    <BackNotice latest={latest.changes} loaded={edit @loaded}/>
  </Summary>
  <MixUps findings={@changes.findings}/>
  <StepsLink count={@changes.step_count}/>
  <div class="keeps-focus" tabindex="-1"><Visitors visitors={latest.visitors}/></div>
  <ShelfByShelf findings={@changes.findings}>
    view after_shelf(shelf) {
      <ShelfRequest
        shelf={shelf}
        requests={latest.requests}
        can_ask={@changes.out_of_order.has(shelf.id)}
        on.ask={ask(shelf.id)}
      />
      <AcceptShelf
        name={shelf.name}
        tie={@changes.ties.get(shelf.id)}
        is_busy={@is_busy}
        on.accept={await accept(@changes.revision, copy shelf)}
      />
    }
  </ShelfByShelf>
  <OtherRequests shelves={@changes.findings.shelves} requests={latest.requests}/>
  if not @changes.findings.shelves.is_empty() {
    <AcceptAll is_busy={@is_busy} on.accept={await accept(@changes.revision, none)}/>
  }
  <Lately events={latest.lately}/>
}

// The top of the screen. `children` is what she has to hear before the summary.
view Summary(latest: Report, loaded: Loaded, children: view(), on.load_newer) {
  live has_newer = latest.changes.revision > loaded.changes.revision

  <title>"Your kitchen. {latest.changes.findings.summary}"</title>
  <h1>"Your kitchen"</h1>
  <div role="alert" class="news">
    if @has_newer {
      <div class="notice">
        <p>"There's a newer report, which says: {latest.changes.findings.summary}"</p>
        <button on.click={on.load_newer()}>"Load the new report"</button>
      </div>
    }
  </div>
  <div id="summary" class="summary" tabindex="-1" autofocus={loaded.is_loaded_again}>
    children()
    if not loaded.outcome.is_empty() { <p class="outcome">{loaded.outcome}</p> }
    <p>
      if @has_newer { "Out of date: " } {loaded.changes.findings.summary}
    </p>
    <p role="status">{who_is_here(latest.visitors)}</p>
  </div>
  if not latest.has_shelves {
    <p class="empty"><a href="/shelves">"Begin by listing your shelves."</a></p>
  }
}

fn who_is_here(visitors: [Visitor]) -> Text {
  if visitors.is_empty() { return "Nobody is still checked in." }
  verb = if visitors.size == 1 { "hasn't" } else { "haven't" }
  "{listed(visitors.map(it => it.name))} {verb} checked out, so something may be unreported."
}

view StepsLink(count: Int) {
  if count > 0 {
    <p class="to-steps">
      <a href="/shelves#put-back">"{count.with_noun("move", "moves")} would put things back."</a>
    </p>
  }
}

view Lately(events: [Event]) {
  if not events.is_empty() {
    <section>
      <h2>"Lately"</h2>
      <EventList events={events}/>
    </section>
  }
}
