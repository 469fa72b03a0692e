// The visitors who haven't checked out.
import calls
import icons { Icon }
import widgets/dialog
import widgets/relative_time { RelativeTime }
import ../../src/door
import ../../src/report { Visitor }

pub view Visitors(visitors: [Visitor]) {
  if not visitors.is_empty() {
    <section class="notice visitors">
      <h2><Icon name={icons.door_open}/>"Not checked out"</h2>
      <ul class="sentences">
        for visitor in visitors { <VisitorRow visitor={visitor}/> }
      </ul>
    </section>
  }
}

view VisitorRow(visitor: Visitor) {
  live changes = if visitor.change_count == 0 {
    "nothing"
  } else {
    visitor.change_count.with_noun("change", "changes")
  }

  live decision = calls.deciding_on(visitor)

  fn cross_off() {
    detail = "Do this once you've asked them, or have checked the shelves yourself."
    if await dialog.confirm("Cross off {visitor.name}?", detail, accept: "Cross off") {
      await Server.door.cross_off(@decision.seen)
    }
  }

  <li>
    <p>
      "{visitor.name} came "
      <Arrival key={visitor.since} at={visitor.since}/>
      ", and has reported {@changes} so far."
    </p>
    <button class="small" aria-label="Cross off {visitor.name}" on.click={await cross_off()}>
      "Cross off"
    </button>
  </li>
}

// For the first minute RelativeTime says "now", which can't follow "came".
view Arrival(at: Moment) {
  var is_recent = Clock.now() < at + 1m

  task grow_old {
    while @is_recent {
      await sleep(1s)
      @is_recent = Clock.now() < at + 1m
    }
  }

  if @is_recent { "just now" } else { <RelativeTime at={at} is_past={true}/> }
}
