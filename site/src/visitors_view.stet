// The visitors who haven't checked out.
import icons { Icon }
import widgets/relative_time { RelativeTime }
import ../../src/report { Visitor }

pub view Visitors(visitors: [Visitor]) {
  if not visitors.is_empty() {
    <section class="notice visitors">
      <h2><Icon name={icons.door_open}/>"Not checked out"</h2>
      <ul class="sentences">
        for visitor in visitors { <VisitorRow visitor={visitor}/> }
      </ul>
    </section>
  }
}

view VisitorRow(visitor: Visitor) {
  live changes = if visitor.change_count == 0 {
    "nothing"
  } else {
    visitor.change_count.with_noun("change", "changes")
  }

  <li>
    <p>
      "{visitor.name} came "
      <RelativeTime at={visitor.since} is_past={true}/>
      ", and has reported {@changes} so far."
    </p>
  </li>
}
