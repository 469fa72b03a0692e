// Accepting the report, or one shelf of it. `only` is that shelf, or none for the whole report.
import widgets/dialog
import ../../src/findings { Findings, ShelfFindings }
import ../../src/report
import ../../src/requests { Request }

// Asks her first, and returns whether she agreed.
pub fn confirm_and_accept(heard_revision: Int, only: ShelfFindings?, requests: [Request]) -> Bool {
  question = "Accept {only?.name else "this"} as normal?"
  if not await dialog.confirm(question, consequences(only, requests), accept: "Accept") {
    return false
  }

  if only is some(shelf) {
    await Server.report.accept_shelf(heard_revision, shelf.id)
  } else {
    await Server.report.accept(heard_revision)
  }

  true
}

fn consequences(only: ShelfFindings?, requests: [Request]) -> Text {
  var sentences = List<Text>()
  if only is none {
    sentences.push("From now on, your report will compare the shelves with this order.")
  }

  for request in requests {
    if only is none or only?.id == request.shelf_id {
      sentences.push("This may end your request for {request.shelf_name}.")
    }
  }

  sentences.join(" ")
}

// What she hears first afterward. `left` is from the report that was then loaded.
pub fn outcome_of(only: ShelfFindings?, left: Findings) -> Text {
  if only is some(shelf) { return "Accepted {shelf.name}." }
  if left.shelves.is_empty() { return "Accepted." }
  "Accepted, apart from what changed after you loaded the report. Here's what is left."
}

// If there's a `tie`, she reads that in place of the button.
pub view AcceptShelf(name: Str, tie: Text?, is_busy: Bool, on.accept) {
  if tie is some(reason) {
    <p class="muted">{reason}</p>
  } else {
    <div>
      <button class="small" disabled={is_busy} on.click={await on.accept()}>
        "Accept {name} as normal"
      </button>
    </div>
  }
}

pub view AcceptAll(is_busy: Bool, on.accept) {
  <div class="accept">
    <button class="primary" disabled={is_busy} on.click={await on.accept()}>
      "Accept this as normal"
    </button>
    <p class="muted">
      "Or ask someone to put things back. What's back in place leaves the report."
    </p>
  </div>
}
