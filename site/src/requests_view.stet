// The cook's requests for a shelf to be put back.
import ../../src/findings { ShelfFindings }
import ../../src/requests { Request }

// Under a shelf in her report.
pub view ShelfRequest(shelf: ShelfFindings, requests: [Request], can_ask: Bool, on.ask) {
  <div class="keeps-focus" tabindex="-1">
    if requests.first_where(it => it.shelf_id == shelf.id) is some(request) {
      <OwnRequest request={request}/>
    } else if can_ask {
      <button class="small" on.click={on.ask()}>"Ask for {shelf.name} to be put back"</button>
    }
  </div>
}

// On another page she may have asked about a shelf that this report doesn't have.
pub view OtherRequests(shelves: [ShelfFindings], requests: [Request]) {
  <div class="keeps-focus" tabindex="-1">
    for request in requests if not shelves.any(it => it.id == request.shelf_id) {
      <OwnRequest request={request}/>
    }
  </div>
}

view OwnRequest(request: Request) {
  <div class="row request">
    <p>"You've asked for {request.shelf_name} to be put back."</p>
    <button
      class="small"
      aria-label="Withdraw your request for {request.shelf_name}"
      on.click={await Server.requests.withdraw(request.shelf_id)}
    >
      "Withdraw"
    </button>
  </div>
}

// For her people.
pub view RequestsBy(cook_name: Str, requests: [Request]) {
  for request in requests {
    <p class="request">"{cook_name} has asked for {request.shelf_name} to be put back."</p>
  }
}
