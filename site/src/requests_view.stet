// The cook's requests for a shelf to be put back.
import ../../src/requests { Request }

// In her report.
pub view OwnRequest(request: Request) {
  <div class="row request">
    <p>"You've asked for {request.shelf_name} to be put back."</p>
    <button
      class="small"
      aria-label="Withdraw your request for {request.shelf_name}"
      on.click={await Server.requests.withdraw(request.shelf_id)}
    >
      "Withdraw"
    </button>
  </div>
}

// For her people.
pub view RequestsBy(cook_name: Str, requests: [Request]) {
  for request in requests {
    <p class="request">"{cook_name} has asked for {request.shelf_name} to be put back."</p>
  }
}
