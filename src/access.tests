import server/access_test { Customer }
import server/scenarios
import ./account { joined }
import ./shelves { cook_with_shelves }
import ./main { play }

// This finds each export by itself, and fails if one lets a user see or change another's kitchen.
test "each route keeps kitchens apart" with scenarios {
  set_time_limit(5m)
  access_test.run(play, set_up_users, [:shared("/_calls/account/join"), :shared("/_calls/reset/*")])
}

// This is called for each of two kitchens, on one server.
fn set_up_users(name: Str) -> Customer {
  (cook, signed_out) = (cook_with_shelves(name), joined("old-{name}"))
  expect signed_out.post("/_calls/sign_out", "").status() == 204
  Customer { people: [cook], refused: [(signed_out, "/_calls/home/me")] }
}
