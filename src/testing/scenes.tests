// What scenes do without a page: set up people and kitchens, look things up, and make calls.
import calls { ExportCall, Seen }
import email { Email }
import server/scenarios { TestClient }
import ../account { joined }
import ../alike
import ../arrangement { ContainerName, Spot }
import ../change { Change, Likeness }
import ../findings { Findings }
import ../history
import ../home
import ../people
import ../report { Report }
import ../requests
import ../shelves
import ../visiting
import ../visits { Reported }

// ## People

// Someone who has joined and set up a kitchen.
pub fn new_cook(name: Str) -> TestClient {
  cook = joined(name)
  cook.send(Server.home.set_up_kitchen())
  cook
}

pub fn invite_by_name(cook: TestClient, name: Str) {
  cook.send(Server.people.invite(Email.read("{name}@example.com") else never))
}

// Someone who has joined, and has taken up the cook's invitation.
pub fn helper_of(cook: TestClient, name: Str) -> TestClient {
  helper = joined(name)
  invite_by_name(cook, name)
  helper.send(Server.visiting.join(id_of(cook)))
  helper
}

// ## Kitchens

// She has one shelf, and has noted that sugar and salt feel alike.
pub fn baker() -> TestClient {
  cook = new_cook("Mara")
  cook.send(Server.shelves.add("Baking", "flour, sugar, salt, rice"))
  note_alike_by_name(cook, ["sugar", "salt"])
  cook
}

// The usual kitchen. Mara has Baking, as above, and Drinks, and Ann is her helper.
pub fn mara_and_ann() -> (TestClient, TestClient) {
  mara = baker()
  mara.send(Server.shelves.add("Drinks", "tea, coffee"))
  ann = helper_of(mara, "Ann")
  (mara, ann)
}

// A cook with two shelves, and no notes of what feels alike.
pub fn cook_with_shelves(name: Str = "Mara") -> TestClient {
  cook = new_cook(name)
  cook.send(Server.shelves.add("Spice shelf", "pepper, cumin, salt, sugar"))
  cook.send(Server.shelves.add("Baking shelf", "flour, citric acid"))
  cook
}

pub const rack_spices: List<Text> = [
  "basil", "bay", "cayenne", "cinnamon", "cloves", "cumin", "ginger", "nutmeg", "oregano",
  "paprika", "pepper", "thyme",
]

// Her one shelf is long, and all of it feels alike.
pub fn cook_with_rack() -> TestClient {
  cook = new_cook("Mara")
  cook.send(Server.shelves.add("Spice rack", rack_spices.join(", ")))
  note_alike_by_name(cook, rack_spices.map(name => name[..]))
  cook
}

pub fn note_alike_by_name(cook: TestClient, names: [Str]) {
  cook.send(Server.alike.note_alike(names.map(name => container_id(cook, name))))
}

// ## Looking things up

pub fn id_of(cook: TestClient) -> Text { cook.send(Server.shelves.mine()).cook_id }

pub fn member_id(cook: TestClient, name: Str) -> Text {
  (cook.send(Server.people.list()).members.first_where(it => it.name == name) else never).id
}

// The id of one of the cook's containers.
pub fn container_id(cook: TestClient, name: Str) -> Int {
  containers = cook.send(Server.shelves.mine()).shelves.flat_map(shelf => shelf.containers)
  (containers.first_where(container => container.name == name) else never).id
}

pub fn spot_on(cook: TestClient, shelf_name: Str, position: Int) -> Spot {
  shelves = cook.send(Server.shelves.mine()).shelves
  Spot { shelf_id: (shelves.first_where(it => it.name == shelf_name) else never).id, position }
}

// What's on the first shelf of `cook_with_shelves`.
pub fn spice_shelf(cook: TestClient) -> Text {
  cook.send(Server.shelves.mine()).shelves[0].containers.map(it => Text(it.name)).join(", ")
}

pub fn report_of(cook: TestClient) -> Report { cook.send(Server.report.mine()) else never }

pub fn findings_of(cook: TestClient) -> Findings { report_of(cook).changes.findings }

pub fn asked_for(cook: TestClient) -> List<Text> {
  report_of(cook).requests.map(it => it.shelf_name)
}

// What she has done herself, newest first.
pub fn own_history(cook: TestClient) -> List<Text> {
  cook.send(Server.history.page(none)).events
    .map(it => it.sentence)
    .filter(it => it.starts_with("You "))
}

// ## Calls

// Each of these makes the call that a page would, if it were up to date now. They only use `cook`
// to look things up, so anyone can send the call, and can do so later.

pub fn reporting(cook: TestClient, change: Change) -> ExportCall<Reported> {
  kitchen = cook.send(Server.shelves.mine())
  Server.visits.report(kitchen.cook_id, Seen.of(kitchen.revision), change)
}

pub fn moving(cook: TestClient, name: Str, shelf: Str, position: Int) -> ExportCall<Reported> {
  reporting(cook, :move(container_id(cook, name), spot_on(cook, shelf, position)))
}

pub fn adding(
  cook: TestClient,
  name: ContainerName,
  likeness: Likeness,
  shelf: Str,
  position: Int,
) -> ExportCall<Reported> {
  reporting(cook, :add(name, likeness, spot_on(cook, shelf, position)))
}

pub fn removing(cook: TestClient, name: Str) -> ExportCall<Reported> {
  reporting(cook, :remove(container_id(cook, name)))
}

pub fn emptying(cook: TestClient, name: Str) -> ExportCall<Reported> {
  reporting(cook, :empty(container_id(cook, name)))
}

pub fn accepting(cook: TestClient, shelf: Str) -> ExportCall<()> {
  Server.report.accept_shelf(report_of(cook).changes.revision, spot_on(cook, shelf, 1).shelf_id)
}

pub fn asking(cook: TestClient, shelf: Str) -> ExportCall<()> {
  Server.requests.ask(spot_on(cook, shelf, 1).shelf_id)
}

pub fn withdrawing(cook: TestClient, shelf: Str) -> ExportCall<()> {
  Server.requests.withdraw(spot_on(cook, shelf, 1).shelf_id)
}
