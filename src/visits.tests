import calls { ExportCall }
import tasks
import server/scenarios { TestClient, anonymous, kill, start }
import ./account { joined }
import ./arrangement { Spot }
import ./main { play }
import ./people { helper_of, id_of, member_id }
import ./shelves { cook_with_shelves }

// The id of one of the cook's containers.
pub fn container_id(cook: TestClient, name: Str) -> Int {
  containers = cook.send(Server.shelves.mine()).shelves.flat_map(shelf => shelf.containers)
  (containers.first_where(container => container.name == name) else never).id
}

pub fn spot_on(cook: TestClient, shelf_name: Str, position: Int) -> Spot {
  shelves = cook.send(Server.shelves.mine()).shelves
  Spot { shelf_id: (shelves.first_where(it => it.name == shelf_name) else never).id, position }
}

// The call that reports a change, from a page that's up to date now.
pub fn reporting(cook: TestClient, change: Change) -> ExportCall<Text> {
  kitchen = cook.send(Server.shelves.mine())
  Server.visits.report(kitchen.cook_id, Seen.of(kitchen.revision), change)
}

pub fn moving(cook: TestClient, name: Str, shelf_name: Str, position: Int) -> ExportCall<Text> {
  reporting(cook, :move(container_id(cook, name), spot_on(cook, shelf_name, position)))
}

pub fn spice_shelf(cook: TestClient) -> Text {
  cook.send(Server.shelves.mine()).shelves[0].containers.map(it => Text(it.name)).join(", ")
}

test "someone who has reported a change can't say that nothing changed" with scenarios {
  play(() => {
    mara = cook_with_shelves()
    (ann, kitchen) = (helper_of(mara, "Ann"), id_of(mara))
    _ = ann.send(moving(mara, "salt", "Spice shelf", 1))
    ann.send(Server.visits.check_in(kitchen))
    expect ann.send(Server.visits.check_out(kitchen, Seen.of(0))) fails e
      and e.message.starts_with("Your list of changes is different now.")
    expect ann.send(Server.visits.mine(kitchen)).since is not none
    ann.send(Server.visits.check_out(kitchen, Seen.of(1)))
    expect ann.send(Server.visits.mine(kitchen)).since is none
  })
}

test "of several people who report from the same shelves at once, one succeeds" with scenarios {
  play(() => {
    simulate(only: [], () => {
      mara = cook_with_shelves()
      helpers = ["Ann", "Bo", "Cy"].map(name => helper_of(mara, name))
      moves = ["cumin", "salt", "sugar"].map(name => moving(mara, name, "Spice shelf", 1))
      replies = tasks.map_index(3, i => helpers[i].post_call(moves[i]))
      expect replies.count(reply => reply.contains("The shelves have just changed")) == 2
      winner = replies.find_where(reply => reply.status() == 200) else never
      outcomes = [
        "cumin, pepper, salt, sugar",
        "salt, pepper, cumin, sugar",
        "sugar, pepper, cumin, salt",
      ]
      expect spice_shelf(mara) == outcomes[winner]
    })
  })
}

test "a change is saved once, even if the server crashes or its disk fails" with scenarios {
  play(() => {
    mara = cook_with_shelves()
    ann = helper_of(mara, "Ann")
    (same_call, move) =
      (ann.with_header("idempotency-key", "k1"), moving(mara, "salt", "Spice shelf", 1))
    _ = simulate(() => same_call.post_call(move))
    _ = same_call.send(move)
    kill()
    start([])
    expect ann.send(Server.visits.mine(id_of(mara))).changes.size == 1
    expect spice_shelf(mara) == "salt, pepper, cumin, sugar"
  })
}

test "a stranger or someone who was removed can't see or change a kitchen" with scenarios {
  play(() => {
    mara = cook_with_shelves()
    (kitchen, removed) = (id_of(mara), helper_of(mara, "Ann"))
    mara.send(Server.people.remove(member_id(mara, "Ann")))
    expect anonymous().send(Server.visits.mine(kitchen)) fails e and e.kind is :signed_out
    for outsider in [removed, joined("Mal")] {
      expect outsider.send(Server.visits.mine(kitchen)) fails e and e.kind is :not_found
      expect outsider.send(Server.visits.check_in(kitchen)) fails e and e.kind is :not_found
      expect outsider.send(moving(mara, "salt", "Spice shelf", 1)) fails e and e.kind is :not_found
      expect outsider.send(Server.visits.check_out(kitchen, Seen.of(0))) fails e
        and e.kind is :not_found
    }
  })
}

test "the cook isn't a visitor in her own kitchen" with scenarios {
  play(() => {
    mara = cook_with_shelves()
    expect mara.send(Server.visits.check_in(id_of(mara))) fails e and e.kind is :forbidden
  })
}
