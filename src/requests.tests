import calls { Edit, ExportCall }
import tasks
import server/scenarios { TestClient, kill, start }
import ./done { mara_and_ann }
import ./history
import ./main { play }
import ./replacing { removing }
import ./report { report_of }
import ./shelves
import ./visits { container_id, moving, reporting, spot_on }
import ./home

pub fn asking(cook: TestClient, shelf: Str) -> ExportCall<()> {
  Server.requests.ask(spot_on(cook, shelf, 1).shelf_id)
}

pub fn withdrawing(cook: TestClient, shelf: Str) -> ExportCall<()> {
  Server.requests.withdraw(spot_on(cook, shelf, 1).shelf_id)
}

fn asked_for(cook: TestClient) -> List<Text> { report_of(cook).requests.map(it => it.shelf_name) }

// What she has done herself, newest first.
fn own_history(cook: TestClient) -> List<Text> {
  cook.send(Server.history.page(none)).events
    .map(it => it.sentence)
    .filter(it => it.starts_with("You "))
}

const asked = "You asked for Baking to be put back."

test "asking and withdrawing are each in her history once, and don't outdate her report"
    with scenarios {
  play(() => {
    (mara, ann) = mara_and_ann()
    _ = ann.send(moving(mara, "rice", "Baking", 1))
    loaded = report_of(mara).changes
    for _ in 0..2 { mara.send(asking(mara, "Baking")) }
    expect asked_for(mara) == ["Baking"] and own_history(mara) == [asked]
    for _ in 0..2 { mara.send(withdrawing(mara, "Baking")) }
    expect asked_for(mara) == [] and report_of(mara).changes == loaded
    expect own_history(mara) == ["You withdrew your request for Baking.", asked]
  })
}

test "she can't ask for a shelf that's in order, or that she has removed" with scenarios {
  play(() => {
    (mara, _) = mara_and_ann()
    (drinks, revision) = (spot_on(mara, "Drinks", 1).shelf_id, report_of(mara).changes.revision)
    expect mara.send(Server.requests.ask(drinks)) fails e
      and e.message == "Drinks is already in order."
    mara.send(Server.shelves.remove(drinks, calls.Seen.of(revision)))
    expect mara.send(Server.requests.ask(drinks)) fails e
      and e.message == "That shelf has been removed."
  })
}

test "a helper can't ask or withdraw, even one who is a cook elsewhere" with scenarios {
  play(() => {
    (mara, ann) = mara_and_ann()
    _ = ann.send(moving(mara, "rice", "Drinks", 1))
    mara.send(asking(mara, "Baking"))
    (before, ask, withdraw) = (report_of(mara), asking(mara, "Drinks"), withdrawing(mara, "Baking"))
    expect ann.send(ask) fails e and e.kind is :forbidden
    expect ann.send(withdraw) fails e and e.kind is :forbidden
    ann.send(Server.home.set_up_kitchen())
    expect ann.send(ask) fails e and e.kind is :invalid
    ann.send(withdraw)
    expect report_of(mara) == before
  })
}

test "a request outlasts a restart and renamings, and ends for good with no entry" with scenarios {
  play(() => {
    (mara, ann) = mara_and_ann()
    _ = ann.send(moving(mara, "rice", "Baking", 1))
    mara.send(asking(mara, "Baking"))
    _ = mara.send(
      Server.shelves.rename(spot_on(mara, "Baking", 1).shelf_id, Edit.of("Baking", "Pantry"))
    )
    _ = mara.send(
      Server.shelves.rename_container(container_id(mara, "rice"), Edit.of("rice", "oats"))
    )
    kill()
    start([])
    expect asked_for(mara) == ["Pantry"]

    _ = (if each(true, false) { mara } else { ann }).send(moving(mara, "oats", "Pantry", 4))
    lately = report_of(mara).lately
    expect lately[0].sentence.contains(" moved oats ") and lately[1].sentence == asked
    _ = ann.send(moving(mara, "oats", "Pantry", 1))
    expect asked_for(mara) == []
  })
}

test "a renaming ends a request if it makes another shelf's replacement just a new container"
    with scenarios {
  play(() => {
    (mara, ann) = mara_and_ann()
    _ = ann.send(removing(mara, "sugar"))
    _ = ann.send(reporting(mara, :add("sugar", :not_sure, spot_on(mara, "Drinks", 3))))
    for shelf in ["Baking", "Drinks"] { mara.send(asking(mara, shelf)) }
    _ = mara.send(
      Server.shelves.rename_container(container_id(mara, "sugar"), Edit.of("sugar", "cocoa"))
    )
    expect asked_for(mara) == ["Baking"]
  })
}

test "two askings that race with the move that meets them leave no request" with scenarios {
  play(() => {
    (mara, ann) = mara_and_ann()
    _ = ann.send(moving(mara, "rice", "Baking", 1))
    (ask, move) = (asking(mara, "Baking"), moving(mara, "rice", "Baking", 4))
    simulate(only: [], () => {
      replies =
        tasks.map_index(3, i => if i == 0 { ann.post_call(move) } else { mara.post_call(ask) })
      refusals = replies.count(it => it.contains("Baking is already in order."))
      expect replies[0].status() == 200 and replies.count(it => it.status() < 300) == 3 - refusals
      expect asked_for(mara) == [] and own_history(mara).size == Int(refusals < 2)
    })
  })
}
