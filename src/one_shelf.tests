// The cook accepts one shelf of her report.
import calls { ExportCall }
import tasks
import server/scenarios { TestClient }
import ./done { mara_and_ann }
import ./main { play }
import ./replacing { removing }
import ./report { report_of }
import ./requests { own_history }
import ./visits { moving, reporting, spot_on }
import ./home

// The call that accepts a shelf, from a report that's up to date now.
pub fn accepting(cook: TestClient, shelf: Str) -> ExportCall<()> {
  Server.report.accept_shelf(report_of(cook).changes.revision, spot_on(cook, shelf, 1).shelf_id)
}

// Ann has swapped the salt and the sugar on Baking, and added cocoa to Drinks.
fn after_a_visit() -> (TestClient, TestClient) {
  (mara, ann) = mara_and_ann()
  _ = ann.send(moving(mara, "salt", "Baking", 2))
  _ = ann.send(reporting(mara, :add("cocoa", :nothing_else, spot_on(mara, "Drinks", 1))))
  (mara, ann)
}

fn listed_shelves(cook: TestClient) -> List<Text> {
  report_of(cook).changes.findings.shelves.map(it => it.name)
}

const out_of_date = "This report is out of date, so nothing was accepted. Load the new one."

test "a helper can't accept a shelf, even one who is a cook elsewhere" with scenarios {
  play(() => {
    (mara, ann) = after_a_visit()
    (before, call) = (report_of(mara), accepting(mara, "Baking"))
    expect ann.send(call) fails e and e.kind is :forbidden
    ann.send(Server.home.set_up_kitchen())
    expect ann.send(call) fails e and e.kind is :invalid
    expect report_of(mara) == before and before.changes.findings.mix_ups.size == 2
  })
}

test "her own change to a shelf that she has accepted is normal at once" with scenarios {
  play(() => {
    (mara, _) = after_a_visit()
    mara.send(accepting(mara, "Drinks"))
    _ = mara.send(moving(mara, "coffee", "Drinks", 1))
    expect listed_shelves(mara) == ["Baking"]
  })
}

test "a shelf can be accepted until twenty changes have followed its report" with scenarios {
  play(() => {
    (mara, ann) = after_a_visit()
    (call, changes) = (accepting(mara, "Drinks"), each(20, 21))
    for turn in 0..changes { _ = ann.send(moving(mara, "flour", "Baking", 2 - turn % 2)) }
    expect mara.post_call(call).contains(out_of_date) == (changes == 21)
    expect listed_shelves(mara).has("Drinks") == (changes == 21)
  })
}

test "of two shelves that are accepted at once, one is, and a change that races with them isn't"
    with scenarios {
  play(() => {
    (mara, ann) = after_a_visit()
    (names, change) = (["Baking", "Drinks"], removing(mara, "tea"))
    acceptances = names.map(name => accepting(mara, name))
    simulate(only: [], () => {
      replies = tasks.map_index(3, i => if i == 2 {
        ann.post_call(change)
      } else {
        mara.post_call(acceptances[i])
      })

      taken = if replies[0].status() < 300 { 0 } else { 1 }
      expect replies[1 - taken].contains(out_of_date)
      expect own_history(mara) == ["You accepted {names[taken]} as normal."]
      sentences = report_of(mara).changes.findings.shelves.flat_map(it => it.sentences)
      expect sentences.any(it => it.starts_with("Tea ran out.")) == (replies[2].status() == 200)
      expect listed_shelves(mara).has("Baking") == (taken == 1)
    })
  })
}
