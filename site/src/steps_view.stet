// "How to put things back".
import calls
import router
import ../../src/putting_back { PuttingBack, StepView }
import ../../src/shelf_views { ShelvesView }
import ./saving { save_change }

// This is drawn even with nothing to say. So it notices each change that someone else makes, and
// takes the focus when a step is done.
pub view HowToPutBack(kitchen: ShelvesView) {
  live decision = calls.deciding_on(kitchen.revision)

  <div id="put-back" class="keeps-focus" tabindex="-1" autofocus={router.fragment() == "put-back"}>
    if has_anything(kitchen.putting_back) {
      <section class="notice put-back">
        <h2>"How to put things back"</h2>
        <Steps how={kitchen.putting_back}>
          view beside_first(step) {
            <button
              class="primary"
              on.click={
                await save_change(
                  kitchen.cook_id,
                  @decision.seen,
                  :move(step.id, step.to),
                  is_step: true,
                )
              }
            >
              "Done"
            </button>
          }
        </Steps>
      </section>
    }
  </div>
}

// The same for the check-out, with no button.
pub view StepsToRead(how: PuttingBack) {
  if has_anything(how) {
    <div class="notice put-back">
      <h3>"How to put things back"</h3>
      <Steps how={how}>
        view beside_first(_step) {}
      </Steps>
    </div>
  }
}

fn has_anything(how: PuttingBack) -> Bool { not (how.steps.is_empty() and how.notes.is_empty()) }

view Steps(how: PuttingBack, beside_first: view(StepView)) {
  if not how.steps.is_empty() {
    <ol class="steps">
      for index, step in how.steps {
        <li>
          <p>{step.sentence}</p>
          if index == 0 { beside_first(step) }
        </li>
      }
    </ol>
  }
  for i, note in how.notes key i { <p>{note}</p> }
}
