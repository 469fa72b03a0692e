// "How to put things back", in words.
import ./arrangement { Arrangement, Spot }
import ./findings { spot_in_words }
import ./step_promises
import ./steps { Step, plan }

// `id` is the container's, which no other step moves.
pub data StepView { key id: Int, to: Spot, sentence: Text }

// `notes` follow the steps. They count those that aren't shown, and say what moves can't mend.
pub data PuttingBack { steps: List<StepView>, notes: List<Text> }

const shown_steps = 10

pub fn putting_back(normal: Arrangement, current: Arrangement) -> PuttingBack {
  claim step_promises.tells_the_plan(result, plan(normal, current), current)

  planned = plan(normal, current)
  shown = planned.steps[..min(planned.steps.size, shown_steps)]
  var notes = List<Text>()
  if planned.steps.size > shown.size { notes.push("And {planned.steps.size - shown.size} more.") }
  if planned.no_room is some(it) {
    notes.push("There's no room on {current.shelf_name(it.shelf_id)} for {it.name}.")
  }

  for it in planned.gone {
    notes.push(
      "{current.shelf_name(it.spot.shelf_id)} can't be put back while {it.container.name} is gone. If you have its container, put it back empty."
    )
  }

  PuttingBack {
    steps: shown.map(it => StepView {
      id: it.container.id,
      to: it.to,
      sentence: in_words(current, it),
    }),
    notes,
  }
}

fn in_words(current: Arrangement, step: Step) -> Text {
  (from, to) = (spot_in_words(current, step.from), spot_in_words(current, step.to))
  after = if step.after is some(name) { ", after {name}" } else { "" }
  "Move {step.container.name} from {from}, to {to}{after}."
}
