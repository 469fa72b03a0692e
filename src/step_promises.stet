// What following the steps has to achieve, for claims to use. None of this is built, and
// step_lemmas.stet shows that it's so.
import ../share/words { from_the_left }
import ./arrangement { Arrangement, Placed, Spot }
import ./names { has_distinct_spellings_spec, sound_of }
import ./order { is_in_order }
import ./promised_limits
import ./putting_back { PuttingBack }
import ./replacements { replaces }
import ./steps { Plan, Step }

// Whether following the steps leads to `end`, where every shelf is in order unless the plan names a
// gap in it, or else says that there's no room on a shelf that's full.
pub spec fn puts_in_order(
  plan: Plan,
  normal: Arrangement,
  current: Arrangement,
  end: Arrangement,
) -> Bool {
  leads(plan.steps, current, end) and match plan.no_room {
    some(no_room) => end.row(no_room.shelf_id).size >= promised_limits.per_shelf
    none => every shelf_id: Int {
      plan.gone.any(it => it.spot.shelf_id == shelf_id) or is_in_order(normal, end, shelf_id)
    }
  }
}

// Whether it's gone, and nothing replaces it, unless she expects another of that name too.
pub spec fn leaves_a_gap(gone: Placed, normal: Arrangement, current: Arrangement) -> Bool {
  opaque

  has_namesake = any spot: Spot {
    spot != gone.spot
      and normal.at(spot) is some(other)
      and sound_of(other.name) == sound_of(gone.container.name)
  }

  normal.at(gone.spot) == gone.container
    and not current.has_container(gone.container.id)
    and every spot: Spot {
      if current.at(spot) is some(added) and replaces(normal, current, added, gone.container) {
        has_namesake
      }
    }
}

// Whether the screens are sent the plan's first ten steps, a count of the rest, and each reason
// that a shelf may be left out of order. This repeats putting_back.stet's wording on purpose.
pub spec fn tells_the_plan(sent: PuttingBack, plan: Plan, current: Arrangement) -> Bool {
  opaque

  shown = promised_limits.shown_steps
  sent.steps.size == min(plan.steps.size, shown)
    and (every i in 0..sent.steps.size {
      sent.steps[i].id == plan.steps[i].container.id
        and sent.steps[i].to == plan.steps[i].to
        and sent.steps[i].sentence == step_in_words(plan.steps[i], current)
    })
    and (if plan.steps.size > shown { sent.notes.has("And {plan.steps.size - shown} more.") })
    and (if plan.no_room is some(it) {
      sent.notes.has("There's no room on {current.shelf_name(it.shelf_id)} for {it.name}.")
    })
    and every it in plan.gone { sent.notes.has(gap_in_words(it, current)) }
}

pub spec fn step_in_words(step: Step, current: Arrangement) -> Text {
  from = "{current.shelf_name(step.from.shelf_id)}, {from_the_left(step.from.position)}"
  to = "{current.shelf_name(step.to.shelf_id)}, {from_the_left(step.to.position)}"
  match step.after {
    some(left) => "Move {step.container.name} from {from}, to {to}, after {left}."
    none => "Move {step.container.name} from {from}, to {to}."
  }
}

spec fn gap_in_words(gone: Placed, current: Arrangement) -> Text {
  "{current.shelf_name(gone.spot.shelf_id)} can't be put back while {gone.container.name} is gone. If you have its container, put it back empty."
}

// What's true of every saved kitchen.
pub spec fn can_plan(normal: Arrangement, current: Arrangement) -> Bool {
  normal.has_distinct_ids() and current.has_distinct_ids() and has_distinct_spellings_spec(current)
}

// Whether the step can be done as it says, and takes the shelves from `was` to `now`.
pub spec fn is_step(step: Step, was: Arrangement, now: Arrangement) -> Bool {
  opaque

  (id, to) = (step.container.id, step.to)
  was.at(step.from) == step.container
    and now.at(to) == step.container
    and now.has_only_at(id, to)
    and now.differs_only_in(id, was)
    and now.row(to.shelf_id).size <= promised_limits.per_shelf
    and step.after == now.row(to.shelf_id).get(to.position - 2)?.name
}

// Whether doing the steps in turn takes the shelves from `start` to `end`.
pub spec fn leads(steps: [Step], start: Arrangement, end: Arrangement) -> Bool {
  last = steps.last() else return identical(start, end)
  any before: Arrangement {
    leads(steps[..steps.size - 1], start, before) and is_step(last, before, end)
  }
}
