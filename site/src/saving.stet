// Saving a change to a container, whether it comes from a dialog, a drag or a step's "Done".
import calls { Seen }
import widgets/toasts
import ../../src/change { Change }
import ../../src/visits

const not_normal = "That isn't normal until you accept it in your report, so you won't be warned if someone undoes it."

// Saves a change, and says in words what was saved. A step only leads back to what's normal, so the
// cook isn't told to accept it.
pub fn save_change(cook_id: Str, revision: Seen<Int>, change: Change, is_step: Bool = false) {
  saved = await Server.visits.report(cook_id, revision, change)
  if saved.is_waiting and not is_step {
    toasts.show("You {saved.words}. {not_normal}", kind: :warning)
  } else {
    toasts.show("You {saved.words}.", kind: :success)
  }
}
