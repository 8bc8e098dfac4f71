// The plan that's open, which is saved in the browser at each change, and its history.
import storage
import extra/undo
import ../rules/layout { lay_out }
import ../rules/plan { Plan }
import ../rules/samples { Sample }

// Undo would erase what another tab has done, so the history ends there.
live store = storage.slot("plan", Sample.workshop.plan(), on.outside_change: @history.clear())
var history = undo.History<Plan>.new(max_steps: 200)

pub live plan = @store.value
pub live runs = lay_out(@plan)
pub live flag_count = @runs.sum(laid => laid.flag_count())
pub live can_undo = @history.can_undo()
pub live can_redo = @history.can_redo()

// Makes this the plan, as one step for Undo.
pub fn save(next: Plan) {
  if next == @store.value { return }
  @history.record(@store.value)
  @store.set(next)
}

pub fn step_back() {
  var earlier = copy @store.value
  if @history.undo(edit earlier) { @store.set(earlier) }
}

pub fn step_forward() {
  var later = copy @store.value
  if @history.redo(edit later) { @store.set(later) }
}
