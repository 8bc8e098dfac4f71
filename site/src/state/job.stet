// The plan that's open, which is saved in the browser at each change, and its history.
import storage
import extra/undo
import widgets/toasts
import ../rules/dragging { Draft, Edit }
import ../rules/layout { lay_out }
import ../rules/plan { Part, Plan }
import ../rules/samples { Sample }

live store = storage.slot("plan", Sample.workshop.plan(), on.outside_change: start_afresh())
var history = undo.History<Plan>.new(max_steps: 200)
var chosen: Part? = none

// This changes when another part is picked, and not when the chosen one is only renumbered.
pub var picks = 0

// A draft is shown in place of the saved plan, until it's kept or dropped. Saving any change drops
// them all.
pub type Source = drag | held_bend
var drafts = Map<Source, Draft>()

live draft = @drafts.get(:drag) else @drafts.get(:held_bend)
live shown = @draft?.shown else Edit { plan: @store.value, part: @chosen }

pub live saved = @store.value
pub live plan = @shown.plan
pub live selected: Part? = if @shown.part is some(part) and @plan.has(part) { part } else { none }
pub live runs = lay_out(@plan)
pub live flag_count = @runs.sum(laid => laid.flag_count())
pub live can_undo = @history.can_undo()
pub live can_redo = @history.can_redo()

task report_unreadable_plan {
  if @store.is_unreadable {
    toasts.show(
      "The plan that was saved here couldn't be read, so this is a sample.",
      kind: :warning,
    )
  }
}

// Undo would erase what another tab has done, so the history ends there.
fn start_afresh() {
  @history.clear()
  @drafts.clear()
  @chosen = none
}

pub fn select(part: Part?) {
  if part != @chosen { @picks += 1 }
  @chosen = part
}

// Makes the change, as one step for Undo.
pub fn apply(change: Edit) {
  @drafts.clear()
  @chosen = change.part
  if change.plan == @store.value { return }
  @history.record(@store.value)
  @store.set(change.plan)
}

// Changes a setting, and keeps the selection.
pub fn adjust(change: fn(edit Plan)) {
  keep_draft(:held_bend)
  var next = copy @store.value
  change(edit next)
  apply(Edit { plan: next, part: @chosen })
}

pub fn show_draft(source: Source, draft: Draft) { @drafts[source] = draft }
pub fn drop_draft(source: Source) { _ = @drafts.swap_remove(source) }

pub fn keep_draft(source: Source) {
  if @drafts.swap_remove(source) is some(draft) { apply(draft.change) }
}

pub fn step_back() {
  var earlier = copy @store.value
  if @history.undo(edit earlier) { return_to(earlier) }
}

pub fn step_forward() {
  var later = copy @store.value
  if @history.redo(edit later) { return_to(later) }
}

// Parts are known by their places, so the selection would jump if any had come or gone.
fn return_to(version: Plan) {
  has_same_parts = version.route.nodes.map(it => it.kind) == @saved.route.nodes.map(it => it.kind)
    and version.obstacles.map(it => it.kind) == @saved.obstacles.map(it => it.kind)
  if not has_same_parts { @chosen = none }
  @drafts.clear()
  @store.set(version)
}
