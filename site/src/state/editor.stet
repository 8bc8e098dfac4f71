// What the pointer and the arrow keys are doing to the plan.
import extra/gestures
import widgets/dialog
import widgets/toasts
import ../rules/dragging { Draft, Edit, Grip }
import ../rules/geometry { Point }
import ../rules/placing
import ../rules/plan { ObstacleKind, Part, Plan }
import ../rules/samples { Sample }
import ./entries
import ./job
import ./viewport

const snap_pixels = 10.0

// How near to a bend a press has to be to take hold of it.
pub const knob_pixels = 14.0

pub const route_is_full = "The route has as many bends and boxes as it can hold."

pub table Tool | label: Str | draws: ObstacleKind? {
  move         | "Move"     | none
  beam         | "Beam"     | :beam
  duct         | "Duct"     | :duct
  box          | "Box"      | none
}

// `base` is the plan that the grip's numbers refer to.
data Drag { grip: Grip, from: Point, base: Plan }
type Gesture = idle | panning | dragging(Drag)

pub var tool = Tool.move
var pointers = gestures.Pointers.new()
var gesture = Gesture.idle

// A handle hears a press just before the canvas does, and leaves its grip here.
var offered: Grip? = none

pub live is_dragging = @gesture is :dragging(_)

pub fn pick_tool(picked: Tool) {
  abandon()
  @tool = picked
  if picked != :move { job.select(none) }
}

pub fn offer(grip: Grip) { @offered = grip }

// A press first ends any entry and releases any held bend, which can renumber the route. A handle's
// number may then be another part's, so the part is found by where the pointer is.
fn renumbered(grip: Grip, event: PointerEvent) -> Grip? {
  if grip is not :whole(:node(_) | :leg(_)) { return grip }
  reach = knob_pixels * viewport.frame.pixel
  Grip.whole(try job.saved.route_part_at(viewport.point_of(event), reach))
}

pub fn press(event: PointerEvent) {
  under_pointer = replace(edit @offered, none)
  if event.button != 0 { return }
  @pointers.press(event)

  // A second finger turns a drag into a pinch.
  abandon()
  grip = if @tool == :move {
    if under_pointer is some(aimed_at) { renumbered(aimed_at, event) } else { none }
  } else {
    @tool.draws.map(kind => Grip.new_obstacle(kind))
  }

  @gesture = if grip is some(taken) and @pointers.count() == 1 {
    if taken is :whole(part) { job.select(part) }
    :dragging(Drag { grip: taken, from: viewport.point_of(event), base: job.saved })
  } else {
    :panning
  }
}

pub fn move(event: PointerEvent) {
  motion = @pointers.move(event) else return
  match @gesture {
    :idle => {}
    :panning => viewport.follow(motion, event)
    :dragging(drag) => {
      if drag.base != job.saved { return abandon() }
      reach = if event.shift { 0.0 } else { snap_pixels * viewport.frame.pixel }
      to = viewport.point_of(event)
      change = dragging.drag(drag.base, drag.grip, drag.from, to, reach) else return
      job.show_draft(:drag, Draft { shown: change, change })
    }
  }
}

pub fn release(event: PointerEvent) {
  is_tap = @pointers.lift(event)
  if @pointers.count() > 0 { return }
  ended = replace(edit @gesture, :idle)
  if ended == :idle { return }
  if is_tap and @tool != :move { return place(viewport.point_of(event)) }
  if is_tap and ended == :panning { return job.select(none) }
  if ended is :dragging(_) {
    job.keep_draft(:drag)
    @tool = :move
    focus_selection()
  }
}

// Puts down what the tool makes.
pub fn place(at: Point) {
  reach = max(job.saved.box_size() / 2.0, snap_pixels * viewport.frame.pixel)
  attempt(match @tool.draws {
    some(kind) => placing.add_obstacle(job.saved, kind, at)
    none => placing.add_box(job.saved, at, reach)
  })

  // One box is no use without a second.
  if @tool != :box or job.saved.route.nodes.size > 1 { @tool = :move }
}

pub fn remove_selection() {
  abandon()
  apply(placing.remove(job.saved, job.selected else return) else return)
}

// Escape undoes one thing at a time.
pub fn back_out() {
  entries.release_bend()
  if @is_dragging { abandon() } else if @tool != :move { @tool = :move } else { job.select(none) }
}

pub fn interrupt(event: PointerEvent) {
  @pointers.cancel(event)
  abandon()
}

// For when the canvas goes away, and so won't hear the pointers lift.
pub fn let_go() {
  @pointers = gestures.Pointers.new()
  abandon()
}

// Makes way for something else. A drag is dropped, but a held bend's move is made.
pub fn abandon() {
  entries.release_bend()
  @gesture = :idle
  job.drop_draft(:drag)
}

// An arrow key moves what's selected, or else the view.
pub fn nudge(event: KeyEvent) {
  direction = match event.key {
    "ArrowLeft" => Point { x: -1.0, y: 0.0 }
    "ArrowRight" => Point { x: 1.0, y: 0.0 }
    "ArrowUp" => Point { x: 0.0, y: -1.0 }
    "ArrowDown" => Point { x: 0.0, y: 1.0 }
    else => return
  }

  event.prevent_default()
  if @is_dragging { return }
  part = job.selected else return viewport.pan(direction)
  step = if event.shift { 12.0 } else { 1.0 }
  if dragging.nudge(job.saved, part, direction * step) is some(change) { apply(change) }
}

// Makes a change, and leaves the keys working on what was changed.
pub fn apply(change: Edit) {
  job.apply(change)
  focus_selection()
}

pub fn attempt(change: Edit?) { apply(change else return toasts.show(route_is_full)) }

// The browser keeps one job, and Undo doesn't outlast a reload, so this asks before it replaces
// anyone's work.
pub action open(plan: Plan) {
  queue if running

  if plan != job.saved {
    if not Sample.all.any(sample => sample.plan() == job.saved) {
      is_agreed = await dialog.confirm(
        "Replace “{job.saved.title()}”?",
        detail: "This browser keeps only one job. To keep this one too, choose “Save as a file” first.",
        accept: "Replace it",
        is_destructive: true,
      )
      if not is_agreed { return }
    }

    toasts.show("Opened “{plan.title()}”. Undo brings back “{job.saved.title()}”.")
  }

  job.apply(Edit { plan })
  pick_tool(if plan.route.nodes.size < 2 { :box } else { :move })
}

pub fn handle_id(part: Part) -> HtmlName {
  match part {
    :node(node) => "node-{node}"
    :leg(leg) => "leg-{leg}"
    :obstacle(index) => "obstacle-{index}"
  }
}

// Tab selects each part that it passes, so the keyboard needs its own way to a part's fields.
pub fn inspect(part: Part) {
  job.select(part)
  Window.focus("selection")
}

// How far it hangs is never guessed, so this goes to that field.
pub fn go_under(index: Int) {
  job.select(Part.obstacle(index))
  job.adjust(plan => plan.obstacles[index].way = :under)
  Window.focus("hang")
}

fn focus_selection() {
  if job.selected is some(part) { Window.focus(handle_id(part)) }
}
