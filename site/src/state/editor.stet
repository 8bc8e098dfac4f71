// What the pointer and the arrow keys are doing to the plan.
import extra/gestures
import ../rules/dragging { Edit, Grip }
import ../rules/geometry { Point }
import ../rules/plan { Part, Plan }
import ./job
import ./viewport

const snap_pixels = 10.0

// `base` is the plan that the grip's numbers refer to.
data Hold { grip: Grip, from: Point, base: Plan }
type Gesture = idle | panning | dragging(Hold)

var pointers = gestures.Pointers.new()
var gesture = Gesture.idle

// A handle hears a press just before the canvas does, and leaves its grip here.
var offered: Grip? = none

pub live is_dragging = @gesture is :dragging(_)

pub fn offer(grip: Grip) { @offered = grip }

pub fn press(event: PointerEvent) {
  grip = replace(edit @offered, none)
  if event.button != 0 { return }
  @pointers.press(event)

  // A second finger turns a drag into a pinch.
  abandon()
  @gesture = if grip is some(held) and @pointers.count() == 1 {
    if held is :whole(part) { job.select(part) }
    :dragging(Hold { grip: held, from: viewport.point_of(event), base: job.saved })
  } else {
    :panning
  }
}

pub fn move(event: PointerEvent) {
  motion = @pointers.move(event) else return
  match @gesture {
    :idle => {}
    :panning => viewport.follow(motion, event)
    :dragging(hold) => {
      if hold.base != job.saved { return abandon() }
      reach = if event.shift { 0.0 } else { snap_pixels * viewport.frame.pixel }
      to = viewport.point_of(event)
      job.preview(dragging.drag(hold.base, hold.grip, hold.from, to, reach) else return)
    }
  }
}

pub fn release(event: PointerEvent) {
  is_tap = @pointers.lift(event)
  if @pointers.count() > 0 { return }
  match replace(edit @gesture, :idle) {
    :idle => {}
    :panning => if is_tap { job.select(none) }
    :dragging(_) => {
      job.keep_preview()
      focus_selection()
    }
  }
}

pub fn interrupt(event: PointerEvent) {
  @pointers.cancel(event)
  abandon()
}

// Ends a drag, and leaves the plan as it was.
pub fn abandon() {
  @gesture = :idle
  job.discard_preview()
}

pub fn nudge(event: KeyEvent) {
  step = if event.shift { 12.0 } else { 1.0 }
  by = match event.key {
    "ArrowLeft" => Point { x: -step, y: 0.0 }
    "ArrowRight" => Point { x: step, y: 0.0 }
    "ArrowUp" => Point { x: 0.0, y: -step }
    "ArrowDown" => Point { x: 0.0, y: step }
    else => return
  }

  part = job.selected else return
  event.prevent_default()
  if not @is_dragging and dragging.nudge(job.saved, part, by) is some(change) { apply(change) }
}

// Makes a change, and leaves the keys working on what was changed.
pub fn apply(change: Edit) {
  job.apply(change)
  focus_selection()
}

pub fn handle_id(part: Part) -> HtmlName {
  match part {
    :node(node) => "node-{node}"
    :leg(leg) => "leg-{leg}"
    :obstacle(index) => "obstacle-{index}"
  }
}

fn focus_selection() {
  if job.selected is some(part) { Window.focus(handle_id(part)) }
}
