// An entry is what's being typed in one of the selected part's fields. Enter, leaving the field or
// a press on the plan ends it, and its length is then used.
//
// A held bend is something else. It's what an entry can leave behind (see rules/typing.stet), and
// it lasts for as long as the person goes on typing in that bend's fields.
import browser
import ../rules/geometry { Point }
import ../rules/typing
import ./job

// A press can take a field away, so its entry has to end first. Stet only sees to that for a mouse.
pub fn end_at_each_press(canvas: HTMLElement) {
  canvas.on_pointerdown(_ => document.query_selector("input:focus")?.blur(), capture: true)
}

// Returns false if the route has no room for the move.
pub fn place_node(node: Int, to: Point) -> Bool {
  match typing.place_node(job.saved, node, to) else return false {
    :made(change) => job.apply(change)
    :held(draft) => job.show_draft(:held_bend, draft)
  }

  true
}

// Makes a held bend's move, if there is one. That renumbers the route.
pub fn release_bend() { job.keep_draft(:held_bend) }

// A press on a field's label gives their section the focus on the way. A field keeps it if it's
// only the window that's left.
pub fn follow_focus(event: BasicEvent) {
  next = browser.event_of(event.handle)?.as<FocusEvent>()?.related_target?.as<HTMLElement>()
  is_still_typing = (next else document.active_element)?.matches("#selection, #selection input")
  if is_still_typing != true { release_bend() }
}
