// The pan and zoom of the plan on screen.
import extra/gestures { Motion }
import ../rules/camera { Camera, closest_zoom }
import ../rules/geometry { Point }
import ./job

var lens = Camera {}
var window_size = Window.size()

// This follows the layout in workspace.css. It only sizes the lettering and the handles, so it
// needn't be exact.
live screen = match @window_size {
  (width, height) if width > 900 => Point { x: F64(width - 340), y: F64(max(height, 592) - 280) }
  (width, _) => Point { x: F64(max(width, 240)), y: F64(max(width, 240)) * 0.8 }
}

// This goes by the saved plan, so that the view holds still during a drag.
live room = job.saved.bounds()

pub live frame = @lens.frame(@room, @screen)
pub live can_zoom_in = @lens.zoom < closest_zoom
pub live can_zoom_out = @lens.zoom > 1.0

task follow_window {
  loop {
    await Window.wait_for(["resize"])
    @window_size = Window.size()
  }
}

task show_each_new_ceiling_whole {
  restart on job.saved.ceiling

  @lens = Camera {}
}

fn element_of(event: PointerEvent) -> Point { Point { x: event.width, y: event.height } }

pub fn point_of(event: PointerEvent) -> Point {
  @frame.point_under(Point { x: event.x, y: event.y }, element_of(event))
}

pub fn follow(motion: Motion, event: PointerEvent) { move(motion, element_of(event)) }

pub fn zoom_by(scale: F64) {
  move(Motion { x: @screen.x / 2.0, y: @screen.y / 2.0, scale }, @screen)
}

// Moves the view by about a quarter of its size.
pub fn pan(direction: Point) {
  (dx, dy) = (-direction.x * @screen.x / 4.0, -direction.y * @screen.y / 4.0)
  move(Motion { x: @screen.x / 2.0, y: @screen.y / 2.0, dx, dy }, @screen)
}

fn move(motion: Motion, element: Point) {
  before = copy @frame
  @lens.follow(motion, before, element, @room)
}
