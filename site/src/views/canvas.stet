// The plan on screen, with the handles that change it.
import browser
import extra/gestures
import ../rules/dragging { Grip }
import ../rules/geometry { Point, Quad }
import ../rules/plan { Part }
import ../rules/rack { fine_to_inches }
import ../state/editor
import ../state/entries
import ../state/job
import ../state/viewport
import ./drawing { Drawing }
import ./paths
import ./wording

live pixel = viewport.frame.pixel

pub view Canvas() {
  <div class="canvas" on.mount={entries.end_at_each_press(element)}>
    <svg
      id="plan"
      viewBox={viewport.frame.view_box()}
      role="group"
      aria-label="Ceiling plan"
      class.placing={editor.tool != :move}
      class.dragging={editor.is_dragging}
      style.--pixel="{@pixel}px"
      on.pointerdown={editor.press(event)}
      on.pointermove={editor.move(event)}
      on.pointerup={editor.release(event)}
      on.pointercancel={editor.interrupt(event)}
      on.wheel.prevent={viewport.follow(gestures.wheel(event, always_zooms: true), event)}
      on.keydown={editor.nudge(event)}
    >
      <g aria-hidden="true"><Drawing plan={job.plan} runs={job.runs} pixel={@pixel}/></g>
      <Handles/>
      for i, flag in job.runs.flat_map(laid => laid.flags) key i { <Alarm at={flag.at}/> }
    </svg>
  </div>
}

// Later handles lie over earlier ones, so the smallest come last.
view Handles() {
  live nodes = job.plan.route.nodes
  live width = max(fine_to_inches(job.plan.rack.width()), 14.0 * @pixel)

  for i, obstacle in job.plan.obstacles key i {
    <Handle part={:obstacle(i)}><Outline shape={obstacle.outline()}/></Handle>
  }
  for i in 0..@nodes.size - 1 {
    <Handle part={:leg(i)}>
      <Outline
        shape={job.plan.route.leg(i)
          .band(0.0, job.plan.route.leg_length(i), @width / 2.0 + 3.0 * @pixel)}
      />
    </Handle>
  }
  for i, node in @nodes key i {
    <Handle part={:node(i)}>
      match node.kind {
        :box => <Outline shape={job.plan.box_outline(i)}/>
        :corner => <Knob at={node.at}/>
      }
    </Handle>
  }
  match job.selected {
    some(:leg(leg)) if not editor.is_dragging => {
      <Extra grip={:new_corner(leg)} at={job.plan.middle_of(:leg(leg))}/>
    }
    some(:obstacle(index)) => {
      corners = job.plan.obstacles[index].outline().corners
      for i in 0..4 {
        <Extra grip={:obstacle_corner(index, corners[(i + 2) % 4])} at={corners[i]}/>
      }
    }
    else => {}
  }
}

view Handle(part: Part, children: view()) {
  <g
    id={editor.handle_id(part)}
    class="handle"
    role="button"
    tabindex="0"
    aria-label={wording.name_of(part, job.plan)}
    aria-pressed={job.selected == part}
    on.pointerdown={editor.offer(:whole(part))}
    on.focus={if not editor.is_dragging { job.select(part) }}
    on.keydown.enter={editor.inspect(part)}
  >
    children()
  </g>
}

view Outline(shape: Quad) {
  <path class="outline" d="{paths.through(shape.corners)}Z"/>
}

view Knob(at: Point) {
  <circle class="reach" cx={at.x} cy={at.y} r={editor.knob_pixels * @pixel}/>
  <circle class="knob" cx={at.x} cy={at.y} r={4.5 * @pixel}/>
}

// A handle that only the selected part has.
view Extra(grip: Grip, at: Point) {
  <g
    class="extra"
    transform="translate({at.x} {at.y}) scale({@pixel})"
    on.pointerdown={editor.offer(grip)}
  >
    if grip is :new_corner(_) {
      <circle r="9"/>
      <path d="M-4.5 0h9M0-4.5v9"/>
    } else {
      <rect x="-5" y="-5" width="10" height="10" rx="2"/>
    }
  </g>
}

view Alarm(at: Point) {
  <g class="alarm" transform="translate({at.x} {at.y}) scale({@pixel})" aria-hidden="true">
    <circle class="halo" r="20"/>
    <circle r="10"/>
    <path d="M0-5v5.5M0 4.8v.1"/>
  </g>
}
