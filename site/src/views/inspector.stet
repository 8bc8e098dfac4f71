// What's selected, with its exact measurements.
import icons { Icon }
import widgets/toasts
import ../rules/dragging
import ../rules/geometry { Point }
import ../rules/length {
  Sixteenths, angle_text, feet_text, from_inches, inches_text, is_bend, to_inches,
}
import ../rules/placing
import ../rules/plan {
  Obstacle, Part, SaddleAngle, Way, least_hang, longest_wall, most_hang, thinnest_obstacle,
}
import ../rules/rack { fine_to_inches }
import ../state/editor
import ../state/entries
import ../state/job
import ./fields { LengthField }
import ./wording

pub view Inspector() {
  <section
    id="selection"
    aria-label="Selection"
    tabindex="-1"
    on.keyup.enter={entries.release_bend()}
    on.focusout={entries.follow_focus(event)}
  >
    if job.selected is some(part) {
      <Selected key={job.picks} part={part}/>
    } else {
      <h2>"Nothing selected"</h2>
      <p>
        "Click anything on the plan to measure it. The arrow keys move it an inch, or a foot with Shift."
      </p>
    }
  </section>
}

view Selected(part: Part) {
  live name = wording.name_of(part, job.plan)

  <header>
    <h2>{@name}</h2>
    match part {
      :leg(leg) => <button class="small" on.click={add_box_to(leg)}>"Add a box here"</button>
      :node(node) if job.plan.route.nodes[node].kind == :corner => {
        <button class="small" on.click={editor.attempt(placing.box_for_corner(job.saved, node))}>
          "Make it a box"
        </button>
      }
      else => {}
    }
    if part is not :leg(_) {
      <button class="small" aria-label="Remove {@name}" on.click={editor.remove_selection()}>
        <Icon name={icons.trash}/>"Remove"
      </button>
    }
  </header>
  match part {
    :obstacle(index) => <ObstacleFields index={index}/>
    :node(node) => <NodeFields node={node}/>
    :leg(leg) => {
      <p class="measure">
        "{feet_text(from_inches(job.plan.route.leg_length(leg)))} from point to point"
      </p>
      <p>"Drag it sideways to slide it, or drag its + to pull out a new bend."</p>
    }
  }
}

fn add_box_to(leg: Int) {
  editor.attempt(
    placing.box_on_leg(job.saved, leg, (job.saved.route.leg_length(leg) / 2.0).round())
  )
}

// Escape ends the selection, and so takes this field away with whatever has been typed in it.
view PartField(
  label: Str,
  current: Sixteenths?,
  least: Sixteenths = 0,
  most: Sixteenths,
  on.enter: Sixteenths,
  ...input,
) {
  fn cancel(typed: Str) {
    if typed == (current.map(feet_text) else "") { return }
    toasts.show("“{label}” wasn't changed.", kind: :warning)
  }

  <LengthField
    label={label}
    current={current}
    least={least}
    most={most}
    on.enter={on.enter(value)}
    on.keydown.escape={cancel(value)}
    ...
  />
}

view ObstacleFields(index: Int) {
  live obstacle = job.plan.obstacles[index]

  fn set(changed: Obstacle) { job.apply(dragging.with_obstacle(job.saved, index, changed)) }

  <div class="fields">
    <PartField
      label="From left"
      current={@obstacle.x}
      most={job.plan.ceiling.width}
      on.enter={set(Obstacle { ..@obstacle, x: value })}
    />
    <PartField
      label="From top"
      current={@obstacle.y}
      most={job.plan.ceiling.depth}
      on.enter={set(Obstacle { ..@obstacle, y: value })}
    />
    <PartField
      label="Width"
      current={@obstacle.width}
      least={thinnest_obstacle}
      most={longest_wall}
      on.enter={set(Obstacle { ..@obstacle, width: value })}
    />
    <PartField
      label="Depth"
      current={@obstacle.depth}
      least={thinnest_obstacle}
      most={longest_wall}
      on.enter={set(Obstacle { ..@obstacle, depth: value })}
    />
  </div>
  <div class="fields passing">
    <label>
      "Pipes go"
      <select value={@obstacle.way} on.change={set(Obstacle { ..@obstacle, way: value })}>
        for way in Way.all { <option value={way.name}>{way.name}</option> }
      </select>
    </label>
    if @obstacle.way == :under {
      <PartField
        id="hang"
        label="Hangs below the largest pipe's top"
        placeholder="Measure it"
        current={@obstacle.hang}
        least={least_hang}
        most={most_hang}
        on.enter={set(Obstacle { ..@obstacle, hang: value })}
      />
      <select
        aria-label="Saddle angle"
        value={@obstacle.angle}
        on.change={set(Obstacle { ..@obstacle, angle: value })}
      >
        for angle in SaddleAngle.all {
          <option value={angle.name}>"{angle_text(angle.tenths)} bends"</option>
        }
      </select>
    }
  </div>
}

view NodeFields(node: Int) {
  live at = job.plan.route.nodes[node].at

  fn move_to(to: Point) {
    if entries.place_node(node, to) { return }
    name = wording.name_of(:node(node), job.saved)
    toasts.show("{name} wasn't moved. {editor.route_is_full}", kind: :warning)
  }

  <div class="fields">
    <PartField
      label="From left"
      current={from_inches(@at.x)}
      most={job.plan.ceiling.width}
      on.enter={move_to(Point { ..@at, x: to_inches(value) })}
    />
    <PartField
      label="From top"
      current={from_inches(@at.y)}
      most={job.plan.ceiling.depth}
      on.enter={move_to(Point { ..@at, y: to_inches(value) })}
    />
  </div>
  <p class="measure">{describe_node(node)}</p>
}

fn describe_node(node: Int) -> Text {
  // Every corner has a curve, and a box has none.
  curve = job.runs.filter_map(laid => laid.track.curves.first_where(it => it.node == node)).first()
    else return "{inches_text(from_inches(job.plan.box_size()))} square, measured to its center"
  if not is_bend(curve.angle) { return "Too slight to bend, so it has no mark" }

  radius = from_inches(fine_to_inches(curve.radius_of(curve.innermost(job.plan.rack.lanes()))))
  "{angle_text(curve.angle)} {curve.side().name}, with a radius of {inches_text(radius)} on the inside pipe"
}
