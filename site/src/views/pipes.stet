// The pipes in the group, in their order from left to right.
import icons { Icon }
import extra/sortable { Move, Sortable }
import ../rules/length { foot, from_inches, inches_text }
import ../rules/rack { Conduit, Rack, TradeSize, fine_to_inches, most_pipes, narrowest_gap }
import ../state/job
import ./fields { Fold, LengthField }

live group = job.plan.rack

fn number_of(pipe: Conduit) -> Int { (@group.pipes.find_where(it => it.id == pipe.id) else 0) + 1 }

fn reorder(move: Move<Int>) {
  var pipes = copy @group.pipes
  move.apply(edit pipes, pipe => pipe.id)
  job.adjust(plan => plan.rack.pipes = copy pipes)
}

pub view Pipes() {
  live width = inches_text(from_inches(fine_to_inches(@group.width())))

  <Fold title="Pipes" gist="{@group.pipes.size} EMT, {@width} across" starts_open>
    <CrossSection rack={@group}/>
    <div class="full-row">
      <Sortable
        items={@group.pipes}
        id={pipe => pipe.id}
        name={pipe => "Pipe {number_of(pipe)}"}
        label="Pipes from left to right"
        by_handle_only
        on.move={reorder(value)}
      >
        view row(pipe) { <PipeRow pipe={pipe}/> }
      </Sortable>
    </div>
    <LengthField
      label="Gap between pipes"
      current={@group.gap}
      least={narrowest_gap}
      most={foot}
      on.enter={job.adjust(plan => plan.rack.gap = value)}
    />
    <button
      disabled={@group.pipes.size == most_pipes}
      on.click={job.adjust(plan => plan.rack.add_pipe())}
    >
      <Icon name={icons.plus}/>"Add a pipe"
    </button>
  </Fold>
}

view PipeRow(pipe: Conduit) {
  live number = number_of(pipe)

  <div class="pipe-row">
    <span class="pipe-dot pipe-{@number}">"{@number}"</span>
    <select
      aria-label="Size of pipe {@number}"
      value={pipe.size}
      on.change={job.adjust(plan => plan.rack.resize_pipe(pipe.id, value))}
    >
      for size in TradeSize.all { <option value={size.name}>"{size.label} EMT"</option> }
    </select>
    <button
      class="ghost icon small"
      aria-label="Remove pipe {@number}"
      disabled={@group.pipes.size == 1}
      on.click={job.adjust(plan => plan.rack.remove_pipe(pipe.id))}
    >
      <Icon name={icons.x}/>
    </button>
  </div>
}

// The group cut through, to scale, on its strut.
view CrossSection(rack: Rack) {
  live half = rack.half_width() + 1.0
  live tallest = fine_to_inches(rack.largest_diameter())

  <svg
    class="cross-section full-row dark"
    viewBox="{-@half} {-@tallest} {2.0 * @half} {@tallest + 0.55}"
    role="img"
    aria-label="The pipes, end on"
  >
    <rect x={-@half} width={2.0 * @half} height="0.55" rx="0.1"/>
    for i, lane in rack.lanes() key i {
      radius = fine_to_inches(lane.size.diameter) / 2.0
      <circle class="pipe-{i + 1}" cx={fine_to_inches(lane.offset)} cy={-radius} r={radius - 0.08}/>
    }
  </svg>
}
