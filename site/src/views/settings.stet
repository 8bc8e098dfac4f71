// The crew's rules, and the job's name and size.
import ../rules/length { feet_text, foot }
import ../rules/plan {
  BendLimit, BendStyle, least_margin, longest_stock, longest_wall, shortest_stock, shortest_wall,
}
import ../rules/rack { widest_radius }
import ../state/job
import ./fields { Fold, LengthField }

pub view CrewRules() {
  live crew = job.plan.crew

  <Fold title="Crew's rules" gist="{@crew.bend_limit}° a run, {feet_text(@crew.stock)} stock">
    <BendsField style={@crew.bends}/>
    <LimitField limit={@crew.bend_limit}/>
    <LengthField
      label="Stock length"
      current={@crew.stock}
      least={shortest_stock}
      most={longest_stock}
      on.enter={job.adjust(plan => plan.crew.stock = value)}
    />
    <div class="full-row">
      <LengthField
        label="Straight pipe beside a coupling or a box"
        current={@crew.margin}
        least={least_margin}
        most={foot}
        on.enter={job.adjust(plan => plan.crew.margin = value)}
      />
    </div>
    for size in job.plan.rack.sizes() {
      <LengthField
        label="{size.label} bender radius"
        current={job.plan.rack.shoe(size)}
        least={size.code_radius}
        most={widest_radius}
        on.enter={job.adjust(plan => plan.rack.shoes[size] = value)}
      />
    }
    <small class="full-row muted">
      "Each radius starts at the NEC's minimum. Enter your own bender's centerline radius before you bend."
    </small>
  </Fold>
}

view BendsField(style: BendStyle) {
  <label class="full-row">
    "Bends"
    <select value={style} on.change={job.adjust(plan => plan.crew.bends = value)}>
      for choice in BendStyle.all { <option value={choice.name}>{choice.label}</option> }
    </select>
  </label>
}

view LimitField(limit: BendLimit) {
  <label>
    "Degrees in a run"
    <input
      inputmode="numeric"
      value={limit}
      on.change={job.adjust(plan => plan.crew.bend_limit = value)}
    />
  </label>
}

pub view JobDetails() {
  live ceiling = job.plan.ceiling

  <Fold title="Ceiling" gist="{feet_text(@ceiling.width)} × {feet_text(@ceiling.depth)}">
    <label class="full-row">
      "Job name"
      <input
        value={job.plan.name}
        maxlength="80"
        on.change={job.adjust(plan => plan.name = value.trim())}
      />
    </label>
    <LengthField
      label="Ceiling width"
      current={@ceiling.width}
      least={shortest_wall}
      most={longest_wall}
      on.enter={job.adjust(plan => plan.ceiling.width = value)}
    />
    <LengthField
      label="Ceiling depth"
      current={@ceiling.depth}
      least={shortest_wall}
      most={longest_wall}
      on.enter={job.adjust(plan => plan.ceiling.depth = value)}
    />
  </Fold>
}
