// The plan as a drawing, in inches. It has no handlers, so the same one goes on screen and on
// paper. `pixel` is how many inches one pixel covers, and keeps the lettering the same size at any
// zoom.
import ../rules/geometry { Line, Point }
import ../rules/layout { CutPipe, RunLayout }
import ../rules/length { angle_text, foot, inches_text, is_bend }
import ../rules/plan { Ceiling, Obstacle, Plan }
import ../rules/rack { fine_to_inches }
import ../rules/saddle { Saddle }
import ../rules/track { Track }
import ./paths

pub view Drawing(plan: Plan, runs: [RunLayout], pixel: F64) {
  <g class="drawing" style.--pixel="{pixel}px">
    <Room ceiling={plan.ceiling} pixel={pixel}/>
    for i, obstacle in plan.obstacles key i {
      <Obstruction obstacle={obstacle} name={plan.obstacle_name(i)}/>
    }
    for i, laid in runs key i { <RunShape plan={plan} laid={laid} pixel={pixel}/> }
    for i, node in plan.route.nodes key i {
      if node.kind == :box { <AccessBox plan={plan} node={i}/> }
    }
  </g>
}

view Room(ceiling: Ceiling, pixel: F64) {
  live far = ceiling.far_corner()

  // The rulers' numbers thin out as the plan shrinks.
  live step = [2, 4, 10, 20].first_where(feet => F64(feet * 12) / pixel >= 44.0) else 50

  <defs>
    <pattern id="tiles" width="24" height="24" patternUnits="userSpaceOnUse">
      <path class="tile-minor" d="M12 0V24M0 12H24"/>
      <path class="tile-major" d="M0 0H24V24H0Z"/>
    </pattern>
  </defs>
  <rect class="ceiling" width={@far.x} height={@far.y}/>
  <rect class="walls" width={@far.x} height={@far.y} fill="url(#tiles)"/>
  for feet in 0..ceiling.width / foot / @step + 1 {
    <text class="ruler" x={F64(feet * @step * 12)} y={-11.0 * pixel}>"{feet * @step}'"</text>
  }
  for feet in 1..ceiling.depth / foot / @step + 1 {
    <text class="ruler" x={-15.0 * pixel} y={F64(feet * @step * 12)}>"{feet * @step}'"</text>
  }
}

// A beam has its web down the middle, and a duct has a seam every foot, as on a real drawing.
view Obstruction(obstacle: Obstacle, name: Text) {
  live is_upright = obstacle.depth > obstacle.width
  live extent = obstacle.extent()
  live long = max(@extent.x, @extent.y)
  live short = min(@extent.x, @extent.y)
  live middle = obstacle.outline().center()

  <g
    class="obstacle obstacle-{obstacle.kind.name}"
    transform="translate({@middle.x} {@middle.y}) rotate({if @is_upright { -90 } else { 0 }})"
  >
    <rect x={-@long / 2.0} y={-@short / 2.0} width={@long} height={@short}/>
    <line
      x1={-@long / 2.0}
      x2={@long / 2.0}
      stroke-width={if obstacle.kind == :duct { @short } else { @short / 6.0 }}
    />
    <text>{name}</text>
  </g>
}

view RunShape(plan: Plan, laid: RunLayout, pixel: F64) {
  live lanes = plan.rack.lanes()

  if laid.pipes.is_empty() {
    outline = paths.through(plan.route.nodes[laid.run.from..laid.run.to + 1].map(node => node.at))
    <path class="unbuilt" d={outline} stroke-width={fine_to_inches(plan.rack.width())}/>
    <path class="unbuilt-line" d={outline}/>
  } else {
    <Bed plan={plan} laid={laid} pixel={pixel}/>
    for i, cut in laid.pipes key i {
      <PipeShape
        track={laid.track}
        cut={cut}
        number={i + 1}
        margin={plan.crew.margin}
        pixel={pixel}
      />
    }
    for straight in laid.track.straights key straight.leg {
      for i, saddle in straight.saddles key i {
        <Dip plan={plan} line={straight.line} saddle={saddle} pixel={pixel}/>
      }
    }
  }
  for curve in laid.track.curves key curve.node {
    if not is_bend(curve.angle) { continue }
    across = -curve.inward() * (plan.rack.half_width() + 20.0 * pixel)
    at = if laid.pipes.is_empty() {
      plan.route.nodes[curve.node].at
        + curve.entry.direction.turned(curve.degrees / 2.0).right() * across
    } else {
      curve.made_by(curve.outermost(@lanes)).at(0.5, across)
    }
    <text class="angle" x={at.x} y={at.y}>{angle_text(curve.angle)}</text>
  }
}

// The shade under a run. One-shot pipes don't make an even band, so it goes under each of them.
view Bed(plan: Plan, laid: RunLayout, pixel: F64) {
  (path, width) = match plan.crew.bends {
    :concentric => (paths.middle(laid.track), plan.rack.width())
    :one_shot => (
      laid.pipes.map(cut => paths.pipe(laid.track, cut.pipe.lane)).join(""),
      plan.rack.largest_diameter(),
    )
  }

  <path
    class="bed"
    class.over-limit={laid.is_over_limit}
    d={path}
    stroke-width={fine_to_inches(width) + 7.0 * pixel}
  />
}

// The group is shaded from corner to corner of a saddle, and twice where it's all the way down.
view Dip(plan: Plan, line: Line, saddle: Saddle, pixel: F64) {
  live reach = plan.rack.half_width() + 3.5 * pixel
  live corners = saddle.corners()

  // An obstacle's name is at its middle, so the drop is written on the other side of the group.
  middle = plan.middle_of(:obstacle(saddle.passes[0].obstacle))
  aside = (@reach + (11.0 + 14.0 * line.direction.y.abs()) * pixel).copysign(-line.across(middle))
  at = line.at((saddle.from + saddle.to) / 2.0, aside)

  <g class="dip">
    <path
      class="slopes"
      d="{paths.through(line.band(@corners[0].x, @corners[3].x, @reach).corners)}Z"
    />
    <path
      class="low"
      d="{paths.through(line.band(@corners[1].x, @corners[2].x, @reach).corners)}Z"
    />
    <text x={at.x} y={at.y}>"↓{inches_text(saddle.drop)}"</text>
  </g>
}

view PipeShape(track: Track, cut: CutPipe, number: Int, margin: Int, pixel: F64) {
  live path = paths.pipe(track, cut.pipe.lane)
  live thickness = max(fine_to_inches(cut.pipe.lane.size.diameter), pixel)

  <g class="conduit pipe-{number}">
    <path class="tube" d={@path} stroke-width={@thickness}/>
    <path class="shine" d={@path} stroke-width={@thickness * 0.3}/>
    <path class="pencil" d={paths.marks(track, cut)}/>
    for i, coupling in paths.couplings(track, cut, min(margin, 22)) key i {
      <path class="coupling" d={coupling} stroke-width={@thickness + 0.9}/>
    }
  </g>
}

view AccessBox(plan: Plan, node: Int) {
  live axis = plan.box_axis(node)
  live size = plan.box_size()

  <g class="access-box" transform="translate({@axis.origin.x} {@axis.origin.y})">
    <g transform="rotate({@axis.direction.degrees()})">
      <rect x={-@size / 2.0} y={-@size / 2.0} width={@size} height={@size} rx="0.8"/>
      for i in 0..4 {
        screw = Point { x: @size * 0.38, y: @size * 0.38 }.turned(F64(i * 90))
        <circle cx={screw.x} cy={screw.y} r="0.5"/>
      }
    </g>
    <text>{plan.route.box_name(node)}</text>
  </g>
}
