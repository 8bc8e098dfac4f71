// A saddle from the side, to scale, with what it goes under. It's in inches along its straight, and
// down from the top of the largest pipe.
import ../rules/geometry { Point }
import ../rules/length { angle_text, inches_text, to_inches }
import ../rules/plan { clearance }
import ../rules/rack { fine_to_inches }
import ../rules/saddle { Pass, Saddle }
import ../state/job
import ./paths
import ./wording

// The pixels that the picture is drawn for, and those that are left round the saddle for lettering.
const picture = Point { x: 320.0, y: 120.0 }
const border = Point { x: 44.0, y: 20.0 }

pub view Profile(saddle: Saddle, leg: Int) {
  live thickness = fine_to_inches(job.plan.rack.largest_diameter())
  live low = to_inches(saddle.drop)
  live extent = Point { x: saddle.end() - saddle.start(), y: @low + @thickness }
  live pixel =
    max(@extent.x / (picture.x - 2.0 * border.x), @extent.y / (picture.y - 2.0 * border.y))
  live left = saddle.start() - border.x * @pixel
  live right = saddle.end() + border.x * @pixel

  <figure class="profile">
    <svg
      viewBox="{@left} {-border.y * @pixel} {@right - @left} {@extent.y + 2.0 * border.y * @pixel}"
      style.--pixel="{@pixel}px"
      role="img"
      aria-label="The saddle, from the side"
    >
      for pass in saddle.passes key pass.obstacle { <Hanging pass={pass} pixel={@pixel}/> }
      <path
        class="side-pipe"
        d={paths.from_the_side(saddle, @left, @right)}
        transform="translate(0 {@thickness / 2.0})"
        stroke-width={max(@thickness, 2.0 * @pixel)}
      />
      <path class="guide" d="M{saddle.from} {@low}H{@left + 2.0 * @pixel}V0"/>
      <text x={@left + 6.0 * @pixel} y={@low + 14.0 * @pixel}>{inches_text(saddle.drop)}</text>
    </svg>
    <figcaption>
      <b>"{inches_text(saddle.drop)} drop at {angle_text(saddle.angle.tenths)}"</b>
      " under {wording.names_of(saddle.obstacles(), job.plan)}, on {wording.name_of(:leg(leg), job.plan)}"
    </figcaption>
  </figure>
}

// A pass starts and ends an inch from its obstacle, or less if the group only goes by a corner.
view Hanging(pass: Pass, pixel: F64) {
  live width = max(pass.to - pass.from - 2.0 * clearance, 3.0 * pixel)
  live middle = (pass.from + pass.to) / 2.0
  live top = -12.0 * pixel

  <rect
    class="hanging"
    x={@middle - @width / 2.0}
    y={@top}
    width={@width}
    height={to_inches(pass.hang) - @top}
  />
}
