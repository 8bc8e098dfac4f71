// Where a straight goes under beams and ducts, and the shape of each saddle from the side. Places
// are in inches along the straight, and in a side view y is how far the pipes are below full
// height.
import ./geometry { Line, Point }
import ./length { Sixteenths, Tenths, inch, slack_inches, to_inches }
import ./plan { Hang, Plan, SaddleAngle, clearance }
import ./rack { Fine, fine_to_inches }

// From `from` to `to`, the group is within an inch of an obstacle that it goes under.
pub data Pass { obstacle: Int, from: F64, to: F64, hang: Hang, angle: SaddleAngle }

// Every pipe is straight and level from `from` to `to`. `shoe` is the radius of the group's widest
// bender, whose curves take the most room.
pub type Saddle {
  pub readonly passes: List<Pass>,
  pub readonly from: F64,
  pub readonly to: F64,
  pub readonly drop: Sixteenths,
  pub readonly angle: SaddleAngle,
  shoe: Fine,
}
  // It clears all that it goes under by an inch, and the deepest by no more.
  claim every pass in @passes { @drop >= pass.hang + inch }
  claim any pass in @passes { @drop == pass.hang + inch }
  // Its angle is the smallest that was picked for them.
  claim every pass in @passes { @angle.tenths <= pass.angle.tenths }
  claim any pass in @passes { @angle == pass.angle }

spec fn Pass.is_as_entered(self, plan: Plan) -> Bool {
  plan.obstacles.get(@obstacle) is some(entered)
    and entered.way == :under
    and entered.hang == some(@hang)
    and entered.angle == @angle
}

spec fn passes_of(saddles: [Saddle]) -> [Pass] { saddles.flat_map(saddle => saddle.passes) }

spec fn are_apart(saddles: [Saddle]) -> Bool {
  every i in 1..saddles.size { not saddles[i - 1].overlaps(saddles[i]) }
}

// The saddles of the straight that runs for `length` along `line`, in order. They may not fit on
// it.
pub fn saddles_along(plan: Plan, line: Line, length: F64) -> List<Saddle> {
  // Joining loses no obstacle, and leaves no saddle overlapping the next.
  claim identical(passes_of(result), passes_along(plan, line, length))
  claim are_apart(result)

  passes = passes_along(plan, line, length)
  shoe = plan.rack.widest_shoe()
  var saddles = List<Saddle>()
  for i, pass in passes {
    invariant identical(passes_of(saddles), passes[..i]) and are_apart(saddles)

    var next = Saddle.under(pass, shoe)

    // Joining can lengthen the way down, and so reach the saddle before.
    while saddles.last() is some(last) and last.overlaps(next) {
      invariant identical(passes_of(saddles) + next.passes, passes[..i + 1]) and are_apart(saddles)

      next = last.joined(next)
      saddles.pop()
    }

    saddles.push(next)
  }

  saddles
}

fn passes_along(plan: Plan, line: Line, length: F64) -> List<Pass> {
  // A depth is never guessed.
  claim every pass in result { pass.is_as_entered(plan) }

  reach = plan.rack.half_width()
  var passes = List<Pass>()
  for index, obstacle in plan.obstacles {
    hang = obstacle.hang_to_clear() else continue
    (from, to) = line.stretch_near(obstacle.outline(), reach, clearance) else continue
    if max(from, 0.0) < min(to, length) {
      passes.push(Pass { obstacle: index, from, to, hang, angle: obstacle.angle })
    }
  }

  passes.sorted_by(pass => pass.from)
}

fn Saddle.under(pass: Pass, shoe: Fine) -> Saddle {
  Saddle {
    passes: [pass],
    from: pass.from,
    to: pass.to,
    drop: pass.hang + inch,
    angle: pass.angle,
    shoe,
  }
}

fn Saddle.overlaps(self, later: Saddle) -> Bool { @end() - later.start() > slack_inches }

fn Saddle.joined(self, take later: Saddle) -> Saddle {
  Saddle {
    passes: @passes + later.passes,
    from: @from,
    to: max(@to, later.to),
    drop: max(@drop, later.drop),
    angle: if @angle.tenths <= later.angle.tenths { @angle } else { later.angle },
    shoe: @shoe,
  }
}

pub fn Saddle.obstacles(self) -> List<Int> { @passes.map(pass => pass.obstacle) }

// How far before and after its corner a single shot's curve reaches.
pub fn shot_setback(shoe: Fine, angle: Tenths) -> F64 {
  fine_to_inches(shoe) * (radians(angle) / 2.0).tan()
}

fn radians(angle: Tenths) -> F64 { (F64(angle) / 10.0).to_radians() }

// How far the way down would go along the straight at this angle, with both of its curves.
pub fn Saddle.ramp_at(self, angle: SaddleAngle) -> F64 {
  to_inches(@drop) / radians(angle.tenths).tan() + 2.0 * shot_setback(@shoe, angle.tenths)
}

// The inches that it would have to drop at this angle, for the slope to hold both of its curves.
pub fn Saddle.least_drop_at(self, angle: SaddleAngle) -> F64 {
  2.0 * shot_setback(@shoe, angle.tenths) * radians(angle.tenths).sin()
}

pub fn Saddle.is_deep_enough_for(self, angle: SaddleAngle) -> Bool {
  @least_drop_at(angle) - to_inches(@drop) < slack_inches
}

// Where the first pipe leaves full height, and where the last is back.
pub fn Saddle.start(self) -> F64 { @from - @ramp_at(@angle) }
pub fn Saddle.end(self) -> F64 { @to + @ramp_at(@angle) }

// Where the straight lines would meet, from the side. They're the same for every pipe.
pub fn Saddle.corners(self) -> [Point; 4] {
  (setback, low) = (shot_setback(@shoe, @angle.tenths), to_inches(@drop))
  [
    Point { x: @start() + setback, y: 0.0 },
    Point { x: @from - setback, y: low },
    Point { x: @to + setback, y: low },
    Point { x: @end() - setback, y: 0.0 },
  ]
}
