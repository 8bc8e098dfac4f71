// Finds where a run hits a beam, a duct or a wall, or crosses the route.
import ./flags { Flag, Problem }
import ./footprint { Patch }
import ./plan { Obstacle, Plan, Wall, clearance }

pub type Barrier = wall(Wall) | obstacle(Int)
pub data Clash { barrier: Barrier, patch: Patch, is_box: Bool }

// Every patch that's in each obstacle in turn, and then every one that's through a wall.
pub fn clashes_of(plan: Plan, patches: [Patch]) -> List<Clash> {
  var found = List<Clash>()
  for index, obstacle in plan.obstacles {
    in_the_way = room_for(plan, index)
    for patch in patches {
      if patch.overlaps(in_the_way) and not dips_under(patch, obstacle) {
        found.push(Clash.of(plan, :obstacle(index), patch))
      }
    }
  }

  for patch in patches {
    for wall in plan.ceiling.walls_crossed_by(patch.shape) {
      found.push(Clash.of(plan, :wall(wall), patch))
    }
  }

  found
}

fn Clash.of(plan: Plan, barrier: Barrier, patch: Patch) -> Clash {
  Clash { barrier, patch, is_box: plan.is_box(patch.part) }
}

fn room_for(plan: Plan, obstacle: Int) -> Patch {
  Patch(:obstacle(obstacle), plan.obstacles[obstacle].outline(room: clearance))
}

// A straight does, but boxes and curves stay at full height.
fn dips_under(patch: Patch, obstacle: Obstacle) -> Bool {
  patch.part is :leg(_) and obstacle.hang_to_clear() is not none
}

// A run's flags only give its first clash with each obstacle, and its first with any wall.
pub fn clash_flags(plan: Plan, clashes: [Clash]) -> List<Flag> {
  claim every flag in result { flag.problem is :hits(_) | :leaves_the_room }

  var flags = List<Flag>()
  for clash in clashes {
    if flags.last()?.problem == clash.problem() { continue }
    at = match clash.barrier {
      :obstacle(index) => clash.patch.meeting_point(room_for(plan, index))
      :wall(_) => plan.ceiling.nearest(clash.patch.shape.center())
    }

    flags.push(Flag { problem: clash.problem(), part: clash.patch.part, at })
  }

  flags
}

fn Clash.problem(self) -> Problem {
  if @barrier is :obstacle(index) { :hits(index) } else { :leaves_the_room }
}

// Flags the first place where a run crosses the route. `own` is the run's pipes and its two boxes,
// and `all` is those of the whole route, with a sketch of each run that has no shape.
pub fn crossing_flags(own: [Patch], all: [Patch]) -> List<Flag> {
  claim every flag in result { flag.problem == :crosses_itself }

  for patch in own {
    other = all.first_where(it => patch.overlaps(it) and not are_joined(patch, it)) else continue
    return [Flag { problem: :crosses_itself, part: patch.part, at: patch.meeting_point(other) }]
  }

  []
}

// A leg meets the box or the curve at each of its ends, which isn't a crossing. Nor is it one if a
// sketch cuts into its own box, as it does when a bend is too near, since that run has its own
// flag.
fn are_joined(own: Patch, other: Patch) -> Bool {
  if other.sketch_of is some(run) {
    return own.part == :node(run.from) or own.part == :node(run.to)
  }

  match (own.part, other.part) {
    (:leg(leg), :node(node)) | (:node(node), :leg(leg)) => node == leg or node == leg + 1
    else => own.part == other.part
  }
}
