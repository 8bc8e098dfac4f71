// Finds where a run hits a beam, a duct or a wall, or crosses the route.
import ./flags { Flag }
import ./footprint { Patch }
import ./plan { Obstacle, Plan, Wall, clearance }

// `own` is the run's pipes and its two boxes, and `all` is those of the whole route, with a sketch
// of each run that has no shape.
pub fn clashes(plan: Plan, own: [Patch], all: [Patch]) -> List<Flag> {
  claim every flag in result {
    flag.problem is :hits(_) | :leaves_the_room | :crosses_itself
  }

  var flags = List<Flag>()
  for index, obstacle in plan.obstacles {
    in_the_way = Patch(:obstacle(index), obstacle.outline(room: clearance))
    patch =
      own.first_where(it => it.overlaps(in_the_way) and not dips_under(it, obstacle)) else continue
    flags.push(Flag {
      problem: :hits(index),
      part: patch.part,
      at: patch.meeting_point(in_the_way),
    })
  }

  if own.first_where(it => not plan.ceiling.holds(it.shape)) is some(patch) {
    at = plan.ceiling.nearest(patch.shape.center())
    flags.push(Flag { problem: :leaves_the_room, part: patch.part, at })
  }

  if crossing(own, all) is some(flag) { flags.push(flag) }
  flags
}

// A straight does, but boxes and curves stay at full height.
fn dips_under(patch: Patch, obstacle: Obstacle) -> Bool {
  patch.part is :leg(_) and obstacle.hang_to_clear() is not none
}

pub type Barrier = wall(Wall) | obstacle(Int)
pub data Clash { barrier: Barrier, patch: Patch, is_box: Bool }

// A run's flags only give its first clash with each obstacle, and with any wall. This has them all.
pub fn every_clash(plan: Plan, patches: [Patch]) -> List<Clash> {
  var found = List<(Barrier, Patch)>()
  for index, obstacle in plan.obstacles {
    in_the_way = Patch(:obstacle(index), obstacle.outline(room: clearance))
    for patch in patches {
      if patch.overlaps(in_the_way) and not dips_under(patch, obstacle) {
        found.push((:obstacle(index), patch))
      }
    }
  }

  for patch in patches {
    for wall in Wall.all {
      if patch.shape.corners.any(it => plan.ceiling.is_past(wall, it)) {
        found.push((:wall(wall), patch))
      }
    }
  }

  found.map(((barrier, patch)) => Clash { barrier, patch, is_box: plan.is_box(patch.part) })
}

fn crossing(own: [Patch], all: [Patch]) -> Flag? {
  for patch in own {
    other = all.first_where(it => patch.overlaps(it) and not are_joined(patch, it)) else continue
    return Flag { problem: :crosses_itself, part: patch.part, at: patch.meeting_point(other) }
  }

  none
}

// A leg meets the box or the curve at each of its ends, which isn't a crossing. Nor is it one if a
// sketch cuts into its own box, as it does when a bend is too near, since that run has its own
// flag.
fn are_joined(own: Patch, other: Patch) -> Bool {
  if other.sketch_of is some(run) {
    return own.part == :node(run.from) or own.part == :node(run.to)
  }

  match (own.part, other.part) {
    (:leg(leg), :node(node)) | (:node(node), :leg(leg)) => node == leg or node == leg + 1
    else => own.part == other.part
  }
}
