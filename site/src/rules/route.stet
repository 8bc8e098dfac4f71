// The line that the middle of the group follows, and the runs that its access boxes divide it into.
import json { Json }
import ./geometry { Line, Point }
import ./length { Tenths, to_tenths }

pub const most_nodes = 120

// This is far beyond the largest ceiling. It keeps a damaged file's numbers out of the geometry.
const farthest = 10_000.0

// The route is straight between its nodes. At a corner the pipes bend, and at a box they stop.
pub type NodeKind = corner | box
pub data Node { at: Point, kind: NodeKind }

// Leg number i goes from node i to the next. A new plan has no nodes, and then only its first box.
pub data Route { nodes: List<Node> = [] } where is_route(nodes)
pub Route is Json

fn is_route(nodes: [Node]) -> Bool {
  nodes.size <= most_nodes
    and nodes.all(node => node.at.x.abs() <= farthest and node.at.y.abs() <= farthest)
    and (nodes.is_empty() or (nodes[0].kind == :box and nodes[nodes.size - 1].kind == :box))
}

pub fn Route.of(take nodes: List<Node>) -> Route? {
  if is_route(nodes) { Route { nodes } } else { none }
}

pub fn Node.corner(x: F64, y: F64) -> Node { Node { at: Point { x, y }, kind: :corner } }
pub fn Node.box(x: F64, y: F64) -> Node { Node { at: Point { x, y }, kind: :box } }

pub fn Route.leg_count(self) -> Int { max(0, @nodes.size - 1) }
pub fn Route.leg(self, leg: Int) -> Line { Line.through(@nodes[leg].at, @nodes[leg + 1].at) }
pub fn Route.leg_length(self, leg: Int) -> F64 { @nodes[leg].at.distance_to(@nodes[leg + 1].at) }

pub fn Route.nearest_on(self, leg: Int, point: Point) -> Point {
  @leg(leg).at(@leg(leg).along(point).clamp(0.0, @leg_length(leg)))
}

// How many degrees the route turns at a node. A turn to the left is negative.
pub fn Route.exact_turn(self, node: Int) -> F64 {
  if node == 0 or node == @nodes.size - 1 { return 0.0 }
  @leg(node - 1).direction.turn_to(@leg(node).direction)
}

// The turn as it's printed and bent.
pub fn Route.turn(self, node: Int) -> Tenths {
  spec exact = @exact_turn(node)
  claim if exact.abs() <= 180.0 { (F64(result) / 10.0 - exact).abs() <= 0.05 + 1e-9 }

  to_tenths(@exact_turn(node))
}

// Boxes are lettered along the route: A to Z, and then AA, AB and so on.
pub fn Route.box_name(self, node: Int) -> Text {
  number = @nodes[..node].count(other => other.kind == :box)
  if number < 26 { letter(number) } else { letter(number / 26 - 1) + letter(number % 26) }
}

fn letter(number: Int) -> Text { "ABCDEFGHIJKLMNOPQRSTUVWXYZ"[number..number + 1] }

// The part of the route from one box to the next, given by their nodes. Wire is pulled through a
// run in one go.
pub data Run { from: Int, to: Int }

pub spec fn Route.is_run(self, from: Int, to: Int) -> Bool {
  0 <= from < to < @nodes.size
    and @nodes[from].kind == :box
    and @nodes[to].kind == :box
    and every between in from + 1..to { @nodes[between].kind == :corner }
}

pub fn Route.runs(self) -> List<Run> {
  claim every run in result { @is_run(run.from, run.to) }
  claim every to in 0..@nodes.size {
    every from in 0..to {
      if @is_run(from, to) { result.has(Run { from, to }) }
    }
  }

  if @nodes.is_empty() { return [] }
  var runs = List<Run>(), last_box = 0
  for node in 1..@nodes.size {
    invariant 0 <= last_box < node and @nodes[last_box].kind == :box
    invariant every between in last_box + 1..node { @nodes[between].kind == :corner }

    if @nodes[node].kind == :corner { continue }
    runs.push(Run { from: last_box, to: node })
    last_box = node
  }

  runs
}

pub fn Route.run_name(self, run: Run) -> Text { "{@box_name(run.from)}–{@box_name(run.to)}" }

// Left and right bends both drag on the wire, so they never cancel. A turn that's made inside a box
// isn't a bend.
pub spec fn Route.total_bend(self, from: Int, to: Int) -> Int {
  if not (0 <= from < to - 1 < @nodes.size) { return 0 }
  @total_bend(from, to - 1) + @turn(to - 1).abs()
}

pub fn Route.bend_in(self, run: Run) -> Tenths {
  require 0 <= run.from < run.to < @nodes.size
  claim result == @total_bend(run.from, run.to)

  var total = 0
  for node in run.from + 1..run.to {
    invariant total == @total_bend(run.from, node)

    total += @turn(node).abs()
  }

  total
}
