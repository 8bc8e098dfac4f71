// The pipes that run side by side: where each lies across the group, and how tightly the group can
// turn.
import json { Json }
import ./length { foot, inch }

// Distances across the group are in ten-thousandths of an inch, in which both a pipe's diameter and
// a sixteenth are whole numbers.
pub type Fine = Int

pub const sixteenth = 625

pub const most_pipes = 10
pub const narrowest_gap = inch / 4
pub const widest_radius = 5 * foot

pub type Gap = Int where narrowest_gap <= it <= foot
pub type Radius = Int where 4 * inch <= it <= widest_radius

pub fn fine_to_inches(distance: Fine) -> F64 { F64(distance) / 10_000.0 }

// These are the sizes of EMT, with their outside diameters. The radius is to the pipe's center, and
// is the least that the NEC allows for a full-shoe bender (Chapter 9, Table 2).
pub table TradeSize | label: Str | diameter: Fine | code_radius: Radius {
  half              | `1/2"`     | 7_060          | 64
  three_quarters    | `3/4"`     | 9_220          | 72
  one               | `1"`       | 11_630         | 92
  one_and_a_quarter | `1 1/4"`   | 15_100         | 116
  one_and_a_half    | `1 1/2"`   | 17_400         | 132
  two               | `2"`       | 21_970         | 152
  two_and_a_half    | `2 1/2"`   | 28_750         | 168
  three             | `3"`       | 35_000         | 208
}

// The id lets a pipe be followed as it's dragged to another place in the row.
pub data Conduit { key id: Int, size: TradeSize }

// The pipes are listed from left to right, for someone who's walking the route on the plan.
pub data Rack { pipes: List<Conduit>, gap: Gap = 2 * inch, shoes: Map<TradeSize, Radius> = Map() }
  where 1 <= pipes.size <= most_pipes and have_own_ids(pipes)

pub Rack is Json

fn have_own_ids(pipes: [Conduit]) -> Bool {
  pipes.all(pipe => pipes.count(other => other.id == pipe.id) == 1)
}

pub fn Rack.of(sizes: [TradeSize]) -> Rack {
  Rack { pipes: List.filled_by(sizes.size, i => Conduit { id: i, size: sizes[i] }) }
}

// Adds a pipe on the right, of the same size as its neighbor, unless the group is full.
pub fn Rack.add_pipe(edit self) {
  if @pipes.size == most_pipes { return }
  var id = 0
  while @pipes.any(pipe => pipe.id == id) { id += 1 }
  @pipes.push(Conduit { id, size: @pipes[@pipes.size - 1].size })
}

// The last pipe stays.
pub fn Rack.remove_pipe(edit self, id: Int) {
  if @pipes.size > 1 { @pipes = @pipes.filter(pipe => pipe.id != id) }
}

pub fn Rack.resize_pipe(edit self, id: Int, size: TradeSize) {
  @pipes = @pipes.map(pipe => if pipe.id == id { Conduit { id, size } } else { pipe })
}

// The radius that the crew's bender gives a pipe of this size. One that's under the NEC's minimum
// can only have come from an edited file, and isn't used.
pub fn Rack.shoe(self, size: TradeSize) -> Radius {
  max(@shoes.get(size) else size.code_radius, size.code_radius)
}

pub fn Rack.widest_shoe(self) -> Fine {
  claim every lane in @lanes() { lane.shoe <= result }

  shoes = @pipes.map(pipe => @shoe(pipe.size) * sixteenth)
  shoes.max() else panic("there's at least one pipe")
}

// The sizes that are in the group, smallest first.
pub fn Rack.sizes(self) -> List<TradeSize> {
  TradeSize.all.filter(size => @pipes.any(pipe => pipe.size == size))
}

// One pipe's place in the group. `offset` is how far its center is to the right of the route.
pub data Lane { size: TradeSize, offset: Fine, shoe: Fine }

pub fn Lane.left_edge(self) -> Fine { @offset - @size.diameter / 2 }
pub fn Lane.right_edge(self) -> Fine { @offset + @size.diameter / 2 }

// Each pipe keeps its lane from one end of the route to the other.
pub fn Rack.lanes(self) -> List<Lane> {
  claim result.size == @pipes.size
  claim every i, lane in result {
    lane.size == @pipes[i].size and lane.shoe == @shoe(lane.size) * sixteenth
  }

  // No pipe is bent more tightly than the NEC allows.
  claim every lane in result { lane.shoe >= lane.size.code_radius * sixteenth }

  claim every i in 1..result.size {
    result[i].left_edge() - result[i - 1].right_edge() == @gap * sixteenth
  }

  // No two pipes ever touch or trade places, whether or not they're neighbors.
  claim every later in 0..result.size {
    every earlier in 0..later { result[earlier].right_edge() < result[later].left_edge() }
  }

  var lanes = List<Lane>(), edge = -@width() / 2
  for pipe in @pipes {
    offset = edge + pipe.size.diameter / 2
    lanes.push(Lane { size: pipe.size, offset, shoe: @shoe(pipe.size) * sixteenth })
    edge += pipe.size.diameter + @gap * sixteenth
  }

  lanes
}

pub fn Rack.width(self) -> Fine {
  @pipes.sum(pipe => pipe.size.diameter) + (@pipes.size - 1) * @gap * sixteenth
}

// The inches from the route to either edge of the group.
pub fn Rack.half_width(self) -> F64 { fine_to_inches(@width()) / 2.0 }

pub fn Rack.largest_diameter(self) -> Fine {
  @pipes.map(pipe => pipe.size.diameter).max() else panic("there's at least one pipe")
}

pub type Side = left | right

// Every pipe goes round the same center, which is what keeps the gaps even through a bend.
pub fn Lane.radius(self, route_radius: Fine, turning: Side) -> Fine {
  match turning {
    :left => route_radius + @offset
    :right => route_radius - @offset
  }
}

// The tightest radius that the route can turn on. A large pipe on the outside may set it, as well
// as the pipe on the inside.
pub fn turning_radius(lanes: [Lane], turning: Side) -> Fine {
  require not lanes.is_empty()
  claim every lane in lanes { lane.radius(result, turning) >= lane.shoe }
  claim any lane in lanes { lane.radius(result, turning) == lane.shoe }

  needs = lanes.map(lane => lane.shoe - lane.radius(0, turning))
  needs.max() else panic("there's at least one lane")
}

// A bend squeezes no gap, and the pipe that's on the side of the turn stays on the inside of it.
pub proof fn bends_keep_the_row(left: Lane, right: Lane, route_radius: Fine) {
  spec spacing = right.offset - left.offset
  claim right.radius(route_radius, :left) - left.radius(route_radius, :left) == spacing
  claim left.radius(route_radius, :right) - right.radius(route_radius, :right) == spacing
}
