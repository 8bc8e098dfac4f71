// Where to cut one pipe, so that it can be made from stock lengths. Every position is measured
// along the pipe from its start.
import ./length { Sixteenths, foot }

// A shorter piece is awkward to hold and to strap, so it's avoided wherever there's a choice.
const shortest_handy_piece = foot

// The part of a pipe that one bend takes up.
pub data Span { from: Sixteenths, to: Sixteenths }

// A coupling needs `margin` of straight pipe on each side, or it won't slide home.
fn Span.blocks(self, spot: Sixteenths, margin: Sixteenths) -> Bool {
  @from - margin < spot < @to + margin
}

pub spec fn is_clear(spot: Int, bends: [Span], margin: Int) -> Bool {
  every bend in bends { spot + margin <= bend.from or bend.to + margin <= spot }
}

// `ends` has both ends of the pipe, and between them the place of each coupling.
pub spec fn is_sound(ends: [Int], length: Int, bends: [Span], stock: Int, margin: Int) -> Bool {
  ends.size >= 2
    and ends[0] == 0
    and ends[ends.size - 1] == length
    and (every i in 1..ends.size { 0 < ends[i] - ends[i - 1] <= stock })
    and (every i in 1..ends.size - 1 { is_clear(ends[i], bends, margin) })
}

// Whether a whole stock length of the pipe has no place for a coupling, so that nobody could cut
// it.
pub spec fn is_hopeless(length: Int, bends: [Span], stock: Int, margin: Int) -> Bool {
  any start in 0..length - stock {
    every spot in start + 1..=start + stock { not is_clear(spot, bends, margin) }
  }
}

// Returns the ends of the pieces, or none if there's no way to cut the pipe.
pub fn cut(
  length: Sixteenths,
  bends: [Span],
  stock: Sixteenths,
  margin: Sixteenths,
) -> List<Sixteenths>? {
  require length > 0 and stock > 0
  claim if result is some(ends) { is_sound(ends, length, bends, stock, margin) }
  claim if result is none { is_hopeless(length, bends, stock, margin) }

  // Making each piece as long as it can be takes the fewest couplings.
  var ends: List<Sixteenths> = [0], start = 0
  while length - start > stock {
    invariant ends[0] == 0 and ends[ends.size - 1] == start and 0 <= start < length

    start = try last_clear_spot(start, start + stock, bends, margin)
    ends.push(start)
  }

  ends.push(length)
  lengthen_stubs(edit ends, bends, stock, margin)
  ends
}

// Searches from `high` back to just after `low`.
fn last_clear_spot(
  low: Sixteenths,
  high: Sixteenths,
  bends: [Span],
  margin: Sixteenths,
) -> Sixteenths? {
  claim if result is some(found) { low < found <= high and is_clear(found, bends, margin) }
  claim every later in (result else low) + 1..=high { not is_clear(later, bends, margin) }

  var spot = high
  while spot > low {
    in_the_way = bends.first_where(bend => bend.blocks(spot, margin)) else return spot
    spot = in_the_way.from - margin
  }

  none
}

// Searches from just after `low` on to `high`.
fn first_clear_spot(
  low: Sixteenths,
  high: Sixteenths,
  bends: [Span],
  margin: Sixteenths,
) -> Sixteenths? {
  claim if result is some(found) { low < found <= high and is_clear(found, bends, margin) }

  var spot = low + 1
  while spot <= high {
    in_the_way = bends.first_where(bend => bend.blocks(spot, margin)) else return spot
    spot = in_the_way.to + margin
  }

  none
}

// Moves a coupling back if the piece after it is only a stub. If bends keep that piece from a handy
// length, it gets as near as they allow.
fn lengthen_stubs(
  edit ends: List<Sixteenths>,
  bends: [Span],
  stock: Sixteenths,
  margin: Sixteenths,
) {
  require ends.size >= 2
  spec length = old ends[ends.size - 1]
  claim if is_sound(old ends, length, bends, stock, margin) {
    is_sound(ends, length, bends, stock, margin)
  }

  for i in reverse 1..ends.size - 1 {
    (before, after) = (ends[i - 1], ends[i + 1])
    if after - ends[i] >= shortest_handy_piece { continue }
    low = max(before, after - stock - 1)
    handy = after - shortest_handy_piece
    ends[i] = last_clear_spot(low, handy, bends, margin)
      else first_clear_spot(max(low, handy), ends[i], bends, margin)
      else continue
  }
}
