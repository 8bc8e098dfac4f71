// Where to cut one pipe, so that it can be made from stock lengths. Every position is measured
// along the pipe from its start.
import ./length { Sixteenths, foot }

// A shorter piece is awkward to hold and to strap, so it's avoided wherever there's a choice.
const shortest_handy_piece = foot

// The part of a pipe that one bend takes up.
pub data Span { from: Sixteenths, to: Sixteenths }

// A coupling needs `margin` of straight pipe on each side, or it won't slide home.
fn Span.blocks(self, spot: Sixteenths, margin: Sixteenths) -> Bool {
  @from - margin < spot < @to + margin
}

pub spec fn is_clear(spot: Int, bends: [Span], margin: Int) -> Bool {
  every bend in bends { spot + margin <= bend.from or bend.to + margin <= spot }
}

// `ends` has both ends of the pipe, and between them the place of each coupling.
pub spec fn is_sound(ends: [Int], length: Int, bends: [Span], stock: Int, margin: Int) -> Bool {
  ends.size >= 2
    and ends[0] == 0
    and ends[ends.size - 1] == length
    and (every i in 1..ends.size { 0 < ends[i] - ends[i - 1] <= stock })
    and (every i in 1..ends.size - 1 { is_clear(ends[i], bends, margin) })
}

// Whether a whole stock length of the pipe has no place for a coupling, so that nobody could cut
// it.
pub spec fn is_hopeless(length: Int, bends: [Span], stock: Int, margin: Int) -> Bool {
  any start in 0..length - stock {
    every spot in start + 1..=start + stock { not is_clear(spot, bends, margin) }
  }
}

// Returns the ends of the pieces, or none if there's no way to cut the pipe.
pub fn cut(
  length: Sixteenths,
  bends: [Span],
  stock: Sixteenths,
  margin: Sixteenths,
) -> List<Sixteenths>? {
  require length > 0 and stock > 0
  claim if result is some(ends) { is_sound(ends, length, bends, stock, margin) }
  claim if result is none { is_hopeless(length, bends, stock, margin) }

  // Making each piece as long as it can be takes the fewest couplings.
  var ends: List<Sixteenths> = [0], start = 0
  while length - start > stock {
    invariant ends[0] == 0 and ends[ends.size - 1] == start and 0 <= start < length

    start = try last_clear_spot(start, start + stock, bends, margin)
    ends.push(start)
  }

  ends.push(length)
  lengthen_stubs(edit ends, bends, stock, margin)
  ends
}

// The first bend that starts a whole stock length with no place for a coupling.
pub fn first_in_the_way(bends: [Span], stock: Sixteenths, margin: Sixteenths) -> Int? {
  bends.find_where(bend => {
    start = bend.from - margin
    last_clear_spot(start, start + stock, bends, margin) is none
  })
}

// Searches from `high` back to just after `low`.
fn last_clear_spot(
  low: Sixteenths,
  high: Sixteenths,
  bends: [Span],
  margin: Sixteenths,
) -> Sixteenths? {
  claim if result is some(found) { low < found <= high and is_clear(found, bends, margin) }
  claim every later in (result else low) + 1..=high { not is_clear(later, bends, margin) }

  var spot = high
  while spot > low {
    in_the_way = bends.first_where(bend => bend.blocks(spot, margin)) else return spot
    spot = in_the_way.from - margin
  }

  none
}

// Moves couplings back until no piece is a stub, or as nearly as the bends allow. The stubs grow
// together, a sixteenth at a time, so that none is mended by making a shorter one.
fn lengthen_stubs(
  edit ends: List<Sixteenths>,
  bends: [Span],
  stock: Sixteenths,
  margin: Sixteenths,
) {
  require ends.size >= 2
  spec length = old ends[ends.size - 1]
  claim if is_sound(old ends, length, bends, stock, margin) {
    is_sound(ends, length, bends, stock, margin)
  }

  shortest = piece_lengths(ends).min() else panic("there's at least one piece")
  for stub in shortest..shortest_handy_piece {
    for piece in 0..ends.size - 1 {
      if ends[piece + 1] - ends[piece] != stub { continue }
      var least = piece_lengths(ends).map(other => min(other, stub + 1))
      least[piece] = stub + 1
      ends = refitted(ends, least, bends, stock, margin) else continue
    }
  }
}

fn piece_lengths(ends: [Sixteenths]) -> List<Sixteenths> {
  List.filled_by(ends.size - 1, i => ends[i + 1] - ends[i])
}

// Moves couplings back until each piece is from its `least` length to a stock length. Returns none
// if that would move an end of the pipe.
fn refitted(
  ends: [Sixteenths],
  least: [Sixteenths],
  bends: [Span],
  stock: Sixteenths,
  margin: Sixteenths,
) -> List<Sixteenths>? {
  require ends.size >= 2 and least.all(it => it > 0)
  spec length = ends[ends.size - 1]
  claim if is_sound(ends, length, bends, stock, margin) and result is some(found) {
    is_sound(found, length, bends, stock, margin)
  }

  var moved: List<Sixteenths> = ends, piece = 0
  while piece < moved.size - 1 {
    invariant moved.size == ends.size and moved[0] == ends[0] and moved[moved.size - 1] == length
    invariant every i in 1..=piece { 0 < moved[i] - moved[i - 1] <= stock }
    invariant every i in 0..moved.size { moved[i] == ends[i] or is_clear(moved[i], bends, margin) }

    (from, to) = (moved[piece], moved[piece + 1])
    if least[piece] <= to - from <= stock {
      piece += 1
      continue
    }

    (joint, latest) = if to - from > stock {
      (piece + 1, from + stock)
    } else {
      (piece, to - least[piece])
    }

    if joint == 0 or joint == moved.size - 1 { return none }
    moved[joint] = try last_clear_spot(0, latest, bends, margin)
    piece = joint - 1
  }

  moved
}
