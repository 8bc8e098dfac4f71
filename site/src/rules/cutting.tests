import random
import ./length { inch }

fn in_inches(length: Int, bends: [(Int, Int)], stock: Int = 120) -> List<Int>? {
  spans = bends.map(((from, to)) => Span { from: from * inch, to: to * inch })
  (try cut(length * inch, spans, stock * inch, 2 * inch)).map(end => end / inch)
}

test "a straight pipe is cut into whole stock lengths" {
  expect in_inches(120, []) == some([0, 120])
  expect in_inches(300, []) == some([0, 120, 240, 300])
}

test "a coupling that would land in a bend, or too near one, moves back before it" {
  expect in_inches(200, [(110, 125)]) == some([0, 108, 200])
  expect in_inches(200, [(121, 130)]) == some([0, 119, 200])
  expect in_inches(200, [(110, 118)]) == some([0, 120, 200])
}

test "two bends with no room for a coupling between them stay on one piece" {
  expect in_inches(200, [(100, 110), (113, 125)]) == some([0, 98, 200])
  expect in_inches(200, [(100, 110), (114, 125)]) == some([0, 112, 200])
}

test "the last piece isn't left as a stub" {
  expect in_inches(121, []) == some([0, 109, 121])
  expect in_inches(121, [(100, 112)]) == some([0, 98, 121])
}

test "where bends leave no way to make a stub a foot, it's made as long as it can be" {
  expect in_inches(121, [(2, 109)]) == some([0, 111, 121])
  expect in_inches(121, [(2, 118)]) == some([0, 120, 121])
}

test "mending one stub doesn't leave a shorter one on the other side of the bends" {
  expect in_inches(121, [(3, 109)]) == some([0, 111, 121])
}

test "a pipe can't be cut if a bend is longer than the stock" {
  expect in_inches(200, [(50, 107)], stock: 60) is none
  expect in_inches(200, [(50, 106)], stock: 60) == some([0, 48, 108, 168, 200])
}

// Tries every place for every coupling.
fn fewest_pieces(length: Int, bends: [Span], stock: Int) -> Int? {
  var fewest: List<Int?> = [0]
  for end in 1..=length {
    is_allowed = end == length or bends.all(bend => end <= bend.from or end >= bend.to)
    best = fewest[max(0, end - stock)..].filter_map(count => count).min()
    fewest.push(if is_allowed { best.map(count => count + 1) } else { none })
  }

  fewest[length]
}

test "no other way to cut a pipe has fewer pieces" (length: u8, stock: u8, drawn: List<(u8, u8)>) {
  bends = drawn.map(((from, size)) => Span { from, to: Int(from) + size % 32 })
  ends = cut(Int(length) + 1, bends, Int(stock) + 1, 0)
  expect ends.map(it => it.size - 1) == fewest_pieces(Int(length) + 1, bends, Int(stock) + 1)
}

test "a piece is under a foot only if the coupling before it can't move back" (
  length: u8,
  drawn: List<(u8, u8)>,
) {
  bends = drawn.map(((from, size)) => (Int(from), Int(from) + size % 24))
  ends = in_inches(Int(length) + 1, bends, stock: 30) else return
  for i in 1..ends.size - 1 {
    stub = ends[i + 1] - ends[i]
    if stub >= 12 { continue }

    // A spot that leaves as short a piece before it is no better.
    for spot in max(ends[i - 1] + stub + 1, ends[i + 1] - 30)..ends[i] {
      expect bends.any(((from, to)) => from - 2 < spot < to + 2)
    }
  }
}

// Tries every place for every coupling, in whole inches, with a margin of 2". Returns how long the
// shortest of `count` pieces can be, up to a foot.
fn best_shortest(length: Int, bends: [(Int, Int)], stock: Int, count: Int) -> Int {
  var best = List.filled_by(length + 1, end => if end == 0 { 12 } else { 0 })
  for _ in 0..count {
    var next = List.filled(length + 1, 0)
    for end in 1..=length {
      if end < length and bends.any(((from, to)) => from - 2 < end < to + 2) { continue }
      for start in max(0, end - stock)..end {
        next[end] = max(next[end], min(best[start], end - start))
      }
    }

    best = next
  }

  best[length]
}

// The bends are long and the straights short, which leaves the couplings little choice.
test "no cut into as few pieces has a longer shortest piece, up to a foot" (seed: Int) {
  var rng = random.new(seed), bends = List<(Int, Int)>()
  var length = rng.between(2, 16)
  for _ in 0..rng.between(1, 4) {
    end = length + rng.between(1, 26)
    bends.push((length, end))
    length = end + rng.between(4, 24)
  }

  ends = in_inches(length, bends, stock: 30) else panic("each bend fits a stock length")
  pieces = List.filled_by(ends.size - 1, i => ends[i + 1] - ends[i])
  expect pieces.map(piece => min(piece, 12)).min() == best_shortest(length, bends, 30, pieces.size)
}
