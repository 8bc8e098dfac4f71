fn cuts_of(lengths: [Int]) -> List<Cut> {
  List.filled_by(lengths.size, i => Cut { name: "{i}", length: lengths[i] })
}

fn nested(lengths: [Int]) -> List<List<Int>> {
  nest(cuts_of(lengths), 100).map(length => length.cuts.map(cut => cut.length))
}

test "short pieces come out of the offcuts of long ones" {
  expect nested([20, 100, 70, 60, 35]) == [[100], [70, 20], [60, 35]]
}

test "the saw takes a sixteenth between pieces" {
  expect nested([50, 50]) == [[50], [50]]
  expect nested([50, 49]) == [[50, 49]]
}

test "every piece is cut exactly once" (lengths: List<u8>) {
  cuts = cuts_of(lengths.map(length => Int(length) + 1))
  found = nest(cuts, 256).flat_map(length => length.cuts)
  expect found.sorted_by(cut => cut.name) == cuts.sorted_by(cut => cut.name)
}
