// The lemmas that show that cutting a pipe up neither loses a bend nor counts one twice.
part of pieces

spec fn angle_between(bends: [Bend], from: Int, to: Int) -> Int {
  total_angle(bends.filter(bend => from <= bend.span.from < to))
}

// Pieces that are end to end count each bend along them just once.
proof fn angles_add_up(pieces: [Piece], bends: [Bend]) {
  require pieces.size > 0
  require every i in 1..pieces.size { pieces[i].from == pieces[i - 1].to }
  require every piece in pieces {
    piece.from <= piece.to
      and total_angle(piece.bends) == angle_between(bends, piece.from, piece.to)
  }

  spec last = pieces[pieces.size - 1]
  claim pieces[0].from <= last.to
  claim pieces.sum(piece => total_angle(piece.bends))
    == angle_between(bends, pieces[0].from, last.to)

  if pieces.size > 1 { angles_add_up(pieces[..pieces.size - 1], bends) }
}
