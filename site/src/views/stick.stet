// A piece before it's bent, with its bends shaded and a line at each pencil mark.
import ../rules/pieces { Piece }

pub fn percent(part: Int, whole: Int) -> F64 { (F64(part) / F64(whole) * 100.0).round_to(3) }

// `whole` is the length that would fill the parent.
pub view Stick(piece: Piece, whole: Int) {
  live length = piece.length()

  <div class="stick" style.width="{percent(@length, whole)}%" aria-hidden="true">
    for i, bend in piece.bends key i {
      <span
        style.left="{percent(bend.span.from - piece.from, @length)}%"
        style.width="{percent(bend.span.to - bend.span.from, @length)}%"
      ></span>
    }
    for i, mark in piece.steps().flat_map(step => step.marks) key i {
      <i style.left="{percent(mark.at, @length)}%"></i>
    }
  </div>
}
