// A rough end view in plain characters, for the terminal.
import ./edging { Kerf }
import ./pieces { Piece }
import ./profiles { Profile }

// The longer side of the wood takes about this many columns, or half as many rows.
const columns = 64

// A character covers `step` tenths across and twice that in height, which is about its shape.
type Canvas { left: Int, top: Int, step: Int, lines: List<List<u8>> }

fn Canvas.column(self, across: Int) -> Int { (across - @left + @step / 2) / @step }
fn Canvas.row(self, height: Int) -> Int { (@top - height + @step) / (2 * @step) }

// Draws the common wood as dots and the boards as numbered boxes. The piece must have a board.
pub fn draw(piece: Piece, kerf: Kerf) -> Text {
  var canvas = Canvas.of_wood(Profile(piece.wood, piece.best.direction), kerf), number = 0

  // A box reaches to the middle of each cut, so that neighbors share a line.
  (before, after) = (kerf / 2, kerf - kerf / 2)
  for slab in piece.best.slabs {
    for board in slab.boards {
      number += 1
      canvas.draw_box(
        left: canvas.column(board.left - before),
        right: canvas.column(board.right() + after),
        top: canvas.row(slab.top() + after),
        bottom: canvas.row(slab.bottom - before),
        label: "{number}",
      )
    }
  }

  var text = ""
  for line in canvas.lines {
    if line.any(cell => cell != ' ') { text.add("{line.trim_end().utf8_lossy()}\n") }
  }

  text
}

// Leaves a margin all round, for the boxes to reach into.
fn Canvas.of_wood(profile: Profile, kerf: Kerf) -> Canvas {
  margin = kerf - kerf / 2
  left = (profile.rows.map(span => span.left).min() else panic("boards need wood")) - margin
  right = (profile.rows.map(span => span.right).max() else panic("boards need wood")) + margin
  (bottom, top) = (profile.bottom - margin, profile.bottom + profile.rows.size - 1 + margin)
  var canvas = Canvas {
    left,
    top,
    step: max(right - left, top - bottom).ceil_div(columns),
    lines: [],
  }

  for row in 0..=canvas.row(bottom) {
    span = profile.rows.get(top - 2 * canvas.step * row - profile.bottom)
    line = List.filled_by(canvas.column(right) + 1, column => {
      across = left + canvas.step * column
      if span is some(wood) and wood.left <= across <= wood.right { u8('.') } else { u8(' ') }
    })

    canvas.lines.push(line)
  }

  canvas
}

// The label is left out if the box is too small for it.
fn Canvas.draw_box(edit self, left: Int, right: Int, top: Int, bottom: Int, label: Str) {
  for row in top..=bottom {
    for column in left..=right {
      edit cell = @lines[row][column]
      (is_side, is_face) = (column == left or column == right, row == top or row == bottom)
      cell = if cell == '+' { '+' } else { box_character(is_side, is_face) }
    }
  }

  if bottom - top >= 2 and right - left > label.size {
    start = (left + right + 1 - label.size) / 2
    for i, digit in label.bytes { @lines[(top + bottom) / 2][start + i] = digit }
  }
}

table box_character(is_side: Bool, is_face: Bool) -> u8 {
  true  | true  => '+'
  true  | false => '|'
  false | true  => '-'
  false | false => ' '
}
