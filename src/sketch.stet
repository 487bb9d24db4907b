// A rough end view in plain characters, for the terminal.
import ./edging { Kerf }
import ./pieces { Piece }
import ./profiles { Profile }
import ./slabs { Slab }

// The longer side of the wood and the boards takes about this many columns, or half as many rows.
const columns = 64

// A character covers `step` tenths across and twice that in height, which is about its shape.
type Canvas { left: Int, top: Int, step: Int, lines: List<List<u8>> }

fn Canvas.column(self, across: Int) -> Int { (across - @left + @step / 2) / @step }
fn Canvas.row(self, height: Int) -> Int { (@top - height + @step) / (2 * @step) }

// Draws the common wood as dots and the boards as numbered boxes. The piece must have a board.
pub fn draw(piece: Piece, kerf: Kerf) -> Text {
  profile = Profile(piece.wood, piece.best.direction)
  var canvas = Canvas.of_wood(profile, piece.best.slabs, kerf), number = 0

  // A box reaches to the middle of each cut, so that neighbors share a line.
  (before, after) = (kerf / 2, kerf - kerf / 2)
  for slab in piece.best.slabs {
    for board in slab.boards {
      number += 1
      canvas.draw_box(
        left: canvas.column(board.left - before),
        right: canvas.column(board.right() + after),
        top: canvas.row(slab.top() + after),
        bottom: canvas.row(slab.bottom - before),
        label: "{number}",
      )
    }
  }

  var text = ""
  for line in canvas.lines {
    if line.any(cell => cell != ' ') { text.add("{line.trim_end().utf8_lossy()}\n") }
  }

  text
}

// Takes in the slabs too, since a short one may reach outside the wood. It leaves a margin all
// round, for the boxes to reach into.
fn Canvas.of_wood(profile: Profile, slabs: [Slab], kerf: Kerf) -> Canvas {
  boards = slabs.flat_map(slab => slab.boards)
  lefts = profile.rows.map(span => span.left) + boards.map(board => board.left)
  rights = profile.rows.map(span => span.right) + boards.map(board => board.right())
  heights = List.filled_by(profile.rows.size, row => profile.bottom + row)
    + slabs.flat_map(slab => [slab.bottom, slab.top()])

  margin = kerf - kerf / 2
  (left, right) = (least(lefts) - margin, greatest(rights) + margin)
  (bottom, top) = (least(heights) - margin, greatest(heights) + margin)
  var canvas = Canvas {
    left,
    top,
    step: max(right - left, top - bottom).ceil_div(columns),
    lines: [],
  }

  for row in 0..=canvas.row(bottom) {
    span = profile.rows.get(top - 2 * canvas.step * row - profile.bottom)
    line = List.filled_by(canvas.column(right) + 1, column => {
      across = left + canvas.step * column
      if span is some(wood) and wood.left <= across <= wood.right { u8('.') } else { u8(' ') }
    })

    canvas.lines.push(line)
  }

  canvas
}

fn least(values: [Int]) -> Int { values.min() else panic("there's a board") }
fn greatest(values: [Int]) -> Int { values.max() else panic("there's a board") }

// The label is left out if the box is too small for it.
fn Canvas.draw_box(edit self, left: Int, right: Int, top: Int, bottom: Int, label: Str) {
  for row in top..=bottom {
    for column in left..=right {
      edit cell = @lines[row][column]
      (is_side, is_face) = (column == left or column == right, row == top or row == bottom)
      cell = if cell == '+' { '+' } else { box_character(is_side, is_face) }
    }
  }

  if bottom - top >= 2 and right - left > label.size {
    start = (left + right + 1 - label.size) / 2
    for i, digit in label.bytes { @lines[(top + bottom) / 2][start + i] = digit }
  }
}

table box_character(is_side: Bool, is_face: Bool) -> u8 {
  true  | true  => '+'
  true  | false => '|'
  false | true  => '-'
  false | false => ' '
}
