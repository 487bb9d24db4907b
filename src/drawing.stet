// The end view of each piece as an SVG picture, to scale and turned so that the cuts are level.
import markup
import ./edging { Board, Kerf }
import ./logs { MeasuredLog }
import ./pieces { Piece }
import ./plans { Plan }
import ./report
import ./slabs { Slab }
import ./units { mm }
import ./blades

// Each piece has a panel, with its headings above a square view. These are in pixels.
const panel_width = 780
const panel_height = 740
const view_left = 30.0
const view_top = 80.0
const view_size = 600.0

// The `across` and `height` of each corner, in the turned log.
type Polygon = List<(F64, F64)>

pub fn svg(log: MeasuredLog, plan: Plan, kerf: Kerf) -> Text {
  var panels = List<Html>()
  for index, piece in plan.pieces() {
    panels.push("""
      <g transform="translate(0 {index * panel_height})">
      {panel(log, piece, kerf)}</g>

      """)
  }

  height = panels.size * panel_height
  picture: Html = """
    <svg xmlns="http://www.w3.org/2000/svg" width="{panel_width}" height="{height}" viewBox="0 0 {panel_width} {height}" font-family="sans-serif" font-size="13">
    <rect width="{panel_width}" height="{height}" fill="white"/>
    {panels}</svg>

    """
  picture.xml()
}

fn panel(log: MeasuredLog, piece: Piece, kerf: Kerf) -> List<Html> {
  direction = piece.best.direction
  wood = piece.wood.corners().map(((x, y)) => direction.turn(x, y))
  sections = log.sections[log.first_limiting(piece.from)..log.last_limiting(piece.to) + 1]
  outlines = sections.map(
    section => section.outline.edges.map(edge => direction.turn(F64(edge.from.x), F64(edge.from.y)))
  )

  view = View.around(outlines.join([]))
  legend_y = panel_height - if piece.is_docked { 42 } else { 25 }
  var parts: List<Html> = [
    """
      <text x="{view_left}" y="32" font-size="19" font-weight="bold">{report.heading(piece)}</text>
      <text x="{view_left}" y="54">{report.advice(piece)}</text>
      <text x="{view_left}" y="{legend_y}" fill="#555">Gray: measured sections. Brown: their common wood. Red: the blade, in mm above the axis (+).</text>
      <polygon points="{view.points(wood)}" fill="#c99a62"/>

      """,
  ]

  if piece.is_docked {
    parts.push("""
      <text x="{view_left}" y="{panel_height - 25}" fill="#555">A shorter board may reach outside the brown wood.</text>

      """)
  }

  for i, section in sections {
    points = view.points(outlines[i])
    if piece.from <= section.position <= piece.to {
      parts.push("<polygon points='{points}' fill='none' stroke='#999'/>\n")
    } else {
      // It's thicker, so that it shows where a solid outline runs along it. Only one end of a piece
      // is cut, so there's at most one of these captions.
      parts.push("""
        <polygon points='{points}' fill='none' stroke='#999' stroke-dasharray='8 5' stroke-width='2'/>
        <text x="{view_left}" y="{panel_height - 8}" fill="#555">Dashed: the section at {mm(section.position)} mm, which is beyond this piece's end but limits its wood too.</text>

        """)
    }
  }

  var number = 0
  for slab in piece.best.slabs {
    for board in slab.boards {
      number += 1
      var label = "{number}: {mm(slab.thickness)} × {mm(board.width)}"
      if piece.is_docked { label.add(" × {mm(slab.run.length)}") }
      parts.push(view.board(slab, board, label))
    }
  }

  for height in blades.heights(piece.best.slabs, kerf) { parts.push(view.blade(height, kerf)) }

  if view.shows(0.0, 0.0) { parts.push(view.axis()) }
  parts
}

// Maps the turned log to pixels. `scale` is pixels to the tenth of a millimeter.
type View { left: F64, top: F64, scale: F64 }

fn View.around(corners: [(F64, F64)]) -> View {
  (left, right) = bounds(corners.map(corner => corner.0))
  (bottom, top) = bounds(corners.map(corner => corner.1))
  size = max(right - left, top - bottom)
  View {
    left: (left + right - size) / 2.0,
    top: (bottom + top + size) / 2.0,
    scale: view_size / size,
  }
}

fn bounds(values: [F64]) -> (F64, F64) {
  (
    values.min() else panic("an outline has corners"),
    values.max() else panic("an outline has corners"),
  )
}

fn View.x(self, across: F64) -> F64 { view_left + (across - @left) * @scale }
fn View.y(self, height: F64) -> F64 { view_top + (@top - height) * @scale }

fn View.shows(self, across: F64, height: F64) -> Bool {
  view_left <= @x(across) <= view_left + view_size
    and view_top <= @y(height) <= view_top + view_size
}

fn pixels(value: F64) -> Text { value.to_fixed(2).without_trailing_zeros() }

fn View.points(self, polygon: Polygon) -> Text {
  polygon.map(((across, height)) => "{pixels(@x(across))},{pixels(@y(height))}").join(" ")
}

fn View.board(self, slab: Slab, board: Board, label: Str) -> Html {
  (x, y) = (@x(F64(board.left)), @y(F64(slab.top())))
  (width, height) = (F64(board.width) * @scale, F64(slab.thickness) * @scale)

  // The label shrinks to stay inside a small board.
  font_size = min(16.0, min(0.8 * height, 1.5 * width / F64(label.char_count())))
  """
    <rect x="{pixels(x)}" y="{pixels(y)}" width="{pixels(width)}" height="{pixels(height)}" fill="#fbeccb" stroke="#5b3a17"/>
    <text x="{pixels(x + width / 2.0)}" y="{pixels(y + height / 2.0 + 0.35 * font_size)}" font-size="{pixels(font_size)}" text-anchor="middle">{label}</text>

    """
}

// A very thin blade is drawn half a pixel wide, so that it shows.
fn View.blade(self, height: Int, kerf: Kerf) -> Html {
  (y, thickness) = (@y(F64(height + kerf)), F64(kerf) * @scale)
  """
    <rect x="{view_left - 10.0}" y="{pixels(y)}" width="{view_size + 20.0}" height="{pixels(max(thickness, 0.5))}" fill="#d0342c" fill-opacity="0.6"/>
    <text x="{view_left + view_size + 16.0}" y="{pixels(y + thickness / 2.0 + 4.5)}" fill="#a3231c">{mm(height + kerf)} to {mm(height)}</text>

    """
}

fn View.axis(self) -> Html {
  "<path d='M{pixels(@x(0.0) - 6.0)} {pixels(@y(0.0))}h12m-6 -6v12' stroke='#1d4f91' stroke-width='1.5'/>\n"
}
