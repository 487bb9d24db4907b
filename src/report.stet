// The plan as text for the sawyer.
import unicode
import ./edging { Kerf }
import ./pieces { Piece, Sawing }
import ./plans { Plan }
import ./sketch
import ./slabs { Slab }
import ./units { mm, money }
import ./blades

pub fn write(plan: Plan, kerf: Kerf) -> Text {
  if plan.value() == 0 {
    return "No board on the price list can be sawn from this log {ways_tried(plan)}.\n"
  }

  var parts: List<Text> = [summary(plan), comparison(plan.whole)]
  for piece in plan.pieces() { parts.push(instructions(piece, kerf)) }
  parts.join("\n")
}

fn ways_tried(plan: Plan) -> Text {
  if plan.crosscut is none { return "at full length" }
  if plan.place is :only_at(at) { return "at full length, or cut in two at {mm(at)} mm" }
  "at full length, or cut in two anywhere"
}

fn summary(plan: Plan) -> Text {
  if plan.chosen_crosscut() is some(cut) {
    count = cut.first.best.board_count() + cut.second.best.board_count()
    return """
      Cut the log in two, for {count.with_noun("board", "boards")} worth {money(cut.value())}.
      The blade takes from {mm(cut.first.to)} to {mm(cut.second.from)} mm along it.
      At full length, the log would be worth {money(plan.whole.value())}.

      """
  }

  var text = "Saw the log at full length, for {yield_of(plan.whole.best)}.\n"
  if plan.crosscut is some(cut) {
    text.add("Cut in two at {mm(cut.first.to)} mm, it would be worth {money(cut.value())}.\n")
  }

  text
}

fn yield_of(sawing: Sawing) -> Text {
  "{sawing.board_count().with_noun("board", "boards")} worth {money(sawing.value())}"
}

fn comparison(whole: Piece) -> Text {
  rows: List<List<Text>> = whole.tried.map(sawing => [
    "{sawing.direction.degrees}",
    "{sawing.board_count()}",
    money(sawing.value()),
  ])

  titled_table("Directions compared at full length", ["degrees", "boards", "value"], rows)
}

// Such as "0 to 2400 mm: 6 boards worth 41.20".
pub fn heading(piece: Piece) -> Text {
  "{mm(piece.from)} to {mm(piece.to)} mm: {yield_of(piece.best)}"
}

pub fn advice(piece: Piece) -> Text {
  degrees = Int(piece.best.direction.degrees)
  if piece.best.slabs.is_empty() { return "This piece is an offcut." }
  if degrees == 0 { return "Saw it as it was measured, with level cuts." }
  "Turn it {degrees.with_noun("degree", "degrees")} clockwise, and saw with level cuts."
}

fn instructions(piece: Piece, kerf: Kerf) -> Text {
  if piece.best.slabs.is_empty() { return "== {heading(piece)} ==\n{advice(piece)}\n" }
  area = "{(piece.wood.area() / 10_000.0).to_fixed(1)} sq cm"
  [
    "== {heading(piece)} ==\nIts sections have {area} of wood in common.\n{advice(piece)}\n",
    blade_positions(piece.best.slabs, kerf),
    board_list(piece),
    "End view after turning, with the common wood dotted\n{sketch.draw(piece, kerf)}",
  ].join("\n")
}

fn blade_positions(slabs: [Slab], kerf: Kerf) -> Text {
  var rows = List<List<Text>>()
  for index, height in blades.heights(slabs, kerf) {
    var row: List<Text> = ["{index + 1}", mm(height + kerf), mm(height)]
    if slabs.find_where(slab => slab.bottom == height + kerf) is some(freed) {
      row.push("{freed + 1}")
    }

    rows.push(row)
  }

  header: List<Text> = ["cut", "top face", "bottom face", "frees slab"]
  titled_table("Blade positions, in mm above the axis", header, rows)
}

fn board_list(piece: Piece) -> Text {
  var rows = List<List<Text>>()
  for index, slab in piece.best.slabs {
    for board in slab.boards {
      var row: List<Text> = [
        "{rows.size + 1}",
        "{index + 1}",
        mm(slab.thickness),
        mm(board.width),
        mm(slab.run.length),
      ]
      if piece.is_docked { row.append([mm(slab.run.from), mm(slab.run.to)]) }
      row.append([mm(board.left), mm(board.right()), money(board.value)])
      rows.push(row)
    }
  }

  var header: List<Text> = ["board", "slab", "thickness", "width", "length"]
  if piece.is_docked { header.append(["from", "to"]) }
  header.append(["left", "right", "value"])
  titled_table("Boards, with their edges in mm to the right of the axis", header, rows)
}

fn titled_table(title: Str, take header: List<Text>, take rows: List<List<Text>>) -> Text {
  alignments = List.filled(header.size, unicode.Align.right)
  rows.insert(0, header)
  "{title}\n{unicode.format_table(rows, alignments)}"
}
