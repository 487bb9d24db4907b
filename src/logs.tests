import ./samples { Shape }

const triangle = "0,0 9,0 0,9"

fn refusal(text: Str) -> Text {
  _ = parse(text) catch e { return e.message }
  "accepted"
}

test "reads sections among comments, blank lines and Windows line ends" {
  log = parse("\u{feff}# oak\r\n\r\n 10 : -1.5,0\t9,0  0,9 # butt\r\n2400.5: {triangle}")
  expect log.start() == 100 and log.end() == 24_005
  expect log.sections[0].outline.edges[0].from == Point { x: -15, y: 0 }
}

test "a comment that ends with a carriage return doesn't hide the next section" {
  log = parse("0: {triangle} # butt\r1500: 0,0 1,0 0,1\n3000: {triangle}\n")
  expect log.sections.map(section => Int(section.position)) == [0, 15_000, 30_000]
}

test "a log needs two sections, in order" {
  expect refusal(each("", "0: {triangle}")) == "a log needs a section at each of its two ends"
  expect refusal("5: {triangle}\n{each(4, 5)}: {triangle}")
    == "line 2: each position must be greater than the last"
}

test "a bad position is refused" {
  expect refusal(triangle).starts_with("line 1: expected a position")
  expect refusal("{each("", "x", "-1", "100000.1", "0.05")}: {triangle}")
    == "line 1: a position must be 0 to 100000 mm, to one decimal place"
}

test "a bad corner is named" {
  corner = each("1", "1,", "1,2,3", "5000.1,0", "0,-5000.1", "0.25,0", "1e99,0")
  expect refusal("\n0: {triangle} {corner}").starts_with("line 2: corner '{corner}' must be x,y")
}

test "a number with three decimal places is named" {
  line = each("-4.200: {triangle}", "0: {triangle} -4.200,1", "0: {triangle} 1,-4.200")
  expect refusal(line)
    == "line 1: -4.200 has three decimal places, so the point may be a thousands mark"
}

test "a bad outline is explained" {
  expect refusal("0:") == "line 1: an outline needs three corners that aren't in a line"
  expect refusal("0: 0,0 9,0 9,9 5,6.9 0,9") == "line 1: the outline isn't convex near 5,6.9"
}

test "a damaged log is read or refused, and never crashes the program" (at: u8, new_byte: u8?) {
  var bytes = copy "# oak\n0: -1.5,0 9,0 9,9 0,9\n25.5: {triangle}\n".bytes
  index = Int(at) % bytes.size
  if new_byte is some(byte) { bytes[index] = byte } else { bytes.truncate(index) }
  message = refusal(bytes.utf8_lossy())
  expect message == "accepted" or message.starts_with("line ") or message.starts_with("a log needs")
}

type Spacing = Int where 1 <= it <= 300_000
type Growth = Int where 1 <= it <= 4000

test "every position and corner that's written is read back" (
  written: [(Spacing, Shape, Growth, Bool); 3],
) {
  var text = "", sections = List<Section>(), position = -1
  for (spacing, shape, growth, is_clockwise) in written {
    position += spacing
    outline = shape.outline(growth)
    var corners = outline.edges.map(edge => "{mm(edge.from.x)},{mm(edge.from.y)}")
    if is_clockwise { corners.reverse() }
    text.add("{mm(position)}: {corners.join(" ")}\n")
    sections.push(Section { position, outline })
  }

  log = parse(text)
  expect log.sections.map(section => section.position) == sections.map(section => section.position)
  for i, section in log.sections {
    expect Set.of(section.outline.edges) == Set.of(sections[i].outline.edges)
  }
}

table LineEnd | text: Str {
  lf          | "\n"
  cr_lf       | "\r\n"
  cr          | "\r"
}

test "no section is lost, and lines are counted, whatever mix of comments and line ends there is" (
  lines: [(Bool, Bool, LineEnd); 6],
) {
  var text = "0: {triangle}\n", positions: List<Int> = [0]
  for index, (has_section, has_comment, end) in lines {
    if has_section {
      positions.push(index + 1)
      text.add("{mm(index + 1)}: {triangle}")
    }

    text.add("{if has_comment { "# 5: 0,0 1,0 0,1" } else { " " }}{end.text}")
  }

  log = parse("{text}9: {triangle}")
  expect log.sections.map(section => Int(section.position)) == positions + [90]
  expect refusal("{text}9:").starts_with("line 8: ")
}
