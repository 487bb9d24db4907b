// A measured log, and the file that describes it.
import ./outlines { Outline, Point }
import ./units { Coordinate, Position, find_thousands_mark, mm, parse_mm, thousands_mark_message }

pub data Section { position: Position, outline: Outline }

pub type MeasuredLog { pub readonly sections: List<Section> }
  claim @sections.size >= 2
  claim every i in 1..@sections.size { @sections[i - 1].position < @sections[i].position }

// The log begins at its first section and ends at its last.
pub fn MeasuredLog.start(self) -> Position { @sections[0].position }
pub fn MeasuredLog.end(self) -> Position { @sections[@sections.size - 1].position }

// A piece that ends between two sections has to fit the one beyond its end too. These return the
// indexes of the first and the last section that limit a piece.
pub fn MeasuredLog.first_limiting(self, from: Int) -> Int {
  @sections.partition_point(section => section.position <= from) - 1
}

pub fn MeasuredLog.last_limiting(self, to: Int) -> Int {
  @sections.partition_point(section => section.position < to)
}

pub data LogError { message: Text }

// Reads a line such as "500: 0,0 200,0 100,180" for each section. A # begins a comment.
pub fn parse(text: Str) -> MeasuredLog {
  var sections = List<Section>()
  for index, line in with_line_feeds(text).lines() {
    (content, _) = line.cut('#')
    if content.is_blank() { continue }
    section = parse_section(content) catch e {
      fail LogError { message: "line {index + 1}: {e.message}" }
    }

    if sections.last() is some(previous) and section.position <= previous.position {
      fail LogError { message: "line {index + 1}: each position must be greater than the last" }
    }

    sections.push(section)
  }

  if sections.size < 2 {
    fail LogError { message: "a log needs a section at each of its two ends" }
  }

  MeasuredLog { sections }
}

// A carriage return ends a line even by itself, so a comment can't run on over the next section.
fn with_line_feeds(text: Str) -> Text { text.replace("\r\n", "\n").replace("\r", "\n") }

fn parse_section(line: Str) -> Section {
  (before, some(after)) = line.cut(':')
    else fail LogError { message: "expected a position, a colon and corners, as in 0: 0,0 9,0 0,9" }
  refuse_thousands_mark(before.trim())
  position = parse_position(before.trim())
    else fail LogError { message: "a position must be 0 to 100000 mm, to one decimal place" }
  corners = after.words().map(word => {
    refuse_thousands_mark(word)
    parse_corner(word) else fail LogError {
      message: "corner '{word}' must be x,y with each -5000 to 5000 mm, to one decimal place",
    }
  })

  outline = Outline(corners) catch e {
    message: Text = match e {
      :no_area => "an outline needs three corners that aren't in a line"
      :not_convex(near) => "the outline isn't convex near {mm(near.x)},{mm(near.y)}"
    }

    fail LogError { message }
  }

  Section { position, outline }
}

// The word is a position or a corner.
fn refuse_thousands_mark(word: Str) {
  if find_thousands_mark(word) is some(number) {
    fail LogError { message: "{number} {thousands_mark_message}" }
  }
}

fn parse_position(text: Str) -> Position? { Position.of(try parse_mm(text)) }

fn parse_corner(word: Str) -> Point? {
  (x, y) = word.cut(',')
  Point { x: try Coordinate.of(try parse_mm(x)), y: try Coordinate.of(try parse_mm(try y)) }
}
