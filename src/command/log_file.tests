// Which outlines the command accepts in a log.
import server/scenarios
import ./tool { no_board, planks, refusal, saw, with_tool }

// A 3 m log with these two outlines.
fn between(near_end: Str, far_end: Str) -> Text { "0: {near_end}\n3000: {far_end}\n" }

test "a round section may be rounded to whole millimeters" with scenarios {
  with_tool(() => {
    corners = List.filled_by(120, i => {
      angle = F64(3 * i).to_radians()
      "{(150.0 * angle.cos()).round()},{(150.0 * angle.sin()).round()}"
    })

    (circle, plank) = (corners.join(" "), "-80,-55 80,-55 80,55 -80,55")
    expect saw(between(circle, circle), planks).stdout
      .starts_with("Saw the log at full length, for 4 boards")
    result = saw(between(plank, circle), planks)
    expect result.stdout.starts_with("Saw the log at full length, for 2 boards worth 27.00.")
    expect result == saw(between(plank, plank), planks)
  })
}

test "a dent may be 2 mm deep, and no board reaches into it" with scenarios {
  with_tool(() => {
    plank = "0,0 150,0 150,51.9 0,51.9"
    expect saw(between(plank, "0,0 150,0 150,51.9 80,51.9 75,49.9 70,51.9 0,51.9"), planks)
      == no_board("at full length, or cut in two anywhere")
    expect refusal(saw(between(plank, "0,0 150,0 150,51.9 80,51.9 75,49.8 70,51.9 0,51.9"), planks))
      == "log: line 2: the outline isn't convex near 75,49.8"
  })
}

test "a hollow outline is refused however thin its walls are, and so is a star" with scenarios {
  with_tool(() => {
    outline = each(
      "0,0 200,0 200,100 199,100 199,1 1,1 1,100 0,100",
      "0,150 -88,-121 143,46 -143,46 88,-121",
    )
    expect refusal(saw(between(outline, outline), planks))
      .starts_with("log: line 1: the outline isn't convex near ")
  })
}
