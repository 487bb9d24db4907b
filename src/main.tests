// These tests run the real main on a simulated machine.
import server/scenarios { CommandResult, read_file, run_command, start_command, write_file }
import ./command/tool {
  header, no_board, planks, posts, price_list, refusal, saved_report, saw, square_log, squares,
  straight_log, usual, with_tool,
}

test "prints the blade positions and the board list" with scenarios {
  with_tool(() => {
    expect run_command("{usual} --step 90") == saved_report("plain")
  })
}

test "directions are 15 degrees apart unless it's told otherwise" with scenarios {
  with_tool(() => {
    expect run_command(usual) == run_command("{usual} --step 15")
  })
}

test "says how to turn the log" with scenarios {
  with_tool(() => {
    write_file("log", "0: 0,0 50,0 50,100 0,100\n2000: 0,0 50,0 50,100 0,100")
    expect run_command(usual).stdout.contains("Turn it 90 degrees clockwise")
  })
}

test "cuts off a bad end, unless it's told not to" with scenarios {
  with_tool(() => {
    write_file("log", "{straight_log}2500: 0,0 50,0 50,25 0,25")
    report = run_command(usual).stdout
    expect report.lines()[..3] == [
      "Cut the log in two, for 3 boards worth 14.00.",
      "The blade takes from 2000 to 2003.2 mm along it.",
      "At full length, the log would be worth 2.50.",
    ]
    expect report.contains("== 2003.2 to 2500 mm: 0 boards worth 0.00 ==\nThis piece is an offcut.")
    expect run_command("{usual} --full-length").stdout
      .starts_with("Saw the log at full length, for 1 board worth 2.50.\n\n")
  })
}

test "says so if nothing fits" with scenarios {
  with_tool(() => {
    write_file("log", "0: 0,0 9,0 0,9\n2000: 0,0 9,0 0,9")
    expect run_command(usual) == no_board("at full length, or cut in two anywhere")
  })
}

// A 3 m log with these two outlines.
fn between(near_end: Str, far_end: Str) -> Text { "0: {near_end}\n3000: {far_end}\n" }

test "a round section may be rounded to whole millimeters" with scenarios {
  with_tool(() => {
    corners = List.filled_by(120, i => {
      angle = F64(3 * i).to_radians()
      "{(150.0 * angle.cos()).round()},{(150.0 * angle.sin()).round()}"
    })

    (circle, plank) = (corners.join(" "), "-80,-55 80,-55 80,55 -80,55")
    expect saw(between(circle, circle), planks).stdout
      .starts_with("Saw the log at full length, for 4 boards")
    result = saw(between(plank, circle), planks)
    expect result.stdout.starts_with("Saw the log at full length, for 2 boards worth 27.00.")
    expect result == saw(between(plank, plank), planks)
  })
}

test "a dent may be 2 mm deep, and no board reaches into it" with scenarios {
  with_tool(() => {
    plank = "0,0 150,0 150,51.9 0,51.9"
    expect saw(between(plank, "0,0 150,0 150,51.9 80,51.9 75,49.9 70,51.9 0,51.9"), planks)
      == no_board("at full length, or cut in two anywhere")
    expect refusal(saw(between(plank, "0,0 150,0 150,51.9 80,51.9 75,49.8 70,51.9 0,51.9"), planks))
      == "log: line 2: the outline isn't convex near 75,49.8"
  })
}

test "a hollow outline is refused however thin its walls are, and so is a star" with scenarios {
  with_tool(() => {
    outline = each(
      "0,0 200,0 200,100 199,100 199,1 1,1 1,100 0,100",
      "0,150 -88,-121 143,46 -143,46 88,-121",
    )
    expect refusal(saw(between(outline, outline), planks))
      .starts_with("log: line 1: the outline isn't convex near ")
  })
}

test "saves the drawing, and prints the same report" with scenarios {
  with_tool(() => {
    expect run_command("{usual} --svg end.svg") == run_command(usual)
    expect (read_file("end.svg") else "").contains("3: 50 × 100")
  })
}

test "the drawing never replaces an input" with scenarios {
  with_tool(() => {
    expect refusal(run_command("{usual} --svg ./log")) == "--svg would overwrite log"
    expect refusal(run_command("{usual} --svg prices")) == "--svg would overwrite prices"
    expect read_file("log") == straight_log and read_file("prices") == price_list
  })
}

test "a drawing that can't be saved is reported" with scenarios {
  with_tool(() => {
    expect run_command("{usual} --svg nowhere/end.svg") == CommandResult {
      exit_code: 3,
      stderr: "sawplan: nowhere/end.svg: no such file or folder\n",
    }
  })
}

test "a bad file is named" with scenarios {
  with_tool(() => {
    expect refusal(run_command("x --prices prices --kerf 3")) == "x: no such file or folder"
    write_file("bad", "0: 0,0 9,0 0,9")
    expect refusal(run_command("bad --prices prices --kerf 3"))
      == "bad: a log needs a section at each of its two ends"
    write_file("bad", price_list.replace("25,", "0,"))
    expect refusal(run_command("log --prices bad --kerf 3"))
      == "bad: thickness: must be 1 to 10000 mm, on line 2"
  })
}

test "a length with a point between its thousands isn't taken for a few millimeters"
    with scenarios {
  with_tool(() => {
    write_file("prices", "{price_list}50,100,4.200,9\n")
    expect refusal(run_command(usual))
      == "prices: min_length: has three decimal places, so the point may be a thousands mark, on line 4"
  })
}

test "numbers may end with zeros, as a spreadsheet saves them" with scenarios {
  with_tool(() => {
    outline = "0,0 150,0 150,103.2 0,103.2"
    plain = saw("0: {outline}\n3000: {outline}", "50,150,1800,4.5", kerf: "3.2")
    expect plain.stdout.starts_with("Saw the log at full length, for 2 boards worth 27.00.")

    padded = "0.00: 0.00,0.00 150.00,0.00 150.00,103.20 0.00,103.20\n3000.0000: {outline}"
    expect saw(padded, "50.00,150.00,1800.00,4.5000", kerf: "3.20") == plain
  })
}

// Every kind of number that a user gives.
table Input  | number: Str | max_places: Int {
  position   | "2000"      | 1
  x          | "110"       | 1
  y          | "80"        | 1
  thickness  | "50"        | 1
  width      | "100"       | 1
  min_length | "1000"      | 1
  price      | "5"         | 2
  kerf       | "3"         | 1
}

// Runs a job in which one of the numbers has something more written after its digits.
fn run_with_ending(changed: Input, ending: Str) -> CommandResult {
  [position, x, y, thickness, width, min_length, price, kerf] = Input.all.map(
    input => "{input.number}{if input == changed { ending } else { "" }}"
  ) else panic("there are eight inputs")
  log = "0: 0,0 110,0 110,80 0,80\n{position}: 0,0 110,0 {x},{y} 0,80\n"
  saw(log, "{thickness},{width},{min_length},{price}", kerf: kerf)
}

test "zeros at the end never change or spoil a number, unless they make three places"
    with scenarios {
  with_tool(() => {
    (input, digits, zeros) =
      (each(Input.all), each("", "5", "05", "25", "125"), each(0, 1, 2, 3, 4, 30))
    result = run_with_ending(input, ".{digits}{"0".repeat(zeros)}")
    has_three_places = digits.size + zeros == 3
    if has_three_places or digits.size > input.max_places {
      expect refusal(result).contains("thousands") == has_three_places
    } else {
      expect result.exit_code == 0
        and result == run_with_ending(input, ".{digits}".trim_suffix("."))
    }
  })
}

test "no number may have an exponent, which would move its decimal point" with scenarios {
  with_tool(() => {
    result = run_with_ending(each(Input.all), each("e0", "0e-1", ".0E0", ".00e0", ".5e00"))
    expect not refusal(result).contains("thousands")
  })
}

test "a bad option is refused" with scenarios {
  with_tool(() => {
    (options, message) = each(
      ("", "--kerf is needed"),
      ("--kerf -1", "--kerf: must be 0 to 100 mm"),
      ("--kerf 100.1", "--kerf: must be 0 to 100 mm"),
      ("--kerf 3.25", "--kerf: must be a number with at most 1 decimal place"),
      ("--kerf 3 --step 0", "--step must be 1 to 180"),
      ("--kerf 3 --step 181", "--step must be 1 to 180"),
    )
    expect refusal(run_command("log --prices prices {options}")) == "{message} (see --help)"
  })
}

test "a reader that goes away ends the tool with 141" with scenarios {
  with_tool(() => {
    process = start_command(usual)
    process.close_output()
    expect process.wait_for_exit(1m) == 141
  })
}

const stock_prices = "50,150,1800,4.50\n50,150,4200,5.20\n25,150,1800,2.20"

test "a board is priced at its stock length, and the trim doesn't count toward a minimum"
    with scenarios {
  with_tool(() => {
    log = """
      0: -75,-50 75,-50 75,53 -75,53
      3200: -75,-50 75,-50 75,53 -75,53
      """
    result =
      saw(log, "50,150,1800,4.50\n50,150,3050,6.00", "--lengths 3000,2400,3600,2400 --trim 50")
    expect result == saved_report("trim")
  })
}

test "an outer slab gives a shorter board" with scenarios {
  with_tool(() => {
    log = """
      0: -75,-50 75,-50 75,81 -75,81
      2500: -75,-50 75,-50 75,81 -75,81
      4300: -75,-50 75,-50 75,53 -75,53
      """
    result = saw(log, stock_prices, "--lengths 1800,2400,4200 --trim 100 --svg view.svg")
    expect result == saved_report("outer_slab")

    picture = read_file("view.svg") else ""
    expect picture.contains(">1: 25 × 150 × 2400<") and picture.contains(">3: 50 × 150 × 4200<")
    expect picture.contains("A shorter board may reach outside the brown wood.")
  })
}

test "a run that passes a section by a tenth has to fit the next one too" with scenarios {
  with_tool(() => {
    log = """
      0: -75,-50 75,-50 75,81 -75,81
      2499.9: -75,-50 75,-50 75,81 -75,81
      4300: -75,-50 75,-50 75,53 -75,53
      """
    result = saw(log, stock_prices, "--lengths 1800,2400,4200 --trim 100")
    expect result == saved_report("run_past_section")
  })
}

test "a short run may be in the middle of the log" with scenarios {
  with_tool(() => {
    log = """
      200: -53,-75 50,-75 50,75 -53,75
      1200: -53,-75 78,-75 78,75 -53,75
      3300: -53,-75 78,-75 78,75 -53,75
      4400: -53,-75 50,-75 50,75 -53,75
      """
    result = saw(log, stock_prices, "--lengths 1800,4200")
    expect result == saved_report("run_in_middle")
  })
}

test "the crosscut is at the earliest of its best places" with scenarios {
  with_tool(() => {
    log = """
      0: -75,-50 75,-50 75,53 -75,53
      2000: -75,-50 75,-50 75,53 -75,53
      2300: -40,-20 40,-20 40,20 -40,20
      2600: -53,-75 50,-75 50,75 -53,75
      4600: -53,-75 50,-75 50,75 -53,75
      """
    result = saw(log, planks, "--lengths 1800,2400 --trim 50")
    expect result == saved_report("earliest_crosscut")
  })
}

test "sections that share no wood can still yield boards" with scenarios {
  with_tool(() => {
    log = """
      0: -75,-50 75,-50 75,0 -75,0
      1900: -75,-50 75,-50 75,0 -75,0
      2100: -60,3 93,3 93,28 -60,28
      4000: -60,3 93,3 93,28 -60,28
      """
    result =
      saw(log, "50,150,1800,4.50\n25,75,1800,0.90", "--lengths 1800 --trim 100 --full-length")
    expect result == saved_report("no_common_wood")
  })
}

test "says so if no run yields a board" with scenarios {
  with_tool(() => {
    expect run_command("{usual} {each("--lengths 100,100000", "--lengths 2000 --trim 0.1")}")
      == no_board("at full length, or cut in two anywhere")
  })
}

test "stock lengths are written like other distances, in any order, and there's no trim by default"
    with scenarios {
  with_tool(() => {
    plain = run_command("{usual} --lengths 1000,2000")
    expect plain.stdout.starts_with("Saw the log at full length, for 3 boards worth 14.00.")
    expect run_command("{usual} --lengths 2000.00,1000.0,2000 --trim 0.0000") == plain
    expect run_command("{usual} --lengths 1000,2000 --trim 1000").stdout
      .starts_with("Saw the log at full length, for 3 boards worth 7.00.")
  })
}

test "a bad or empty stock length is refused, and so is a bad trim" with scenarios {
  with_tool(() => {
    for lengths in ["2,400", "99.9", "100000.1", "-1800", "1800.25", "18e2", "long", "", ","] {
      for list in ["{lengths}", "900,{lengths}", "{lengths},900"] {
        expect refusal(run_command("{usual} --lengths={list}")).starts_with("--lengths: must be")
      }
    }

    for trim in ["-0.1", "1000.1", "0.25", "1e1", "10,20", ""] {
      expect refusal(run_command("{usual} --lengths 900 --trim={trim}"))
        .starts_with("--trim: must be")
    }

    expect refusal(run_command("{usual} --lengths 900,100.000"))
      == "--lengths: has three decimal places, so the point may be a thousands mark (see --help)"
    expect refusal(run_command("{usual} --lengths 900 --trim 1.000"))
      == "--trim: has three decimal places, so the point may be a thousands mark (see --help)"
  })
}

test "a trim is refused without stock lengths" with scenarios {
  with_tool(() => {
    expect refusal(run_command("{usual} --trim {each(0, 50)}"))
      == "--trim needs --lengths (see --help)"
  })
}

// It's on its side from 3700 mm on.
const twisted_log = """
  1000: -75,-50 75,-50 75,53 -75,53
  3600: -75,-50 75,-50 75,53 -75,53
  3700: -53,-75 50,-75 50,75 -53,75
  6400: -53,-75 50,-75 50,75 -53,75
  """

test "a given cut has to leave both pieces some length" with scenarios {
  with_tool(() => {
    for at in ["1000", "6397", "999.9", "6400", "0", "-5", "100000.1", "900000000000000000"] {
      expect refusal(saw(twisted_log, planks, "--cut-at {at} --svg view.svg"))
        == "--cut-at must be 1000.1 to 6396.9 mm for this log and blade, to leave two pieces"
    }

    expect read_file("view.svg") is none
    expect saw(twisted_log, planks, "--cut-at 1000.1").exit_code == 0
    expect saw(twisted_log, planks, "--cut-at 6396.9").exit_code == 0
  })
}

test "a log may be too short for any given cut" with scenarios {
  with_tool(() => {
    write_file("log", "0: 0,0 9,0 0,9\n3.4: 0,0 9,0 0,9")
    expect run_command("{usual} --cut-at 0.1").exit_code == 0
    expect refusal(
      run_command("log --prices prices --kerf {each("3.3", "3.4", "100")} --cut-at 0.1")
    ) == "--cut-at: this log is too short for this blade to leave two pieces"
  })
}

test "a cut's position is written like other distances" with scenarios {
  with_tool(() => {
    for at in ["1000.25", "1e3", "1,000", "1000mm", "middle", ""] {
      expect refusal(run_command("{usual} --cut-at={at}"))
        == "--cut-at: must be a number with at most 1 decimal place (see --help)"
    }

    expect refusal(run_command("{usual} --cut-at 1.000"))
      == "--cut-at: has three decimal places, so the point may be a thousands mark (see --help)"
    expect run_command("{usual} --cut-at 1000.00") == run_command("{usual} --cut-at 1000")
  })
}

test "a given cut is refused at full length" with scenarios {
  with_tool(() => {
    result = saw(twisted_log, planks, "--cut-at 2400 --full-length")
    expect refusal(result) == "--cut-at can't be used with --full-length (see --help)"
  })
}

test "a given cut is made if it pays, and otherwise only priced" with scenarios {
  with_tool(() => {
    expect saw(twisted_log, planks, "--cut-at 3000").stdout.starts_with("""
      Cut the log in two, for 2 boards worth 18.00.
      The blade takes from 3000 to 3003 mm along it.
      """)

    expect saw(twisted_log, planks, "--lengths 2400 --cut-at 2000").stdout.starts_with("""
      Saw the log at full length, for 2 boards worth 21.60.
      Cut in two at 2000 mm, it would be worth 21.60.
      """)

    expect saw(twisted_log, planks, "--lengths 2400 --cut-at 2000 --svg view.svg").exit_code == 0
    expect read_file("view.svg")?.count("<g ") == 1
    expect saw(twisted_log, planks, "--cut-at 2000")
      == no_board("at full length, or cut in two at 2000 mm")
  })
}

test "a given cut may be at a section, which then limits the second piece too" with scenarios {
  with_tool(() => {
    log = """
      0: -75,-50 75,-50 75,53 -75,53
      2400: -75,-50 75,-50 75,53 -75,53
      2500: -53,-75 50,-75 50,75 -53,75
      5000: -53,-75 50,-75 50,75 -53,75
      """
    result = saw(log, "50,150,1800,4.50\n50,100,1800,2.80", "--cut-at 2400")
    expect result == saved_report("cut_at_section")
  })
}

test "a given cut may be between sections, and each panel dashes the one beyond it" with scenarios {
  with_tool(() => {
    log = """
      0: -75,-103 75,-103 75,106 -75,106
      1900: -75,-103 75,-103 75,106 -75,106
      2500: -75,-50 75,-50 75,106 -75,106
      4300: -75,-50 75,-50 75,53 -75,53
      """
    result = saw(log, planks, "--cut-at 2000 --svg view.svg")
    expect result == saved_report("cut_between_sections")

    picture = read_file("view.svg") else panic("it's saved")
    [_, first, second] = picture.split_text("<g ").list() else panic("there are two pieces")
    expect first.count("stroke-dasharray") == 1 and first.contains("Dashed: the section at 2500 mm")
    expect second.count("stroke-dasharray") == 1 and second.contains("the section at 1900 mm")
  })
}

test "a given cut may leave an offcut" with scenarios {
  with_tool(() => {
    log = """
      0: -40,-20 40,-20 40,20 -40,20
      600: -75,-50 75,-50 75,53 -75,53
      3600: -75,-50 75,-50 75,53 -75,53
      """
    result = saw(log, planks, "--cut-at 1196.5")
    expect result == saved_report("offcut")
  })
}

test "a run may end exactly at a given cut" with scenarios {
  with_tool(() => {
    result = saw(twisted_log, planks, "--lengths 1800,2400 --trim 50 --cut-at 3450")
    expect result == saved_report("run_ends_at_cut")
  })
}

test "a run may begin just after a given cut, but not reach back across it" with scenarios {
  with_tool(() => {
    result = saw(twisted_log, planks, "--lengths 1800,2400 --trim 50 --cut-at 3947.1")
    expect result == saved_report("run_begins_at_cut")
  })
}

test "a minimum length in meters is refused, and so is any other under 100 mm" with scenarios {
  with_tool(() => {
    rows = "50,50,100,2\n50,50,{each("1.8", "4.2", "2.44", "99.9")},2.40"
    expect refusal(saw(square_log, rows))
      == "prices: min_length: must be in millimeters, 100 to 100000 mm, with at most 1 decimal place, on line 3"
  })
}

test "says what was tried when there's no board, so that a good log isn't scrapped" with scenarios {
  with_tool(() => {
    log = squares([("0", 103), ("2000", 103), ("3000", 40)])
    expect saw(log, posts, "--cut-at 1500") == no_board("at full length, or cut in two at 1500 mm")
    expect saw(log, posts, "--full-length") == no_board("at full length")
    expect saw(log, posts).stdout.starts_with("Cut the log in two, for 4 boards worth 16.00.")
    expect saw(squares([("0", 103), ("3000", 40)]), posts)
      == no_board("at full length, or cut in two anywhere")
  })
}

test "ditto marks are refused, since they'd hide a row" with scenarios {
  with_tool(() => {
    write_file("log", square_log)
    write_file(
      "prices",
      """
        thickness,width,min_length,price_per_meter,notes
        50,50,1800,2,dry
        25,50,1800,0.50,"
        50,100,1800,6,"

        """,
    )
    expect refusal(run_command("log --prices prices --kerf 3 --step 90"))
      == "prices: each row must be one line, but a quote is left open, on line 3"
  })
}

// Every option that takes a value, with two that it accepts.
table Valued | option: Str | value: Str | other: Str {
  prices     | "--prices"  | "prices"   | "./prices"
  kerf       | "--kerf"    | "3"        | "3.2"
  svg        | "--svg"     | "a.svg"    | "b.svg"
  cut_at     | "--cut-at"  | "500"      | "1000"
  step       | "--step"    | "15"       | "90"
  lengths    | "--lengths" | "2400"     | "1800"
  trim       | "--trim"    | "0"        | "50"
}

test "an option that takes a value may be given only once" with scenarios {
  with_tool(() => {
    once = Valued.all.map(one => "{one.option} {one.value}").join(" ")
    repeated = each(Valued.all)
    again = "{repeated.option}{each(" ", "=")}{each(repeated.value, repeated.other)}"
    expect refusal(run_command(each("log {once} {again}", "{again} log {once}")))
      == "{repeated.option} was given twice (see --help)"
    expect read_file("a.svg") is none and read_file("b.svg") is none
  })
}

test "a flag may be repeated" with scenarios {
  with_tool(() => {
    result = run_command("{usual} --full-length --full-length")
    expect result.exit_code == 0 and result == run_command("{usual} --full-length")
  })
}

test "a crosscut that's priced or made leaves two pieces" with scenarios {
  with_tool(() => {
    options = each("", "--lengths 1800")
    expect saw(squares([("0", 103), ("1803", 103)]), posts, options).stdout
      .lines()[1]
      .ends_with("it would be worth 0.00.")
    expect not saw(squares([("0", 60), ("2", 103), ("3000", 103)]), posts, options).stdout
      .contains("== 0 to 0 mm")
  })
}

test "a log that's too short to leave two pieces is planned as at full length" with scenarios {
  with_tool(() => {
    write_file("prices", "{header}50,50,100,2\n")
    (size, options) = (each(40, 103), "log --prices prices --kerf 100 {each("", "--lengths 100")}")
    write_file("log", squares([("0", size), (each("99.9", "100", "100.1"), size)]))
    expect run_command(options) == run_command("{options} --full-length")

    write_file("log", squares([("0", size), ("100.2", size)]))
    expect run_command(options).stdout.lower_ascii().contains("cut in two")
  })
}

test "a cut that isn't made is priced at its position, counted as the sections' are"
    with scenarios {
  with_tool(() => {
    log = squares([("500", 103), ("3500", 103)])
    expect saw(log, "50,50,100,2", "--cut-at 2000").stdout.starts_with("""
      Saw the log at full length, for 4 boards worth 24.00.
      Cut in two at 2000 mm, it would be worth 23.96.

      Directions compared at full length
      degrees  boards  value
            0       4  24.00
           90       4  24.00

      == 500 to 3500 mm: 4 boards worth 24.00 ==
      """)

    expect saw(log, posts).stdout.lines()[1] == "Cut in two at 500.1 mm, it would be worth 23.96."
  })
}

test "if every cut gives nothing, the first is named" with scenarios {
  with_tool(() => {
    expect saw(squares([("0", 103), ("1803", 103)]), posts).stdout.starts_with("""
      Saw the log at full length, for 4 boards worth 14.40.
      Cut in two at 0.1 mm, it would be worth 0.00.

      Directions compared at full length
      degrees  boards  value
            0       4  14.40
           90       4  14.40

      == 0 to 1803 mm: 4 boards worth 14.40 ==
      """)
  })
}

test "the best cut may be the first or the last that's allowed" with scenarios {
  with_tool(() => {
    expect saw(squares([("0", 60), ("2", 103), ("3000", 103)]), posts).stdout.starts_with("""
      Cut the log in two, for 4 boards worth 23.96.
      The blade takes from 0.1 to 3.1 mm along it.
      At full length, the log would be worth 6.00.

      Directions compared at full length
      degrees  boards  value
            0       1   6.00
           90       1   6.00

      == 0 to 0.1 mm: 0 boards worth 0.00 ==
      This piece is an offcut.

      == 3.1 to 3000 mm: 4 boards worth 23.96 ==
      """)

    // The price is high enough that the last 1.9 mm earn a cent.
    log = squares([("0", 103), ("2998", 103), ("3000", 60)])
    expect saw(log, "50,50,1800,20").stdout.starts_with("""
      Cut the log in two, for 4 boards worth 239.72.
      The blade takes from 2996.9 to 2999.9 mm along it.
      """)
  })
}
