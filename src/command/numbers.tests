// How numbers may be written, in the log, the price list and the options.
import server/scenarios { CommandResult, run_command, write_file }
import ../units { thousands_mark_message }
import ./tool { posts, price_list, refusal, saw, square_log, usual, with_tool }

test "a length with a point between its thousands isn't taken for a few millimeters"
    with scenarios {
  with_tool(() => {
    write_file("prices", "{price_list}50,100,4.200,9\n")
    expect refusal(run_command(usual))
      == "prices: min_length: has three decimal places, so the point may be a thousands mark, on line 4"
  })
}

test "a log, an option and a list of lengths all get one message for a thousands mark"
    with scenarios {
  with_tool(() => {
    expect refusal(saw("4.200: 0,0 9,0 0,9", posts))
      == "log: line 1: 4.200 {thousands_mark_message}"
    option = each("--cut-at", "--lengths")
    expect refusal(saw(square_log, posts, "{option} 4.200"))
      == "{option}: {thousands_mark_message} (see --help)"
  })
}

test "numbers may end with zeros, as a spreadsheet saves them" with scenarios {
  with_tool(() => {
    outline = "0,0 150,0 150,103.2 0,103.2"
    plain = saw("0: {outline}\n3000: {outline}", "50,150,1800,4.5", kerf: "3.2")
    expect plain.stdout.starts_with("Saw the log at full length, for 2 boards worth 27.00.")

    padded = "0.00: 0.00,0.00 150.00,0.00 150.00,103.20 0.00,103.20\n3000.0000: {outline}"
    expect saw(padded, "50.00,150.00,1800.00,4.5000", kerf: "3.20") == plain
  })
}

// Every kind of number that a user gives.
table Input  | number: Str | max_places: Int {
  position   | "2000"      | 1
  x          | "110"       | 1
  y          | "80"        | 1
  thickness  | "50"        | 1
  width      | "100"       | 1
  min_length | "1000"      | 1
  price      | "5"         | 2
  kerf       | "3"         | 1
}

// Runs a job in which one of the numbers has something more written after its digits.
fn run_with_ending(changed: Input, ending: Str) -> CommandResult {
  [position, x, y, thickness, width, min_length, price, kerf] = Input.all.map(
    input => "{input.number}{if input == changed { ending } else { "" }}"
  ) else panic("there are eight inputs")
  log = "0: 0,0 110,0 110,80 0,80\n{position}: 0,0 110,0 {x},{y} 0,80\n"
  saw(log, "{thickness},{width},{min_length},{price}", kerf: kerf)
}

test "zeros at the end never change or spoil a number, unless they make three places"
    with scenarios {
  with_tool(() => {
    (input, digits, zeros) =
      (each(Input.all), each("", "5", "05", "25", "125"), each(0, 1, 2, 3, 4, 30))
    result = run_with_ending(input, ".{digits}{"0".repeat(zeros)}")
    has_three_places = digits.size + zeros == 3
    if has_three_places or digits.size > input.max_places {
      expect refusal(result).contains("thousands") == has_three_places
    } else {
      expect result.exit_code == 0
        and result == run_with_ending(input, ".{digits}".trim_suffix("."))
    }
  })
}

test "no number may have an exponent, which would move its decimal point" with scenarios {
  with_tool(() => {
    result = run_with_ending(each(Input.all), each("e0", "0e-1", ".0E0", ".00e0", ".5e00"))
    expect not refusal(result).contains("thousands")
  })
}
