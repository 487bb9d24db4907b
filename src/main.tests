// These tests run the real main on a simulated machine. Here are a plain run, --kerf, --step and
// what goes for every option. The folder command/ has a file for each other option and input.
import server/scenarios { read_file, run_command, start_command, write_file }
import ./command/tool {
  header, no_board, posts, price_list, refusal, saved_report, saw, square_log, usual, with_tool,
}

test "prints the blade positions and the board list" with scenarios {
  with_tool(() => {
    expect run_command("{usual} --step 90") == saved_report("plain")
  })
}

test "directions are 15 degrees apart unless it's told otherwise" with scenarios {
  with_tool(() => {
    expect run_command(usual) == run_command("{usual} --step 15")
  })
}

test "says how to turn the log" with scenarios {
  with_tool(() => {
    write_file("log", "0: 0,0 50,0 50,100 0,100\n2000: 0,0 50,0 50,100 0,100")
    expect run_command(usual).stdout.contains("Turn it 90 degrees clockwise")
  })
}

test "a board may fit only on a slant" with scenarios {
  with_tool(() => {
    write_file("log", "0: 0,0 80,80 60,100 -20,20\n3000: 0,0 80,80 60,100 -20,20\n")
    write_file("prices", "{header}25,110,1800,2\n")
    expect run_command("log --prices prices --kerf 3") == saved_report("slant")
  })
}

test "one thick slab is sawn if two thin ones are worth no more" with scenarios {
  with_tool(() => {
    expect saw(square_log, "50,100,1800,2\n103,100,1800,4", "--full-length")
      == saved_report("fewest_cuts")
  })
}

test "with a blade of no width, boards touch" with scenarios {
  with_tool(() => {
    write_file("log", "0: 0,0 104,0 104,106 0,106\n3000: 0,0 104,0 104,106 0,106\n")
    write_file("prices", "{header}{posts}\n")
    expect run_command("log --prices prices --kerf 0 --step 180") == saved_report("no_kerf")
  })
}

test "files may have comments, Windows line ends, spare corners and extra columns" with scenarios {
  with_tool(() => {
    lines = [
      "# oak, butt first",
      "0: 0,103 103,103 103,0 0,0 # clockwise",
      "",
      "2998: 0,0 50,0 103,0 103,103 0,103 0,0",
      "3000: 0,0 60,0 60,60 0,60",
    ]
    write_file("log", "{lines.join("\r\n")}\r\n")
    write_file(
      "prices",
      "notes,price_per_meter,width,min_length,thickness\r\n\"planed, dry\",20,50,1800,50\r\n",
    )
    expect run_command("log --prices prices --kerf 3 --step 90") == saved_report("untidy_files")
  })
}

test "says so if nothing fits" with scenarios {
  with_tool(() => {
    write_file("log", "0: 0,0 9,0 0,9\n2000: 0,0 9,0 0,9")
    expect run_command(usual) == no_board("at full length, or cut in two anywhere")
  })
}

test "a bad file is named" with scenarios {
  with_tool(() => {
    expect refusal(run_command("x --prices prices --kerf 3")) == "x: no such file or folder"
    write_file("bad", "0: 0,0 9,0 0,9")
    expect refusal(run_command("bad --prices prices --kerf 3"))
      == "bad: a log needs a section at each of its two ends"
    write_file("bad", price_list.replace("25,", "0,"))
    expect refusal(run_command("log --prices bad --kerf 3"))
      == "bad: thickness: must be 1 to 10000 mm, on line 2"
  })
}

test "a bad option is refused" with scenarios {
  with_tool(() => {
    (options, message) = each(
      ("", "--kerf is needed"),
      ("--kerf -1", "--kerf: must be 0 to 100 mm"),
      ("--kerf 100.1", "--kerf: must be 0 to 100 mm"),
      ("--kerf 3.25", "--kerf: must be a number with at most 1 decimal place"),
      ("--kerf 3 --step 0", "--step must be 1 to 180"),
      ("--kerf 3 --step 181", "--step must be 1 to 180"),
    )
    expect refusal(run_command("log --prices prices {options}")) == "{message} (see --help)"
  })
}

// Every option that takes a value, with two that it accepts.
table Valued | option: Str | value: Str | other: Str {
  prices     | "--prices"  | "prices"   | "./prices"
  kerf       | "--kerf"    | "3"        | "3.2"
  svg        | "--svg"     | "a.svg"    | "b.svg"
  cut_at     | "--cut-at"  | "500"      | "1000"
  step       | "--step"    | "15"       | "90"
  lengths    | "--lengths" | "2400"     | "1800"
  trim       | "--trim"    | "0"        | "50"
}

test "an option that takes a value may be given only once" with scenarios {
  with_tool(() => {
    once = Valued.all.map(one => "{one.option} {one.value}").join(" ")
    repeated = each(Valued.all)
    again = "{repeated.option}{each(" ", "=")}{each(repeated.value, repeated.other)}"
    expect refusal(run_command(each("log {once} {again}", "{again} log {once}")))
      == "{repeated.option} was given twice (see --help)"
    expect read_file("a.svg") is none and read_file("b.svg") is none
  })
}

test "a flag may be repeated" with scenarios {
  with_tool(() => {
    result = run_command("{usual} --full-length --full-length")
    expect result.exit_code == 0 and result == run_command("{usual} --full-length")
  })
}

test "a reader that goes away ends the tool with 141" with scenarios {
  with_tool(() => {
    process = start_command(usual)
    process.close_output()
    expect process.wait_for_exit(1m) == 141
  })
}
