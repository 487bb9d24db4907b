// The crosscut that the command finds by itself, and --full-length, which rules it out.
import server/scenarios { run_command, write_file }
import ./tool {
  header, no_board, planks, posts, saved_report, saw, squares, straight_log, usual, with_tool,
}

test "cuts off a bad end, unless it's told not to" with scenarios {
  with_tool(() => {
    write_file("log", "{straight_log}2500: 0,0 50,0 50,25 0,25")
    report = run_command(usual).stdout
    expect report.lines()[..3] == [
      "Cut the log in two, for 3 boards worth 14.00.",
      "The blade takes from 2000 to 2003.2 mm along it.",
      "At full length, the log would be worth 2.50.",
    ]
    expect report.contains("== 2003.2 to 2500 mm: 0 boards worth 0.00 ==\nThis piece is an offcut.")
    expect run_command("{usual} --full-length").stdout
      .starts_with("Saw the log at full length, for 1 board worth 2.50.\n\n")
  })
}

test "the crosscut is at the earliest of its best places" with scenarios {
  with_tool(() => {
    log = """
      0: -75,-50 75,-50 75,53 -75,53
      2000: -75,-50 75,-50 75,53 -75,53
      2300: -40,-20 40,-20 40,20 -40,20
      2600: -53,-75 50,-75 50,75 -53,75
      4600: -53,-75 50,-75 50,75 -53,75
      """
    result = saw(log, planks, "--lengths 1800,2400 --trim 50")

    // The cut comes as soon as a run of 1850 mm fits before it.
    expect result == saved_report("earliest_crosscut")
  })
}

test "if every cut gives nothing, the first is named" with scenarios {
  with_tool(() => {
    expect saw(squares([("0", 103), ("1803", 103)]), posts).stdout.starts_with("""
      Saw the log at full length, for 4 boards worth 14.40.
      Cut in two at 0.1 mm, it would be worth 0.00.

      Directions compared at full length
      degrees  boards  value
            0       4  14.40
           90       4  14.40

      == 0 to 1803 mm: 4 boards worth 14.40 ==
      """)
  })
}

test "the best cut may be the first or the last that's allowed" with scenarios {
  with_tool(() => {
    expect saw(squares([("0", 60), ("2", 103), ("3000", 103)]), posts).stdout.starts_with("""
      Cut the log in two, for 4 boards worth 23.96.
      The blade takes from 0.1 to 3.1 mm along it.
      At full length, the log would be worth 6.00.

      Directions compared at full length
      degrees  boards  value
            0       1   6.00
           90       1   6.00

      == 0 to 0.1 mm: 0 boards worth 0.00 ==
      This piece is an offcut.

      == 3.1 to 3000 mm: 4 boards worth 23.96 ==
      """)

    // The price is high enough that the last 1.9 mm earn a cent.
    log = squares([("0", 103), ("2998", 103), ("3000", 60)])
    expect saw(log, "50,50,1800,20").stdout.starts_with("""
      Cut the log in two, for 4 boards worth 239.72.
      The blade takes from 2996.9 to 2999.9 mm along it.
      """)
  })
}

test "a crosscut that's priced or made leaves two pieces" with scenarios {
  with_tool(() => {
    options = each("", "--lengths 1800")
    expect saw(squares([("0", 103), ("1803", 103)]), posts, options).stdout
      .lines()[1]
      .ends_with("it would be worth 0.00.")
    expect not saw(squares([("0", 60), ("2", 103), ("3000", 103)]), posts, options).stdout
      .contains("== 0 to 0 mm")
  })
}

test "a log that's too short to leave two pieces is planned as at full length" with scenarios {
  with_tool(() => {
    write_file("prices", "{header}50,50,100,2\n")
    (size, options) = (each(40, 103), "log --prices prices --kerf 100 {each("", "--lengths 100")}")
    write_file("log", squares([("0", size), (each("99.9", "100", "100.1"), size)]))
    expect run_command(options) == run_command("{options} --full-length")

    write_file("log", squares([("0", size), ("100.2", size)]))
    expect run_command(options).stdout.lower_ascii().contains("cut in two")
  })
}

test "the report for a log that's too short to cut names no crosscut" with scenarios {
  with_tool(() => {
    expect saw(squares([("0", 50), ("100.1", 50)]), "50,50,100,20", kerf: "100")
      == saved_report("too_short_to_cut")
  })
}

test "says what was tried when there's no board, so that a good log isn't scrapped" with scenarios {
  with_tool(() => {
    log = squares([("0", 103), ("2000", 103), ("3000", 40)])
    expect saw(log, posts, "--cut-at 1500") == no_board("at full length, or cut in two at 1500 mm")
    expect saw(log, posts, "--full-length") == no_board("at full length")
    expect saw(log, posts).stdout.starts_with("Cut the log in two, for 4 boards worth 16.00.")
    expect saw(squares([("0", 103), ("3000", 40)]), posts)
      == no_board("at full length, or cut in two anywhere")
  })
}
