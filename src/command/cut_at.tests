// Giving the crosscut's position with --cut-at.
import server/scenarios { read_file, run_command, write_file }
import ./tool { no_board, planks, posts, refusal, saved_report, saw, squares, usual, with_tool }

// It's on its side from 3700 mm on.
const twisted_log = """
  1000: -75,-50 75,-50 75,53 -75,53
  3600: -75,-50 75,-50 75,53 -75,53
  3700: -53,-75 50,-75 50,75 -53,75
  6400: -53,-75 50,-75 50,75 -53,75
  """

test "a given cut is made if it pays, and otherwise only priced" with scenarios {
  with_tool(() => {
    expect saw(twisted_log, planks, "--cut-at 3000").stdout.starts_with("""
      Cut the log in two, for 2 boards worth 18.00.
      The blade takes from 3000 to 3003 mm along it.
      """)

    expect saw(twisted_log, planks, "--lengths 2400 --cut-at 2000").stdout.starts_with("""
      Saw the log at full length, for 2 boards worth 21.60.
      Cut in two at 2000 mm, it would be worth 21.60.
      """)

    expect saw(twisted_log, planks, "--lengths 2400 --cut-at 2000 --svg view.svg").exit_code == 0
    expect read_file("view.svg")?.count("<g ") == 1
    expect saw(twisted_log, planks, "--cut-at 2000")
      == no_board("at full length, or cut in two at 2000 mm")
  })
}

test "a cut that isn't made is priced at its position, counted as the sections' are"
    with scenarios {
  with_tool(() => {
    log = squares([("500", 103), ("3500", 103)])
    expect saw(log, "50,50,100,2", "--cut-at 2000").stdout.starts_with("""
      Saw the log at full length, for 4 boards worth 24.00.
      Cut in two at 2000 mm, it would be worth 23.96.

      Directions compared at full length
      degrees  boards  value
            0       4  24.00
           90       4  24.00

      == 500 to 3500 mm: 4 boards worth 24.00 ==
      """)

    expect saw(log, posts).stdout.lines()[1] == "Cut in two at 500.1 mm, it would be worth 23.96."
  })
}

test "a given cut may be at a section, which then limits the second piece too" with scenarios {
  with_tool(() => {
    log = """
      0: -75,-50 75,-50 75,53 -75,53
      2400: -75,-50 75,-50 75,53 -75,53
      2500: -53,-75 50,-75 50,75 -53,75
      5000: -53,-75 50,-75 50,75 -53,75
      """
    result = saw(log, "50,150,1800,4.50\n50,100,1800,2.80", "--cut-at 2400")

    // The second piece has to fit both shapes, so its boards are only 100 mm wide.
    expect result == saved_report("cut_at_section")
  })
}

test "a given cut may be between sections, and each panel dashes the one beyond it" with scenarios {
  with_tool(() => {
    log = """
      0: -75,-103 75,-103 75,106 -75,106
      1900: -75,-103 75,-103 75,106 -75,106
      2500: -75,-50 75,-50 75,106 -75,106
      4300: -75,-50 75,-50 75,53 -75,53
      """
    result = saw(log, planks, "--cut-at 2000 --svg view.svg")
    expect result == saved_report("cut_between_sections")

    picture = read_file("view.svg") else panic("it's saved")
    [_, first, second] = picture.split_text("<g ").list() else panic("there are two pieces")
    expect first.count("stroke-dasharray") == 1 and first.contains("Dashed: the section at 2500 mm")
    expect second.count("stroke-dasharray") == 1 and second.contains("the section at 1900 mm")
  })
}

test "a given cut may leave an offcut" with scenarios {
  with_tool(() => {
    log = """
      0: -40,-20 40,-20 40,20 -40,20
      600: -75,-50 75,-50 75,53 -75,53
      3600: -75,-50 75,-50 75,53 -75,53
      """
    result = saw(log, planks, "--cut-at 1196.5")
    expect result == saved_report("offcut")
  })
}

test "a run may end exactly at a given cut" with scenarios {
  with_tool(() => {
    result = saw(twisted_log, planks, "--lengths 1800,2400 --trim 50 --cut-at 3450")

    // The first piece is 2450 mm long, and its runs take all of it.
    expect result == saved_report("run_ends_at_cut")
  })
}

test "a run may begin just after a given cut, but not reach back across it" with scenarios {
  with_tool(() => {
    result = saw(twisted_log, planks, "--lengths 1800,2400 --trim 50 --cut-at 3947.1")

    // The second piece is a tenth too short for 2400 mm and its trim, so it gives 1800.
    expect result == saved_report("run_begins_at_cut")
  })
}

test "a given cut has to leave both pieces some length" with scenarios {
  with_tool(() => {
    for at in ["1000", "6397", "999.9", "6400", "0", "-5", "100000.1", "900000000000000000"] {
      expect refusal(saw(twisted_log, planks, "--cut-at {at} --svg view.svg"))
        == "--cut-at must be 1000.1 to 6396.9 mm for this log and blade, to leave two pieces"
    }

    expect read_file("view.svg") is none
    expect saw(twisted_log, planks, "--cut-at 1000.1").exit_code == 0
    expect saw(twisted_log, planks, "--cut-at 6396.9").exit_code == 0
  })
}

test "a log may be too short for any given cut" with scenarios {
  with_tool(() => {
    write_file("log", "0: 0,0 9,0 0,9\n3.4: 0,0 9,0 0,9")
    expect run_command("{usual} --cut-at 0.1").exit_code == 0
    expect refusal(
      run_command("log --prices prices --kerf {each("3.3", "3.4", "100")} --cut-at 0.1")
    ) == "--cut-at: this log is too short for this blade to leave two pieces"
  })
}

test "a cut's position is written like other distances" with scenarios {
  with_tool(() => {
    for at in ["1000.25", "1e3", "1,000", "1000mm", "middle", ""] {
      expect refusal(run_command("{usual} --cut-at={at}"))
        == "--cut-at: must be a number with at most 1 decimal place (see --help)"
    }

    expect refusal(run_command("{usual} --cut-at 1.000"))
      == "--cut-at: has three decimal places, so the point may be a thousands mark (see --help)"
    expect run_command("{usual} --cut-at 1000.00") == run_command("{usual} --cut-at 1000")
  })
}

test "a given cut is refused at full length" with scenarios {
  with_tool(() => {
    result = saw(twisted_log, planks, "--cut-at 2400 --full-length")
    expect refusal(result) == "--cut-at can't be used with --full-length (see --help)"
  })
}
