// Sawing to stock lengths with --lengths and --trim.
import server/scenarios { read_file, run_command }
import ./tool { no_board, refusal, saved_report, saw, usual, with_tool }

const stock_prices = "50,150,1800,4.50\n50,150,4200,5.20\n25,150,1800,2.20"

test "a board is priced at its stock length, and the trim doesn't count toward a minimum"
    with scenarios {
  with_tool(() => {
    log = """
      0: -75,-50 75,-50 75,53 -75,53
      3200: -75,-50 75,-50 75,53 -75,53
      """
    result =
      saw(log, "50,150,1800,4.50\n50,150,3050,6.00", "--lengths 3000,2400,3600,2400 --trim 50")

    // The runs are 3050 mm long, but the boards get the price for 3000.
    expect result == saved_report("trim")
  })
}

test "an outer slab gives a shorter board" with scenarios {
  with_tool(() => {
    log = """
      0: -75,-50 75,-50 75,81 -75,81
      2500: -75,-50 75,-50 75,81 -75,81
      4300: -75,-50 75,-50 75,53 -75,53
      """
    result = saw(log, stock_prices, "--lengths 1800,2400,4200 --trim 100 --svg view.svg")

    // The top slab is only in the first 2500 mm, so it gives a board of 2400.
    expect result == saved_report("outer_slab")

    picture = read_file("view.svg") else ""
    expect picture.contains(">1: 25 × 150 × 2400<") and picture.contains(">3: 50 × 150 × 4200<")
    expect picture.contains("A shorter board may reach outside the brown wood.")
  })
}

test "a run that passes a section by a tenth has to fit the next one too" with scenarios {
  with_tool(() => {
    log = """
      0: -75,-50 75,-50 75,81 -75,81
      2499.9: -75,-50 75,-50 75,81 -75,81
      4300: -75,-50 75,-50 75,53 -75,53
      """
    result = saw(log, stock_prices, "--lengths 1800,2400,4200 --trim 100")

    // 2400 mm and its trim no longer fit the top slab, so it gives a board of 1800.
    expect result == saved_report("run_past_section")
  })
}

test "a short run may be in the middle of the log" with scenarios {
  with_tool(() => {
    log = """
      200: -53,-75 50,-75 50,75 -53,75
      1200: -53,-75 78,-75 78,75 -53,75
      3300: -53,-75 78,-75 78,75 -53,75
      4400: -53,-75 50,-75 50,75 -53,75
      """
    result = saw(log, stock_prices, "--lengths 1800,4200")

    // The thin slab runs from 1200 to 3000 mm.
    expect result == saved_report("run_in_middle")
  })
}

test "sections that share no wood can still yield boards" with scenarios {
  with_tool(() => {
    log = """
      0: -75,-50 75,-50 75,0 -75,0
      1900: -75,-50 75,-50 75,0 -75,0
      2100: -60,3 93,3 93,28 -60,28
      4000: -60,3 93,3 93,28 -60,28
      """
    result =
      saw(log, "50,150,1800,4.50\n25,75,1800,0.90", "--lengths 1800 --trim 100 --full-length")

    // Each half of the log gives one slab.
    expect result == saved_report("no_common_wood")
  })
}

test "slabs with a gap between them each get their own cuts" with scenarios {
  with_tool(() => {
    log = """
      0: -75,-50 75,-50 75,0 -75,0
      1800: -75,-50 75,-50 75,0 -75,0
      2000: -75,30 75,30 75,55 -75,55
      3800: -75,30 75,30 75,55 -75,55
      """
    result = saw(log, "50,150,1800,4.50\n25,150,1800,2.20", "--lengths 1800 --full-length")
    expect result == saved_report("gap_between_slabs")
  })
}

test "says so if no run yields a board" with scenarios {
  with_tool(() => {
    expect run_command("{usual} {each("--lengths 100,100000", "--lengths 2000 --trim 0.1")}")
      == no_board("at full length, or cut in two anywhere")
  })
}

test "stock lengths are written like other distances, in any order, and there's no trim by default"
    with scenarios {
  with_tool(() => {
    plain = run_command("{usual} --lengths 1000,2000")
    expect plain.stdout.starts_with("Saw the log at full length, for 3 boards worth 14.00.")
    expect run_command("{usual} --lengths 2000.00,1000.0,2000 --trim 0.0000") == plain
    expect run_command("{usual} --lengths 1000,2000 --trim 1000").stdout
      .starts_with("Saw the log at full length, for 3 boards worth 7.00.")
  })
}

test "a bad or empty stock length is refused, and so is a bad trim" with scenarios {
  with_tool(() => {
    for lengths in ["2,400", "99.9", "100000.1", "-1800", "1800.25", "18e2", "long", "", ","] {
      for list in ["{lengths}", "900,{lengths}", "{lengths},900"] {
        expect refusal(run_command("{usual} --lengths={list}")).starts_with("--lengths: must be")
      }
    }

    for trim in ["-0.1", "1000.1", "0.25", "1e1", "10,20", ""] {
      expect refusal(run_command("{usual} --lengths 900 --trim={trim}"))
        .starts_with("--trim: must be")
    }

    expect refusal(run_command("{usual} --lengths 900,100.000"))
      == "--lengths: has three decimal places, so the point may be a thousands mark (see --help)"
    expect refusal(run_command("{usual} --lengths 900 --trim 1.000"))
      == "--trim: has three decimal places, so the point may be a thousands mark (see --help)"
  })
}

test "a trim is refused without stock lengths" with scenarios {
  with_tool(() => {
    expect refusal(run_command("{usual} --trim {each(0, 50)}"))
      == "--trim needs --lengths (see --help)"
  })
}
