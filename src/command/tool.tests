// Helpers for the tests that run the real main on a simulated machine.
import server/scenarios { CommandResult, run_command, write_file }
import ../main

pub const header = "thickness,width,min_length,price_per_meter\n"

// The machine starts with these two files, and `usual` is a command line that plans them.
pub const straight_log = "0: 0,0 110,0 110,80 0,80\n2000: 0,0 110,0 110,80 0,80\n"
pub const price_list: Text = "{header}25,50,1000,1\n50,100,1000,5\n"
pub const usual = "log --prices prices --kerf 3.2"

pub fn with_tool(scene: fn()) {
  scenarios.run(
    main.main,
    autostart: false,
    files: [("log", straight_log), ("prices", price_list)],
    scene,
  )
}

// Replaces the two files, and plans them in the level and the upright direction.
pub fn saw(log: Str, price_rows: Str, options: Str = "", kerf: Str = "3") -> CommandResult {
  write_file("log", log)
  write_file("prices", "{header}{price_rows}\n")
  run_command("log --prices prices --kerf {kerf} --step 90 {options}")
}

// Price rows for boards of 50 by 150 mm, and of 50 by 50 mm.
pub const planks = "50,150,1800,4.50"
pub const posts = "50,50,1800,2"

// A log with a square of this size at each position. A square of 103 mm holds four posts.
pub fn squares(sections: [(Str, Int)]) -> Text {
  sections.map(((at, size)) => "{at}: 0,0 {size},0 {size},{size} 0,{size}\n").join("")
}

pub const square_log = squares([("0", 103), ("3000", 103)])

// Expects a refusal, which is exit code 2 with no report, and returns its message.
pub fn refusal(result: CommandResult) -> Text {
  message = result.stderr.trim_prefix("sawplan: ").trim_suffix("\n")
  expect result == CommandResult { exit_code: 2, stderr: "sawplan: {message}\n" }
  message
}

pub fn no_board(tried: Str) -> CommandResult {
  CommandResult { stdout: "No board on the price list can be sawn from this log {tried}.\n" }
}

const reports = embed "reports/"

// The result of a run that prints exactly what reports/NAME.txt holds.
pub fn saved_report(name: Str) -> CommandResult {
  (_, bytes) = reports.first_where(((file, _)) => file == "{name}.txt") else panic("it's saved")
  CommandResult { stdout: bytes.utf8_lossy() }
}
