// Saving the drawing with --svg.
import server/scenarios { CommandResult, read_file, run_command }
import ./tool { price_list, refusal, straight_log, usual, with_tool }

test "saves the drawing, and prints the same report" with scenarios {
  with_tool(() => {
    expect run_command("{usual} --svg end.svg") == run_command(usual)
    expect (read_file("end.svg") else "").contains("3: 50 × 100")
  })
}

test "the drawing never replaces an input" with scenarios {
  with_tool(() => {
    expect refusal(run_command("{usual} --svg ./log")) == "--svg would overwrite log"
    expect refusal(run_command("{usual} --svg prices")) == "--svg would overwrite prices"
    expect read_file("log") == straight_log and read_file("prices") == price_list
  })
}

test "a drawing that can't be saved is reported" with scenarios {
  with_tool(() => {
    expect run_command("{usual} --svg nowhere/end.svg") == CommandResult {
      exit_code: 3,
      stderr: "sawplan: nowhere/end.svg: no such file or folder\n",
    }
  })
}
