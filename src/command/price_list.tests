// Which price lists the command accepts for --prices.
import server/scenarios { run_command, write_file }
import ./tool { refusal, saw, square_log, with_tool }

test "a minimum length in meters is refused, and so is any other under 100 mm" with scenarios {
  with_tool(() => {
    rows = "50,50,100,2\n50,50,{each("1.8", "4.2", "2.44", "99.9")},2.40"
    expect refusal(saw(square_log, rows))
      == "prices: min_length: must be in millimeters, 100 to 100000 mm, with at most 1 decimal place, on line 3"
  })
}

test "ditto marks are refused, since they'd hide a row" with scenarios {
  with_tool(() => {
    write_file("log", square_log)
    write_file(
      "prices",
      """
        thickness,width,min_length,price_per_meter,notes
        50,50,1800,2,dry
        25,50,1800,0.50,"
        50,100,1800,6,"

        """,
    )
    expect refusal(run_command("log --prices prices --kerf 3 --step 90"))
      == "prices: each row must be one line, but a quote is left open, on line 3"
  })
}

test "a column that's used may not be repeated" with scenarios {
  with_tool(() => {
    write_file("log", square_log)
    write_file("prices", "thickness,width,min_length,price_per_meter,width\n50,50,1800,2,100\n")
    expect refusal(run_command("log --prices prices --kerf 3 --step 90"))
      == "prices: width: two columns have this name"
  })
}
