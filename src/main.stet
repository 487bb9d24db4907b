// The command: it reads a log and a price list, and prints the plan.
import cli
import io
import system
import ./crosscuts { Place }
import ./directions
import ./drawing
import ./edging { Kerf }
import ./logs { MeasuredLog }
import ./pieces { Mill }
import ./plans
import ./prices
import ./report
import ./runs { Stock }
import ./units { Millimeters, Numerals, mm, tenths }

type BladeWidth = Millimeters where Kerf.of(tenths(it)) is not none, "must be 0 to 100 mm"
type Trim = Millimeters where 0 <= tenths(it) <= 10_000, "must be 0 to 1000 mm"

type StockLengths = Numerals
  where it.split(',').all(entry => prices.is_board_length(entry)),
    "must be lengths with commas between them, each 100 to 100000 mm, to one decimal place"

// Plans the saw cuts that get the most valuable boards from a crooked log.
data Options {
  log: cli.File,               // a line for each section, as in "500: 0,0 200,0 100,180"
  prices: cli.File,            // CSV with thickness, width, min_length and price_per_meter
  kerf: BladeWidth,            // the width of the blade's cut
  svg: cli.File?,              // also save the end view as an SVG picture
  full_length: Bool,           // never cut the log in two
  cut_at: Millimeters?,        // crosscut only at this position, if that beats full length
  step: directions.Step = 15,  // the angle between the sawing directions to try
  lengths: StockLengths?,      // saw to these stock lengths, as in 1800,2400,4200
  trim: Trim?,                 // the extra length for squaring a board's two ends, 0 by default
}
  where trim is none or lengths is not none, "--trim needs --lengths",
    cut_at is none or not full_length, "--cut-at can't be used with --full-length"

Options is cli.Cli {
  log as "LOG",
  prices as "--prices FILE",
  kerf as "--kerf MM",
  svg as "--svg FILE",
  cut_at as "--cut-at MM",
  step as "--step DEGREES",
  lengths as "--lengths MM,MM",
  trim as "--trim MM"
}

fn Options.stock(self) -> Stock? {
  lengths = try @lengths
  Stock(lengths.split(',').map(entry => tenths(entry)), @trim.map(trim => tenths(trim)) else 0)
}

// Each case holds the message for the user.
type Failure = bad_input(Text) | write_failed(Text)

// A position is refused unless it leaves both pieces some length.
fn Options.place(self, log: MeasuredLog) -> Place {
  position = @cut_at else return if @full_length { :nowhere } else { :anywhere }
  (earliest, latest) = crosscuts.allowed_range(log, tenths(@kerf)) else fail Failure.bad_input(
    "--cut-at: this log is too short for this blade to leave two pieces"
  )

  at = tenths(position)
  if at < earliest or at > latest {
    range = "{mm(earliest)} to {mm(latest)}"
    fail Failure.bad_input(
      "--cut-at must be {range} mm for this log and blade, to leave two pieces"
    )
  }

  :only_at(at)
}

fn read(file: cli.File) -> Text {
  io.read_text(file.path()) catch e { fail Failure.bad_input(e.unquoted()) }
}

fn refuse_to_overwrite(input: cli.File, output: cli.File) {
  is_same = io.is_same_file(input.path(), output.path()) catch e {
    fail Failure.bad_input(e.unquoted())
  }

  if is_same {
    fail Failure.bad_input("--svg would overwrite {input.text()}")
  }
}

fn run(options: Options) {
  // What's printed or drawn is a plan that `plans.make` has checked, for the blade that was given.
  claim before report.write(plan, kerf) {
    kerf == tenths(options.kerf) and any plans.make(_, mill, place) returned made {
      made == plan and mill.kerf == kerf and (place == :nowhere) == options.full_length
    }
  }

  claim before drawing.svg(log, plan, kerf) {
    any plans.make(planned, mill, _) returned made {
      planned == log and made == plan and mill.kerf == kerf
    }
  }

  // That plan is made from the log and the whole price list that were read, with the step and
  // the stock lengths that were given.
  claim before plans.make(log, mill, _) {
    (any logs.parse(_) returned measured { measured == log })
      and (any prices.parse(_) returned listed { listed == mill.prices })
      and mill.directions == directions.spaced_by(options.step)
      and mill.stock == options.stock()
  }

  // It may be cut only where the options say.
  claim before plans.make(_, _, place) {
    if options.cut_at is some(position) {
      place is :only_at(at) and at == tenths(position)
    } else {
      place == :nowhere or place == :anywhere
    }
  }

  // The sawyer is never told to saw a board that's under 100 mm long.
  claim before report.write(plan, _) {
    every piece in plan.pieces() {
      every slab in piece.best.slabs { slab.boards.all(_ => slab.run.length >= 1000) }
    }
  }

  if options.svg is some(file) {
    refuse_to_overwrite(options.log, file)
    refuse_to_overwrite(options.prices, file)
  }

  log = logs.parse(read(options.log)) catch logs.LogError(e) {
    fail Failure.bad_input("{options.log.text()}: {e.message}")
  }

  price_list = prices.parse(read(options.prices)) catch prices.PriceListError(e) {
    fail Failure.bad_input("{options.prices.text()}: {e.message}")
  }

  mill = Mill {
    prices: price_list,
    kerf: tenths(options.kerf),
    directions: directions.spaced_by(options.step),
    stock: options.stock(),
  }

  plan = plans.make(log, mill, options.place(log))
  if options.svg is some(file) {
    io.save_or_print(file.path(), add => add(drawing.svg(log, plan, mill.kerf))) catch e {
      fail Failure.write_failed(e.unquoted())
    }
  }

  io.with_stdout(add => add(report.write(plan, mill.kerf))) catch e {
    fail Failure.write_failed("the output is incomplete: {e.text()}")
  }
}

// Prints the message on standard error, with any control characters escaped, and returns the code.
fn report_error(exit_code: u8, message: Str) -> u8 {
  io.report(exit_code, "sawplan: {system.unquoted_line(message)}")
}

fn main() -> u8 {
  options = cli.read<Options>("sawplan", reject_repeats: true) catch e { return cli.report(e) }
  run(options) catch failure {
    return match failure {
      :bad_input(message) => report_error(2, message)
      :write_failed(message) => report_error(3, message)
    }
  }

  0
}
