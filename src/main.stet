// The command line. Only this module reads files or prints.
import cli
import io
import system
import ./allocation
import ./exposure_report { Breakdown }
import ./harm { Harm }
import ./plan { Money }
import ./plan_report { Grouping }
import ./ranking { Order }
import ./setup { BadInput }
import ./simulation
import ./sources { TooMuchSmoke }
import ./valley { Valley }

// Simulates stove smoke under a winter inversion, and ranks and allocates heating upgrades.
// FOLDER holds valley.json, homes.csv and weather.csv.
type Command =
  | exposure(folder: cli.File, ExposureOptions)  // report the smoke that residents breathe
  | rank(folder: cli.File, RankOptions)  // rank each district's upgrades by the smoke they avoid
  | plan(folder: cli.File, PlanOptions)  // spend a budget on upgrades, by benefit per cost

data ExposureOptions {
  by: Breakdown = :district,  // what each row is about
  csv: Bool,                  // print just the table, as CSV
}

data RankOptions {
  by: Order = :benefit,  // what to rank by
  csv: Bool,             // print just the table, as CSV
}

data PlanOptions {
  budget: Money,             // the most to spend, in whole tögrög
  by: Grouping = :district,  // what each row is about
  csv: Bool,                 // print just the table, as CSV
}

Command is cli.Cli
ExposureOptions is cli.Cli { by as "--by" }
RankOptions is cli.Cli { by as "--by" }
PlanOptions is cli.Cli { budget as "--budget N", by as "--by" }

fn read_valley(folder: Path) -> Valley {
  valley.parse(
    io.read_text("{folder}/valley.json"),
    io.read_text("{folder}/homes.csv"),
    io.read_text("{folder}/weather.csv"),
  )
}

fn exposure(given: Valley, options: ExposureOptions) -> Text {
  outcome = simulation.today(given)
  if options.csv {
    exposure_report.to_sheet(given, outcome, options.by).to_csv()
  } else {
    exposure_report.to_text(given, outcome, options.by)
  }
}

fn rank(given: Valley, options: RankOptions) -> Text {
  harm = Harm.of(given)
  if options.csv {
    ranking.to_sheet(given, harm, options.by).to_csv()
  } else {
    ranking.to_text(given, harm, options.by)
  }
}

fn make_plan(given: Valley, options: PlanOptions) -> Text {
  harm = Harm.of(given)
  chosen = allocation.allocate(given, harm, options.budget)
  if options.csv {
    return plan_report.to_sheet(given, harm, chosen, options.by).to_csv()
  }

  before = simulation.today(given)
  after = simulation.after(given, chosen)
  plan_report.to_text(given, harm, chosen, options.by, before, after)
}

fn run(command: Command) -> Text {
  match command {
    :exposure(folder, options) => exposure(read_valley(folder.path()), options)
    :rank(folder, options) => rank(read_valley(folder.path()), options)
    :plan(folder, options) => make_plan(read_valley(folder.path()), options)
  }
}

// Prints the message on standard error, with any control characters escaped, and returns the code.
fn report_error(exit_code: u8, message: Str) -> u8 {
  io.report(exit_code, "winter-smoke: {system.unquoted_line(message)}")
}

fn main() -> u8 {
  command = cli.read<Command>("winter-smoke") catch e { return cli.report(e) }
  output = run(command) catch failure {
    return match failure {
      BadInput(mistake) => report_error(1, mistake.message)
      TooMuchSmoke(_) => report_error(
        1,
        "the stoves give off over 9 million tonnes of smoke, which is too much to count",
      )
      io.Error(e) => report_error(2, "{e}")
    }
  }

  io.with_stdout(add => add(output)) catch e {
    return report_error(3, "the output is incomplete: {e.text()}")
  }

  0
}
