// The command line. This is the only module that reads files or prints.
import cli
import io
import system
import ./chains
import ./clock { Minutes, TimeOfDay }
import ./district { Policy }
import ./input

// Staggers schools' start times, so that each bus can serve several schools in turn.
data Options {
  folder: cli.File,              // holds schools.csv, routes.csv and travel.csv
  earliest_pickup: TimeOfDay,    // no child is picked up before this, as in 6:30
  arrive_early: Minutes = 10,    // how long before the first bell buses reach school
  midday_travel: Minutes = 120,  // from a morning route to an afternoon one, if it isn't listed
}

Options is cli.Cli {
  folder as "FOLDER",
  earliest_pickup as "--earliest-pickup TIME",
  arrive_early as "--arrive-early MINUTES",
  midday_travel as "--midday-travel MINUTES"
}

fn Options.policy(self) -> Policy {
  Policy {
    earliest_pickup: @earliest_pickup.minutes,
    arrive_early: @arrive_early,
    midday_travel: @midday_travel,
  }
}

fn read_files(folder: Path) -> input.Files {
  input.Files {
    schools: io.read_text("{folder}/schools.csv"),
    routes: io.read_text("{folder}/routes.csv"),
    travel: io.read_text("{folder}/travel.csv"),
  }
}

fn report_error(exit_code: u8, message: Str) -> u8 {
  io.report(exit_code, "bells: {system.unquoted_line(message)}")
}

fn main() -> u8 {
  options = cli.read<Options>("bells") catch e { return cli.report(e) }
  files = read_files(options.folder.path()) catch e { return report_error(2, "{e}") }
  district = input.parse(files, options.policy()) catch mistake {
    return report_error(2, "{mistake}")
  }

  buses = chains.fewest_buses(district, district.starts_today())
  output = "Today's bell times need {buses.size} buses.\n"
  io.with_stdout(add => add(output)) catch e {
    return report_error(3, "the output is incomplete: {e}")
  }

  0
}
