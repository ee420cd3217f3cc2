// The command line. This is the only module that reads files or prints.
import cli
import io
import system
import ./input

// Staggers schools' start times, so that each bus can serve several schools in turn.
data Options {
  folder: cli.File,  // holds schools.csv and routes.csv
}

Options is cli.Cli { folder as "FOLDER" }

fn read_files(folder: Path) -> input.Files {
  input.Files {
    schools: io.read_text("{folder}/schools.csv"),
    routes: io.read_text("{folder}/routes.csv"),
  }
}

fn report_error(exit_code: u8, message: Str) -> u8 {
  io.report(exit_code, "bells: {system.unquoted_line(message)}")
}

fn main() -> u8 {
  options = cli.read<Options>("bells") catch e { return cli.report(e) }
  files = read_files(options.folder.path()) catch e { return report_error(2, "{e}") }
  district = input.parse(files) catch mistake { return report_error(2, "{mistake}") }
  output = "{district.schools.size} schools, {district.routes.size} routes\n"
  io.with_stdout(add => add(output)) catch e {
    return report_error(3, "the output is incomplete: {e}")
  }

  0
}
