// The command line. This is the only module that reads files or prints.
import cli
import io
import system
import ./aims { Effort }
import ./clock { Minutes, TimeOfDay }
import ./district { District, Length, Policy, TierCount }
import ./frontier { OfferCount }
import ./input
import ./obstacle
import ./offer { Offer }
import ./plan { any_time }
import ./proposal { Proposal }
import ./report
import ./search
import ./study { Question }
import ./timetable

// Staggers schools' start times, so that each bus can serve several schools in turn.
data Options {
  folder: cli.File,            // holds schools.csv, routes.csv and travel.csv
  earliest_pickup: TimeOfDay,  // no child is picked up before this, as in 6:30
  // what counts as a later morning
  high_school_start: TimeOfDay = TimeOfDay { minutes: 8 * 60 + 30 },
  show: Text?,  // print one plan bus by bus, as in B2, or P1 for the proposal
  csv: Bool,  // print every plan, or the one to show, as CSV
  drivers: Size?,  // include the plan with the least change that needs at most N buses
  tiers: TierCount?,  // each plan has at most N different first bells, not counting exempt schools
  plans: OfferCount = 5,  // how many plans to offer
  step: Length = 5,  // new start times are multiples of this
  arrive_early: Minutes = 10,  // how long before the first bell buses reach school
  midday_travel: Minutes = 120,  // from a morning route to an afternoon one, if it isn't listed
  effort: Effort = 1,  // search N times as long
}

Options is cli.Cli {
  folder as "FOLDER",
  earliest_pickup as "--earliest-pickup TIME",
  high_school_start as "--high-school-start TIME",
  show as "--show PLAN",
  step as "--step MINUTES",
  arrive_early as "--arrive-early MINUTES",
  midday_travel as "--midday-travel MINUTES"
}

fn Options.policy(self) -> Policy {
  Policy {
    earliest_pickup: @earliest_pickup.minutes,
    arrive_early: @arrive_early,
    midday_travel: @midday_travel,
    tier_limit: @tiers,
  }
}

fn Options.question(self) -> Question {
  Question {
    high_school_start: @high_school_start.minutes,
    step: @step,
    offers: @plans,
    drivers: @drivers,
    effort: @effort,
  }
}

fn Options.shows_proposal(self) -> Bool { @show?.upper_ascii() == proposal.label }

table Exit    | code: u8 {
  no_plan     | 1
  bad_input   | 2
  lost_output | 3
}

data Failure { exit: Exit, lines: List<Text> }

fn Failure.new(exit: Exit, message: Str) -> Failure { Failure { exit, lines: [message] } }

fn read_files(folder: Path) -> input.Files {
  input.Files {
    schools: io.read_text("{folder}/schools.csv"),
    routes: io.read_text("{folder}/routes.csv"),
    travel: io.read_text("{folder}/travel.csv"),
  }
}

// Returns the district, and the starts that its board has proposed.
fn read_input(options: Options) -> (District, List<Int>?) {
  files = read_files(options.folder.path())
  district = input.parse(files, options.policy())
  starts = input.parse_proposal(files, district)
  (district, starts)
}

fn show(options: Options, district: District, label: Str, offers: [Offer]) -> Text {
  offer = offers.first_where(each => each.label == label.upper_ascii()) else {
    others = if offers.is_empty() {
      ""
    } else {
      ", only {offers.map(each => each.label).join(", ")}"
    }

    fail Failure(:bad_input, "there's no plan {label}{others}")
  }

  if options.csv { timetable.as_csv(district, [offer]) } else { timetable.as_text(district, offer) }
}

fn render(options: Options, district: District, proposed: Proposal) -> Text {
  proved require obstacle.is_clear(district, any_time)

  if options.show is some(label) and options.shows_proposal() {
    return show(options, district, label, proposed.offers())
  }

  answer = study.run(district, options.question())
  offers = answer.offers() + proposed.offers()
  if options.show is some(label) { return show(options, district, label, offers) }
  if options.csv {
    timetable.as_csv(district, offers)
  } else {
    report.overview(district, answer, proposed)
  }
}

fn print_errors(lines: [Text]) {
  for line in lines { Log.line("bells: {system.unquoted_line(line)}") }
}

fn run(options: Options) {
  // A board that only asks for its proposal never waits for a search.
  claim if options.shows_proposal() { search.find_trades never called }

  (district, proposed_starts) = read_input(options) catch e { fail Failure(:bad_input, "{e}") }

  obstacle.check(district, any_time) catch reason {
    fail Failure { exit: :no_plan, lines: report.no_plans(district, reason) }
  }

  proposed = proposal.price(district, proposed_starts)

  // A timetable has no room for the report's warnings.
  is_timetable = options.csv or options.show is not none
  if is_timetable { print_errors(report.travel_warnings(district)) }
  if options.csv
      and study.rule_out_later(district, options.high_school_start.minutes) is some(why) {
    print_errors(report.no_later_plans(district, why))
  }

  if options.csv or options.shows_proposal() {
    print_errors(report.no_proposed_plan(district, proposed))
  }

  output = render(options, district, proposed)
  io.with_stdout(add => add(output)) catch e {
    fail Failure(:lost_output, "the output is incomplete: {e}")
  }
}

fn main() -> u8 {
  options = cli.read<Options>("bells") catch e { return cli.report(e) }
  run(options) catch failure {
    print_errors(failure.lines)
    return failure.exit.code
  }

  0
}
