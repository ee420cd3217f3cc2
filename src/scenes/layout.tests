// Lays out the whole report that a test expects, from its figures alone.
import unicode
import server/scenarios { CommandResult }
import ./command { route_of }
import ./wording { all_tried, changes_least, today }

// Each table has a row on each line, with two or more spaces between its cells, and no headings.
pub data Figures {
  schools: Int,
  routes: Int,
  buses_today: Int,
  remarks: List<Text> = [],  // the rest of the opening paragraph
  step: Int = 5,
  high_school_start: Text = "8:30",
  plans: Text,       // each plan's row, as it's printed
  starts: Text,      // each school, with its start today and then in each A and B plan
  tiers: Text = "",  // each plan, with its tiers
  costs: Text = "",  // the cost table, without its first column
  why_no_b_plans: List<Text> = [],
  why_no_proposal: List<Text> = [],
  peaks: Text,  // each plan, with the schools of a linked town whose routes set both its peaks
}

pub fn Figures.printed(self) -> CommandResult {
  opening = [today(@schools, @routes, buses(@buses_today))] + @remarks
  var parts: List<Text> = [lines(opening)]
  parts.push(heading("A. Plans with each school anywhere in its allowed range"))
  parts += @plans_of("A")
  parts.push(heading("B. Plans with high schools at {@high_school_start} or later"))
  parts += if @why_no_b_plans.is_empty() {
    @plans_of("B") + [heading("What later high school mornings cost"), @cost_table()]
  } else {
    [lines(@why_no_b_plans)]
  }

  proposal = if @why_no_proposal.is_empty() {
    @summary("P") + @tier_lines("P")
  } else {
    [lines(@why_no_proposal)]
  }

  if not proposal.is_empty() { parts += [heading("P. The proposal")] + proposal }
  parts.push(heading("Routes that set the peak"))
  parts.push(
    "No bus can run two routes of the same peak, so each of them takes a bus of its own.\n"
  )
  parts += rows(@peaks).map(row => peaks_of(row[0], row[1..]))
  CommandResult { stdout: parts.join("\n") }
}

// There are as many drivers as today's buses, which is taken to be enough for the first plan.
fn Figures.plans_of(self, letter: Str) -> List<Text> {
  verdict = lines([changes_least(buses(@buses_today), "{letter}1"), all_tried(@step)])
  @summary(letter) + [verdict, @start_table(letter)] + @tier_lines(letter)
}

// It's empty if there are no plans with this letter.
fn Figures.summary(self, letter: Str) -> List<Text> {
  plans = rows(@plans).filter(row => row[0].starts_with(letter))
  headings: List<List<Text>> = [
    ["", "", "Against", "Schools", "Students", "Average", "Largest", "First", "Last"],
    ["Plan", "Buses", "today", "moved", "moved", "move", "move", "pickup", "drop-off"],
  ]

  if plans.is_empty() { [] } else { [aligned(headings + plans)] }
}

fn Figures.start_table(self, letter: Str) -> Text {
  var headings: List<Text> = ["Start times", "Today"]
  headings += rows(@plans).map(row => row[0])
  columns = List<Size>
    .filled_by(headings.size, column => column)
    .filter(column => column < 2 or headings[column].starts_with(letter))
  aligned(([headings] + rows(@starts)).map(row => columns.map(column => row[column])))
}

fn Figures.tier_lines(self, letter: Str) -> List<Text> {
  plans = rows(@tiers).filter(row => row[0].starts_with(letter))
  if plans.is_empty() { [] } else { [lines(plans.map(row => "{row[0]}'s tiers: {row[1]}"))] }
}

fn Figures.cost_table(self) -> Text {
  [fewest, average] = rows(@costs) else panic("the cost table has two rows")
  aligned([
    ["", "Any start", "Later", "Cost"],
    ["Buses, at the fewest"] + fewest,
    ["Average move, within {buses(@buses_today)}"] + average,
  ])
}

fn peaks_of(label: Str, schools: [Text]) -> Text {
  count = buses(schools.size)
  var text = "{label} needs {count} for the morning and {count} for the afternoon.\n"
  for (period, suffix) in [("morning", "am"), ("afternoon", "pm")] {
    text += "  The {period}'s peak:\n"
    for school in schools { text += "    {school}: {route_of(school)}-{suffix}\n" }
  }

  text
}

fn rows(table: Str) -> List<List<Text>> {
  table.lines().map(line => {
    line.split_text("  ").map(cell => Text(cell.trim())).filter(cell => not cell.is_empty())
  })
}

fn aligned(table: [List<Text>]) -> Text {
  unicode.format_table(table, [unicode.Align.left] + List.filled(8, unicode.Align.right))
}

fn heading(title: Str) -> Text { lines([title, "-".repeat(title.size)]) }

fn lines(texts: [Text]) -> Text { texts.join("\n") + "\n" }

fn buses(count: Int) -> Text {
  if count == 1 { "1 bus" } else { "{count} buses" }
}
