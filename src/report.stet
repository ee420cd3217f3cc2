// Lays a study out for people to read.
import unicode
import ./bell_times { StartFault }
import ./clock
import ./district { District, Length, School }
import ./obstacle { Obstacle }
import ./offer { Offer }
import ./peak { Peak }
import ./proposal { Objection, Proposal }
import ./study { Scenario, Study, WhyNoLater, is_no_saving, shows_no_saving }
import ./travel

pub fn overview(district: District, study: Study, proposal: Proposal) -> Text {
  proved require shows_no_saving(study)

  var sections: List<Text> = [
    today(district, study),
    heading("A. Plans with each school anywhere in its allowed range"),
    scenario(district, study.any_start, study),
    heading("B. Plans with high schools at {clock.show(study.high_school_start)} or later"),
    later(district, study),
  ]

  if proposal is not :not_given {
    sections += [heading("P. The proposal"), proposed(district, proposal, study.buses_today)]
  }

  sections.push(peaks(district, study.offers() + proposal.offers()))
  sections.join("\n")
}

// Says why there are no plans.
pub fn no_plans(district: District, reason: Obstacle) -> List<Text> {
  match reason {
    :no_start(stuck) => stuck.map(index => no_start(district, index))
    :no_common_start(divided) => divided.map(index => {
      :named(name) = district.schools[index].group else panic("a lone school has a start")
      "Group {name} has no start that suits all its schools."
    })
    :too_few_tiers(apart) => {
      names = apart.sorted().map(index => unit_name(district.schools[index])).join(", ")
      ["It takes {apart.size} tiers, since no two of these can start together: {names}."]
    }
  }
}

fn unit_name(first: School) -> Text {
  if first.group is :named(name) { "group {name}" } else { first.name }
}

fn no_start(district: District, index: Size) -> Text {
  school = district.schools[index]
  first = clock.show(bell_times.first_start(district, index))
  pickup = clock.show(district.policy.earliest_pickup)
  "{school.name} can't start until {first} without a pickup before {pickup}, "
    + "but its latest start is {clock.show(school.latest_start)}."
}

fn buses(count: Int) -> Text { count.with_noun("bus", "buses") }

fn heading(title: Str) -> Text { "{title}\n{"-".repeat(title.char_count())}\n" }

fn signed(number: Int) -> Text {
  if number > 0 { "+{number}" } else { "{number}" }
}

// The first column is aligned left, and the others right.
fn table_of(rows: [List<Text>]) -> Text {
  alignments =
    List<unicode.Align>.filled_by(rows[0].size, at => if at == 0 { :left } else { :right })
  unicode.format_table(rows, alignments)
}

fn today(district: District, study: Study) -> Text {
  schools = district.schools.size.with_noun("school", "schools")
  routes = district.routes.size.with_noun("route", "routes")
  var text = "With {schools} and {routes}, today's bell times need {buses(study.buses_today)}.\n"
  if district.policy.tier_limit is some(limit) {
    tiers = district.tier_times(district.starts_today()).size.with_noun("tier", "tiers")
    text += "Today's bell times have {tiers}. Each plan has at most {limit}.\n"
  }

  for index, school in district.schools {
    fault = bell_times.start_fault(district, index, school.start_today) else continue
    text += "{school.name} moves in every plan: {bad_start(district, school.start_today, fault)}.\n"
  }

  for warning in travel_warnings(district) { text += "{warning}\n" }
  text
}

// A time that was left out by mistake costs buses, and nothing else would show it.
pub fn travel_warnings(district: District) -> List<Text> {
  var warnings = List<Text>()
  if pairs_where(district, (from, to) => travel.is_missing(district, from, to)) is some(pairs) {
    warnings.push("No bus makes a trip that has no travel time. That rules out {pairs}.")
  }

  if midday_warning(district) is some(warning) { warnings.push(warning) }
  warnings
}

fn midday_warning(district: District) -> Text? {
  // The harm. Without a warning, the assumed time keeps no bus from any trip.
  claim (result is none) == every from in 0..district.routes.size {
    every to in 0..district.routes.size { travel.assumption_is_harmless(district, from, to) }
  }

  pairs = try pairs_where(district, (from, to) => travel.assumption_matters(district, from, to))
  minutes = district.policy.midday_travel.with_noun("minute", "minutes")
  "A midday trip that has no travel time is taken to need {minutes}. That may rule out {pairs}."
}

// Says how many pairs of routes count, and names the first. It's none if no pair does.
fn pairs_where(district: District, counts: fn(Size, Size) -> Bool) -> Text? {
  var count = 0, example = ""
  for from, first in district.routes {
    invariant (count == 0) == every earlier in 0..from {
      every to in 0..district.routes.size { not counts(earlier, to) }
    }

    for to, second in district.routes {
      if not counts(from, to) { continue }
      if count == 0 { example = "{first.name} to {second.name}" }
      count += 1
    }
  }

  if count == 0 { return none }
  "{count.with_noun("pair", "pairs")} of routes, such as {example}"
}

fn bad_start(district: District, start: Int, fault: StartFault) -> Text {
  reason = match fault {
    :outside_range => "is outside its allowed range"
    :early_pickup => "means a pickup before {clock.show(district.policy.earliest_pickup)}"
  }

  "{clock.show(start)} {reason}"
}

// Says why there are no plans for later high school mornings.
pub fn no_later_plans(district: District, why: WhyNoLater) -> List<Text> {
  match why {
    :blocked(:no_start(stuck)) => stuck.map(index => {
      school = district.schools[index]
      "There are no B plans while {school.name}'s latest start is {clock.show(school.latest_start)}."
    })
    :blocked(reason) => ["There are no B plans."] + no_plans(district, reason)
    :no_high_schools => ["There are no B plans, since the district has no high schools."]
  }
}

fn later(district: District, study: Study) -> Text {
  proved require shows_no_saving(study)

  plans = match study.later {
    :planned(plans) => plans
    :ruled_out(why) => return no_later_plans(district, why).join("\n") + "\n"
  }

  var parts: List<Text> = [
    scenario(district, plans, study),
    heading("What later high school mornings cost"),
    cost(district, study.any_start, plans, study.drivers),
  ]

  if not (study.any_start.is_complete and plans.is_complete) {
    parts.push("These costs come from a search, and may change with a larger --effort.\n")
  }

  parts.join("\n")
}

fn cost(district: District, any_start: Scenario, later: Scenario, drivers: Size) -> Text {
  proved require is_no_saving(any_start, later, drivers)

  table_of([
    ["", "Any start", "Later", "Cost"],
    bus_cost_row(any_start.smallest(), later.smallest()),
    change_cost_row(district, drivers, any_start.best_within(drivers), later.best_within(drivers)),
  ])
}

fn bus_cost_row(any_start: Offer, later: Offer) -> List<Text> {
  proved require any_start.plan.buses.size <= later.plan.buses.size

  before = any_start.plan.buses.size
  after = later.plan.buses.size
  [
    "Buses, at the fewest",
    "{before} ({any_start.label})",
    "{after} ({later.label})",
    signed(after - before),
  ]
}

fn change_cost_row(
  district: District,
  drivers: Size,
  any_start: read Offer?,
  later: read Offer?,
) -> List<Text> {
  proved require if any_start is some(before) and later is some(after) {
    before.change <= after.change
  }

  cost = if any_start is some(before) and later is some(after) {
    "+{average_move(district, after.change - before.change)}"
  } else {
    ""
  }

  title = "Average move, within {buses(drivers)}"
  [title, change_cell(district, any_start), change_cell(district, later), cost]
}

fn change_cell(district: District, offer: read Offer?) -> Text {
  found = offer else return "no plan"
  "{average_move(district, found.change)} ({found.label})"
}

fn proposed(district: District, proposal: Proposal, buses_today: Size) -> Text {
  :priced(offer) = proposal else return no_proposed_plan(district, proposal).join("\n") + "\n"
  table = summary_table(district, [offer], buses_today)
  if district.policy.tier_limit is none { table } else { "{table}\n{tiers_line(district, offer)}" }
}

// Says why the proposal isn't a plan. It's empty if it is one, or if there's no proposal.
pub fn no_proposed_plan(district: District, proposal: Proposal) -> List<Text> {
  :refused(objections) = proposal else return []
  ["The proposal isn't priced, since it breaks the rules that every plan keeps."]
    + objections.map(objection => objection_line(district, objection))
}

fn objection_line(district: District, objection: Objection) -> Text {
  match objection {
    :bad_start(school, start, fault) =>
      "{district.schools[school].name}'s start of {bad_start(district, start, fault)}."
    :split_group(first) => "It splits {unit_name(district.schools[first])}."
    :too_many_tiers(count, limit) => "It has {count} tiers, but each plan has at most {limit}."
  }
}

fn scenario(district: District, scenario: Scenario, study: Study) -> Text {
  var parts: List<Text> = [
    summary_table(district, scenario.offers, study.buses_today),
    verdict(scenario, study.drivers, study.step),
    table_of(start_rows(district, scenario.offers)),
  ]

  if district.policy.tier_limit is not none {
    parts.push(scenario.offers.map(offer => tiers_line(district, offer)).join(""))
  }

  parts.join("\n")
}

fn summary_table(district: District, offers: [Offer], buses_today: Size) -> Text {
  var rows: List<List<Text>> = [
    ["", "", "Against", "Schools", "Students", "Average", "Largest", "First", "Last"],
    ["Plan", "Buses", "today", "moved", "moved", "move", "move", "pickup", "drop-off"],
  ]

  for offer in offers { rows.push(summary_row(district, offer, buses_today)) }
  table_of(rows)
}

fn summary_row(district: District, offer: Offer, buses_today: Size) -> List<Text> {
  var schools = 0, students = 0, largest = 0
  for index, school in district.schools {
    move = (offer.plan.bells[index].start - school.start_today).abs()
    if move == 0 { continue }
    schools += 1
    students += school.students
    largest = max(largest, move)
  }

  trips = offer.plan.buses.flat_map(bus => bus)
  first = trips.map(trip => trip.begins).min() else panic("a district has routes")
  last = trips.map(trip => trip.ends).max() else panic("a district has routes")
  [
    offer.label,
    "{offer.plan.buses.size}",
    signed(offer.plan.buses.size - buses_today),
    "{schools}",
    students.with_commas(),
    average_move(district, offer.change),
    "{largest} min",
    clock.show(first),
    clock.show(last),
  ]
}

// The average is over all the district's students, including those whose school doesn't move.
fn average_move(district: District, change: Int) -> Text {
  require change >= 0

  students = district.schools.sum(school => school.students)
  tenths = (20 * change + students) / (2 * students)
  "{tenths / 10}.{tenths % 10} min"
}

fn verdict(scenario: Scenario, drivers: Size, step: Length) -> Text {
  fit = if scenario.best_within(drivers) is some(offer) {
    "With {buses(drivers)} or fewer, {offer.label} changes the least."
  } else {
    "None of these gets by with {buses(drivers)}."
  }

  certainty = if not scenario.is_complete {
    "There are too many combinations to try them all, so better plans may exist."
  } else if step == 1 {
    "Every combination of start times was tried."
  } else {
    "Every combination of start times was tried, in steps of {step} minutes (--step)."
  }

  "{fit}\n{certainty}\n"
}

fn start_rows(district: District, offers: [Offer]) -> List<List<Text>> {
  var rows = List<List<Text>>()
  rows.push(["Start times", "Today"] + offers.map(offer => offer.label))
  for index, school in district.schools {
    starts = offers.map(offer => start_cell(school, offer.plan.bells[index].start))
    rows.push([school.name, clock.show(school.start_today)] + starts)
  }

  rows
}

fn start_cell(school: School, start: Int) -> Text {
  if start == school.start_today { "same" } else { clock.show(start) }
}

fn tiers_line(district: District, offer: Offer) -> Text {
  starts = offer.plan.bells.map(day => day.start)
  tiers = district.tier_times(starts).sorted().map(time => {
    "{clock.show(time)} ({district.tier_at(starts, time).size.with_noun("school", "schools")})"
  })

  "{offer.label}'s tiers: {if tiers.is_empty() { "none" } else { tiers.join(", ") }}\n"
}

fn peaks(district: District, offers: [Offer]) -> Text {
  var text = heading("Routes that set the peak")
  text += "\nNo bus can run two routes of the same peak, so each of them takes a bus of its own.\n"
  for offer in offers {
    needs = offer.peaks.map(peak => "{buses(peak.buses)} for the {peak.span.text}")
    text += "\n{offer.label} needs {needs.join(" and ")}.\n"
    for peak in offer.highest_peaks() { text += peak_routes(district, peak) }
  }

  text
}

fn peak_routes(district: District, peak: Peak) -> Text {
  var text = "  The {peak.span.text}'s peak:\n"
  for index, school in district.schools {
    routes = peak.routes.map(route => district.routes[route]).filter(route => route.school == index)
    if routes.is_empty() { continue }
    text += "    {school.name}: {routes.map(route => route.name).join(", ")}\n"
  }

  if peak.routes.size < peak.buses {
    text += "    That leaves {buses(peak.buses - peak.routes.size)} due to travel times "
    text += "that are missing, or longer than going by way of another route.\n"
  }

  text
}
