// The sentences that several tests expect, so that rewording one takes a single edit here. They're
// written out again, and never taken from the program.

pub fn today(schools: Int, routes: Int, buses: Str) -> Text {
  "With {schools} schools and {routes} routes, today's bell times need {buses}."
}

pub fn tiers_today(tiers: Str, limit: Int) -> Text {
  "Today's bell times have {tiers}. Each plan has at most {limit}."
}

pub fn missing_trips(pairs: Str, example: Str) -> Text {
  "No bus makes a trip that has no travel time. "
    + "That rules out {pairs} of routes, such as {example}."
}

pub fn midday_trips(minutes: Str, pairs: Str, example: Str) -> Text {
  "A midday trip that has no travel time is taken to need {minutes}. "
    + "That may rule out {pairs} of routes, such as {example}."
}

pub fn changes_least(buses: Str, label: Str) -> Text {
  "With {buses} or fewer, {label} changes the least."
}

pub fn none_gets_by(buses: Str) -> Text { "None of these gets by with {buses}." }

pub fn all_tried(step: Int) -> Text {
  "Every combination of start times was tried, in steps of {step} minutes (--step)."
}

pub fn cannot_start(school: Str, first: Str, pickup: Str, latest: Str) -> Text {
  "{school} can't start until {first} without a pickup before {pickup}, "
    + "but its latest start is {latest}."
}

pub fn no_common_start(group: Str) -> Text {
  "Group {group} has no start that suits all its schools."
}

pub fn too_few_tiers(count: Int, names: Str) -> Text {
  "It takes {count} tiers, since no two of these can start together: {names}."
}

pub const no_b_plans = "There are no B plans."

pub fn ends_too_early(school: Str, latest_start: Str) -> Text {
  "There are no B plans while {school}'s latest start is {latest_start}."
}

pub const no_high_schools = "There are no B plans, since the district has no high schools."

pub const not_priced = "The proposal isn't priced, since it breaks the rules that every plan keeps."

pub const csv_headings =
  "plan,bus,route,period,school,first_bell,last_bell,drive_minutes,begins,ends,peak"
