// Every figure of the reports that the tests check in full. A test first looks at the part that
// it's about, and then compares the whole report with one of these, so that nothing else can change
// unnoticed.
import ./layout { Figures }
import ./wording {
  ends_too_early, missing_trips, no_b_plans, no_common_start, no_high_schools, not_priced,
  tiers_today, too_few_tiers,
}

pub const campus_on_one_bell = Figures {
  schools: 3,
  routes: 6,
  buses_today: 3,
  plans: """
    A1  3   0  1  230   3.1 min  10 min  7:15  14:55
    A2  2  -1  2  330   3.8 min  10 min  7:15  15:00
    B1  2  -1  2  640  35.8 min  45 min  7:35  15:20
    """,
  starts: """
    Ash High  7:45  same  same  8:30
    Oak       8:05  same  8:10  same
    Birch     7:55  7:45  7:45  8:30
    """,
  costs: """
          2 (A2)         2 (B1)          0
    3.1 min (A1)  35.8 min (B1)  +32.7 min
    """,
  peaks: """
    A1  Ash High  Oak  Birch
    A2  Ash High  Birch
    B1  Ash High  Birch
    """,
}

pub const campus_that_ends_early = Figures {
  schools: 3,
  routes: 6,
  buses_today: 3,
  remarks: [tiers_today("2 tiers", 2)],
  plans: """
    A1  3   0  0    0  0.0 min  0 min  7:15  14:55
    A2  2  -1  1  100  0.7 min  5 min  7:15  15:00
    """,
  starts: """
    Ash High  7:45  same  same
    Birch     7:45  same  same
    Oak       8:05  same  8:10
    """,
  tiers: """
    A1  7:45 (2 schools), 8:05 (1 school)
    A2  7:45 (2 schools), 8:10 (1 school)
    """,
  why_no_b_plans: [no_b_plans, no_common_start("campus")],
  peaks: """
    A1  Ash High  Birch  Oak
    A2  Ash High  Birch
    """,
}

pub const three_schools_in_two_tiers = Figures {
  schools: 3,
  routes: 6,
  buses_today: 3,
  remarks: [tiers_today("3 tiers", 2)],
  plans: """
    A1  3   0  1  100   0.7 min   5 min  7:15  14:50
    A2  2  -1  2  330   3.8 min  10 min  7:15  15:00
    B1  2  -1  2  510  25.6 min  45 min  7:30  15:20
    """,
  starts: """
    Ash High  7:45  same  same  8:30
    Birch     8:00  same  8:10  same
    Oak       8:05  8:00  8:10  8:00
    """,
  tiers: """
    A1  7:45 (1 school), 8:00 (2 schools)
    A2  7:45 (1 school), 8:10 (2 schools)
    B1  8:00 (2 schools), 8:30 (1 school)
    """,
  costs: """
          2 (A2)         2 (B1)          0
    0.7 min (A1)  25.6 min (B1)  +24.9 min
    """,
  peaks: """
    A1  Ash High  Birch  Oak
    A2  Birch  Oak
    B1  Birch  Oak
    """,
}

pub const tiers_at_odd_minutes = Figures {
  schools: 4,
  routes: 8,
  buses_today: 2,
  remarks: [tiers_today("4 tiers", 2)],
  plans: "A1  2  0  3  450  3.2 min  8 min  7:22  15:12",
  starts: """
    Elm    7:52  same
    Oak    8:00  7:52
    Birch  8:20  8:22
    Pine   8:30  8:22
    """,
  tiers: "A1  7:52 (2 schools), 8:22 (2 schools)",
  why_no_b_plans: [no_high_schools],
  peaks: "A1  Birch  Pine",
}

pub const one_tier_and_an_exempt_school = Figures {
  schools: 3,
  routes: 4,
  buses_today: 2,
  remarks: [tiers_today("2 tiers", 1)],
  plans: """
    A1  2   0  1  100   2.1 min  10 min  7:30  15:07
    A2  1  -1  2  400  10.4 min  20 min  7:20  15:07
    """,
  starts: """
    Elm           8:00  same  7:50
    Hill Academy  8:17  same  same
    Oak           8:10  8:00  7:50
    """,
  tiers: """
    A1  8:00 (2 schools)
    A2  7:50 (2 schools)
    """,
  why_no_b_plans: [no_high_schools],
  peaks: """
    A1  Elm  Hill Academy
    A2  Hill Academy
    """,
}

pub const too_few_tiers_for_b_plans = Figures {
  schools: 4,
  routes: 8,
  buses_today: 2,
  remarks: [tiers_today("4 tiers", 2)],
  plans: "A1  2  0  2  330  1.6 min  5 min  7:00  14:50",
  starts: """
    Elm       7:30  same
    Ash High  8:00  same
    Oak       7:35  7:30
    Birch     8:05  8:00
    """,
  tiers: "A1  7:30 (2 schools), 8:00 (2 schools)",
  why_no_b_plans: [no_b_plans, too_few_tiers(3, "group west, Ash High, Birch")],
  peaks: "A1  Ash High  Birch",
}

pub const beaten_proposal = Figures {
  schools: 3,
  routes: 6,
  buses_today: 3,
  plans: """
    A1  3   0  0    0   0.0 min   0 min  7:15  14:55
    A2  2  -1  1  100   0.7 min   5 min  7:15  15:00
    A3  1  -2  2  330   7.2 min  30 min  7:15  15:25
    B1  2  -1  1  410  24.9 min  45 min  7:30  15:20
    B2  1  -2  2  640  31.1 min  45 min  7:10  15:20
    P1  2  -1  2  510  28.4 min  50 min  7:30  15:25
    """,
  starts: """
    Ash High  7:45  same  same  same  8:30  8:30
    Birch     8:00  same  same  8:10  same  7:40
    Oak       8:05  same  8:10  8:35  same  same
    """,
  costs: """
          1 (A3)         1 (B2)          0
    0.0 min (A1)  24.9 min (B1)  +24.9 min
    """,
  peaks: """
    A1  Ash High  Birch  Oak
    A2  Birch  Oak
    A3  Oak
    B1  Birch  Oak
    B2  Ash High
    P1  Birch  Oak
    """,
}

pub const proposal_at_odd_minutes = Figures {
  schools: 2,
  routes: 4,
  buses_today: 2,
  step: 30,
  plans: """
    A1  2   0  0    0  0.0 min   0 min  7:30  15:00
    A2  1  -1  1  100  5.0 min  20 min  7:30  15:20
    P1  1  -1  2  400  4.8 min  13 min  7:28  15:13
    """,
  starts: """
    Elm  8:00  same  same
    Oak  8:10  same  8:30
    """,
  why_no_b_plans: [no_high_schools],
  peaks: """
    A1  Elm  Oak
    A2  Oak
    P1  Oak
    """,
}

pub const proposal_in_tiers = Figures {
  schools: 3,
  routes: 6,
  buses_today: 3,
  remarks: [tiers_today("2 tiers", 2)],
  plans: """
    A1  3   0  0    0  0.0 min   0 min  7:15  14:55
    A2  2  -1  1  100  0.7 min   5 min  7:15  15:00
    P1  2  -1  3  740  5.7 min  10 min  7:20  15:05
    """,
  starts: """
    Ash High  7:45  same  same
    Birch     7:45  same  same
    Oak       8:05  same  8:10
    """,
  tiers: """
    A1  7:45 (2 schools), 8:05 (1 school)
    A2  7:45 (2 schools), 8:10 (1 school)
    P1  7:50 (2 schools), 8:15 (1 school)
    """,
  why_no_b_plans: [no_b_plans, no_common_start("campus")],
  peaks: """
    A1  Ash High  Birch  Oak
    A2  Ash High  Birch
    P1  Ash High  Birch
    """,
}

pub const no_proposal = Figures {
  schools: 2,
  routes: 4,
  buses_today: 2,
  plans: """
    A1  2   0  0    0  0.0 min   0 min  7:30  15:00
    A2  1  -1  1  100  3.8 min  15 min  7:30  15:15
    """,
  starts: """
    Elm  8:00  same  same
    Oak  8:10  same  8:25
    """,
  why_no_b_plans: [no_high_schools],
  peaks: """
    A1  Elm  Oak
    A2  Oak
    """,
}

pub const tier_that_depends_on_a_school = Figures {
  schools: 2,
  routes: 2,
  buses_today: 1,
  remarks: [
    tiers_today("2 tiers", 2),
    "Oak moves in every plan: 7:21 is outside its allowed range.",
  ],
  step: 30,
  plans: "A1  1  0  2  700  26.3 min  27 min  7:17  14:37",
  starts: """
    Elm  7:20  7:47
    Oak  7:21  7:47
    """,
  tiers: "A1  7:47 (2 schools)",
  why_no_b_plans: [no_high_schools],
  peaks: "A1  Oak",
}

pub const a_plan_from_a_b_plan = Figures {
  schools: 3,
  routes: 4,
  buses_today: 2,
  high_school_start: "8:32",
  plans: """
    A1  2   0  0      0   0.0 min   0 min  7:30  14:57
    A2  1  -1  1    300   7.4 min  32 min  7:37  15:22
    B1  1  -1  2  1,200  52.4 min  65 min  7:37  15:22
    """,
  starts: """
    Ash High   8:00  same  8:32  8:32
    Oak        8:07  same  same  same
    Walk High  7:30  same  same  8:35
    """,
  costs: """
          1 (A2)         1 (B1)          0
    0.0 min (A1)  52.4 min (B1)  +52.4 min
    """,
  peaks: """
    A1  Ash High  Oak
    A2  Ash High
    B1  Ash High
    """,
}

pub const refused_proposal = Figures {
  schools: 3,
  routes: 6,
  buses_today: 3,
  remarks: [tiers_today("2 tiers", 2)],
  plans: """
    A1  3   0  0    0   0.0 min   0 min  7:15  14:55
    A2  2  -1  1  100   0.7 min   5 min  7:15  15:00
    B1  2  -1  2  640  38.9 min  45 min  7:35  15:20
    """,
  starts: """
    Ash High  7:45  same  same  8:30
    Birch     7:45  same  same  8:30
    Oak       8:05  same  8:10  same
    """,
  tiers: """
    A1  7:45 (2 schools), 8:05 (1 school)
    A2  7:45 (2 schools), 8:10 (1 school)
    B1  8:05 (1 school), 8:30 (2 schools)
    """,
  costs: """
          2 (A2)         2 (B1)          0
    0.0 min (A1)  38.9 min (B1)  +38.9 min
    """,
  why_no_proposal: [
    not_priced,
    "Ash High's start of 8:41 is outside its allowed range.",
    "Oak's start of 6:59 means a pickup before 6:30.",
    "It splits group campus.",
    "It has 3 tiers, but each plan has at most 2.",
  ],
  peaks: """
    A1  Ash High  Birch  Oak
    A2  Ash High  Birch
    B1  Ash High  Birch
    """,
}

pub const from_a_spreadsheet = Figures {
  schools: 3,
  routes: 6,
  buses_today: 3,
  high_school_start: "8:15",
  plans: """
    A1  3   0  0    0   0.0 min   0 min  7:20  14:55
    A2  2  -1  1  100   0.7 min   5 min  7:20  15:00
    A3  1  -2  2  330   7.2 min  30 min  7:20  15:25
    B1  3   0  1  410  16.6 min  30 min  7:35  15:05
    B2  2  -1  2  510  18.6 min  30 min  7:25  15:05
    B3  1  -2  3  740  24.5 min  35 min  7:25  15:30
    """,
  starts: """
    Ash High  7:45  same  same  same  8:15  8:15  8:15
    Birch     8:00  same  same  8:10  same  same  7:50
    Oak       8:05  same  8:10  8:35  same  7:50  8:40
    """,
  costs: """
          1 (A3)         1 (B3)          0
    0.0 min (A1)  16.6 min (B1)  +16.6 min
    """,
  peaks: """
    A1  Ash High  Birch  Oak
    A2  Birch  Oak
    A3  Oak
    B1  Ash High  Birch  Oak
    B2  Ash High  Birch
    B3  Oak
    """,
}

pub const exempt_high_school = Figures {
  schools: 2,
  routes: 4,
  buses_today: 2,
  remarks: ["Elm moves in every plan: 7:25 means a pickup before 7:00."],
  plans: """
    A1  2   0  1  300   4.3 min   5 min  7:00  14:35
    A2  1  -1  1  300  38.6 min  45 min  7:15  15:00
    """,
  starts: """
    Abbey  7:45  same  same
    Elm    7:25  7:30  8:10
    """,
  why_no_b_plans: [ends_too_early("Abbey", "7:45")],
  peaks: """
    A1  Abbey  Elm
    A2  Elm
    """,
}

pub const hub_without_its_peak = Figures {
  schools: 3,
  routes: 5,
  buses_today: 3,
  remarks: [missing_trips("12 pairs", "E1 to L1")],
  plans: "A1  3  0  0  0  0.0 min  0 min  7:00  8:20",
  starts: """
    Early   7:30  same
    Middle  8:00  same
    Late    8:30  same
    """,
  why_no_b_plans: [no_high_schools],
  peaks: "",
}
