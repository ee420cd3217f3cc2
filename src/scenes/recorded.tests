// Every figure of the reports that the tests check in full. A test first looks at the part that
// it's about, and then compares the whole report with one of these, so that nothing else can change
// unnoticed.
import ./layout { Figures }
import ./wording { no_b_plans, no_common_start, no_high_schools, tiers_today, too_few_tiers }

pub const campus_on_one_bell = Figures {
  schools: 3,
  routes: 6,
  buses_today: 3,
  plans: """
    A1  3   0  1  230   3.1 min  10 min  7:15  14:55
    A2  2  -1  2  330   3.8 min  10 min  7:15  15:00
    B1  2  -1  2  640  35.8 min  45 min  7:35  15:20
    """,
  starts: """
    Ash High  7:45  same  same  8:30
    Oak       8:05  same  8:10  same
    Birch     7:55  7:45  7:45  8:30
    """,
  costs: """
          2 (A2)         2 (B1)          0
    3.1 min (A1)  35.8 min (B1)  +32.7 min
    """,
  peaks: """
    A1  Ash High  Oak  Birch
    A2  Ash High  Birch
    B1  Ash High  Birch
    """,
}

pub const campus_that_ends_early = Figures {
  schools: 3,
  routes: 6,
  buses_today: 3,
  remarks: [tiers_today("2 tiers", 2)],
  plans: """
    A1  3   0  0    0  0.0 min  0 min  7:15  14:55
    A2  2  -1  1  100  0.7 min  5 min  7:15  15:00
    """,
  starts: """
    Ash High  7:45  same  same
    Birch     7:45  same  same
    Oak       8:05  same  8:10
    """,
  tiers: """
    A1  7:45 (2 schools), 8:05 (1 school)
    A2  7:45 (2 schools), 8:10 (1 school)
    """,
  why_no_b_plans: [no_b_plans, no_common_start("campus")],
  peaks: """
    A1  Ash High  Birch  Oak
    A2  Ash High  Birch
    """,
}

pub const three_schools_in_two_tiers = Figures {
  schools: 3,
  routes: 6,
  buses_today: 3,
  remarks: [tiers_today("3 tiers", 2)],
  plans: """
    A1  3   0  1  100   0.7 min   5 min  7:15  14:50
    A2  2  -1  2  330   3.8 min  10 min  7:15  15:00
    B1  2  -1  2  510  25.6 min  45 min  7:30  15:20
    """,
  starts: """
    Ash High  7:45  same  same  8:30
    Birch     8:00  same  8:10  same
    Oak       8:05  8:00  8:10  8:00
    """,
  tiers: """
    A1  7:45 (1 school), 8:00 (2 schools)
    A2  7:45 (1 school), 8:10 (2 schools)
    B1  8:00 (2 schools), 8:30 (1 school)
    """,
  costs: """
          2 (A2)         2 (B1)          0
    0.7 min (A1)  25.6 min (B1)  +24.9 min
    """,
  peaks: """
    A1  Ash High  Birch  Oak
    A2  Birch  Oak
    B1  Birch  Oak
    """,
}

pub const tiers_at_odd_minutes = Figures {
  schools: 4,
  routes: 8,
  buses_today: 2,
  remarks: [tiers_today("4 tiers", 2)],
  plans: "A1  2  0  3  450  3.2 min  8 min  7:22  15:12",
  starts: """
    Elm    7:52  same
    Oak    8:00  7:52
    Birch  8:20  8:22
    Pine   8:30  8:22
    """,
  tiers: "A1  7:52 (2 schools), 8:22 (2 schools)",
  why_no_b_plans: [no_high_schools],
  peaks: "A1  Birch  Pine",
}

pub const one_tier_and_an_exempt_school = Figures {
  schools: 3,
  routes: 4,
  buses_today: 2,
  remarks: [tiers_today("2 tiers", 1)],
  plans: """
    A1  2   0  1  100   2.1 min  10 min  7:30  15:07
    A2  1  -1  2  400  10.4 min  20 min  7:20  15:07
    """,
  starts: """
    Elm           8:00  same  7:50
    Hill Academy  8:17  same  same
    Oak           8:10  8:00  7:50
    """,
  tiers: """
    A1  8:00 (2 schools)
    A2  7:50 (2 schools)
    """,
  why_no_b_plans: [no_high_schools],
  peaks: """
    A1  Elm  Hill Academy
    A2  Hill Academy
    """,
}

pub const too_few_tiers_for_b_plans = Figures {
  schools: 4,
  routes: 8,
  buses_today: 2,
  remarks: [tiers_today("4 tiers", 2)],
  plans: "A1  2  0  2  330  1.6 min  5 min  7:00  14:50",
  starts: """
    Elm       7:30  same
    Ash High  8:00  same
    Oak       7:35  7:30
    Birch     8:05  8:00
    """,
  tiers: "A1  7:30 (2 schools), 8:00 (2 schools)",
  why_no_b_plans: [no_b_plans, too_few_tiers(3, "group west, Ash High, Birch")],
  peaks: "A1  Ash High  Birch",
}

pub const beaten_proposal = Figures {
  schools: 3,
  routes: 6,
  buses_today: 3,
  plans: """
    A1  3   0  0    0   0.0 min   0 min  7:15  14:55
    A2  2  -1  1  100   0.7 min   5 min  7:15  15:00
    A3  1  -2  2  330   7.2 min  30 min  7:15  15:25
    B1  2  -1  1  410  24.9 min  45 min  7:30  15:20
    B2  1  -2  2  640  31.1 min  45 min  7:10  15:20
    P1  2  -1  2  510  28.4 min  50 min  7:30  15:25
    """,
  starts: """
    Ash High  7:45  same  same  same  8:30  8:30
    Birch     8:00  same  same  8:10  same  7:40
    Oak       8:05  same  8:10  8:35  same  same
    """,
  costs: """
          1 (A3)         1 (B2)          0
    0.0 min (A1)  24.9 min (B1)  +24.9 min
    """,
  peaks: """
    A1  Ash High  Birch  Oak
    A2  Birch  Oak
    A3  Oak
    B1  Birch  Oak
    B2  Ash High
    P1  Birch  Oak
    """,
}

pub const proposal_at_odd_minutes = Figures {
  schools: 2,
  routes: 4,
  buses_today: 2,
  step: 30,
  plans: """
    A1  2   0  0    0  0.0 min   0 min  7:30  15:00
    A2  1  -1  1  100  5.0 min  20 min  7:30  15:20
    P1  1  -1  2  400  4.8 min  13 min  7:28  15:13
    """,
  starts: """
    Elm  8:00  same  same
    Oak  8:10  same  8:30
    """,
  why_no_b_plans: [no_high_schools],
  peaks: """
    A1  Elm  Oak
    A2  Oak
    P1  Oak
    """,
}

pub const proposal_in_tiers = Figures {
  schools: 3,
  routes: 6,
  buses_today: 3,
  remarks: [tiers_today("2 tiers", 2)],
  plans: """
    A1  3   0  0    0  0.0 min   0 min  7:15  14:55
    A2  2  -1  1  100  0.7 min   5 min  7:15  15:00
    P1  2  -1  3  740  5.7 min  10 min  7:20  15:05
    """,
  starts: """
    Ash High  7:45  same  same
    Birch     7:45  same  same
    Oak       8:05  same  8:10
    """,
  tiers: """
    A1  7:45 (2 schools), 8:05 (1 school)
    A2  7:45 (2 schools), 8:10 (1 school)
    P1  7:50 (2 schools), 8:15 (1 school)
    """,
  why_no_b_plans: [no_b_plans, no_common_start("campus")],
  peaks: """
    A1  Ash High  Birch  Oak
    A2  Ash High  Birch
    P1  Ash High  Birch
    """,
}

pub const no_proposal = Figures {
  schools: 2,
  routes: 4,
  buses_today: 2,
  plans: """
    A1  2   0  0    0  0.0 min   0 min  7:30  15:00
    A2  1  -1  1  100  3.8 min  15 min  7:30  15:15
    """,
  starts: """
    Elm  8:00  same  same
    Oak  8:10  same  8:25
    """,
  why_no_b_plans: [no_high_schools],
  peaks: """
    A1  Elm  Oak
    A2  Oak
    """,
}
