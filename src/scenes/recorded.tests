// Every figure of the reports that the tests check in full. A test first looks at the part that
// it's about, and then compares the whole report with one of these, so that nothing else can change
// unnoticed.
import ./layout { Figures }
import ./wording { no_b_plans, no_common_start, tiers_today }

pub const campus_on_one_bell = Figures {
  schools: 3,
  routes: 6,
  buses_today: 3,
  plans: """
    A1  3   0  1  230   3.1 min  10 min  7:15  14:55
    A2  2  -1  2  330   3.8 min  10 min  7:15  15:00
    B1  2  -1  2  640  35.8 min  45 min  7:35  15:20
    """,
  starts: """
    Ash High  7:45  same  same  8:30
    Oak       8:05  same  8:10  same
    Birch     7:55  7:45  7:45  8:30
    """,
  costs: """
          2 (A2)         2 (B1)          0
    3.1 min (A1)  35.8 min (B1)  +32.7 min
    """,
  peaks: """
    A1  Ash High  Oak  Birch
    A2  Ash High  Birch
    B1  Ash High  Birch
    """,
}

pub const campus_that_ends_early = Figures {
  schools: 3,
  routes: 6,
  buses_today: 3,
  remarks: [tiers_today("2 tiers", 2)],
  plans: """
    A1  3   0  0    0  0.0 min  0 min  7:15  14:55
    A2  2  -1  1  100  0.7 min  5 min  7:15  15:00
    """,
  starts: """
    Ash High  7:45  same  same
    Birch     7:45  same  same
    Oak       8:05  same  8:10
    """,
  tiers: """
    A1  7:45 (2 schools), 8:05 (1 school)
    A2  7:45 (2 schools), 8:10 (1 school)
    """,
  why_no_b_plans: [no_b_plans, no_common_start("campus")],
  peaks: """
    A1  Ash High  Birch  Oak
    A2  Ash High  Birch
    """,
}
