# Bell Times and Buses

This command helps a district that can't hire enough bus drivers. It staggers schools' start times so that each bus can serve several schools in turn. It offers plans that trade buses against change for families, shows what later high school mornings would cost, and names the routes that set each plan's peak.

## A first run
Build the program, and run it on the made-up district in example/. You always have to give the earliest permitted pickup, which is the same for every school.

    stet build -o tmp/bells
    tmp/bells example --earliest-pickup 6:30

The A plans put each school anywhere in its allowed range. The B plans also start high schools at 8:30 or later. These are three parts of the report:

                 Against  Schools  Students   Average  Largest   First      Last
    Plan  Buses    today    moved     moved      move     move  pickup  drop-off
    A1       16        0        0         0   0.0 min    0 min    6:41     15:37
    A2       14       -2        1       192   1.1 min   10 min    6:41     15:37
    A3       11       -5        3       578   6.8 min   30 min    6:41     15:52
    A4        9       -7        5     1,354  10.1 min   25 min    6:41     15:54
    A5        6      -10        6     1,698  33.5 min   60 min    6:35     16:29

                                      Any start          Later       Cost
    Buses, at the fewest                 6 (A5)         7 (B5)         +1
    Average move, within 16 buses  0.0 min (A1)  27.9 min (B1)  +27.9 min

    B5 needs 7 buses for the morning and 7 buses for the afternoon.
      The morning's peak:
        Lincoln High: LH1-am, LH2-am, LH3-am, LH4-am
        Valley High: VH1-am, VH2-am, VH3-am

The average move is over all the district's students, and is what each plan tries to keep low. The cost table compares the A and B plans at the fewest buses, and within the number of drivers, which is today's buses unless you say otherwise. Each figure in it is rounded by itself, so a row may not add up as printed. A peak is a set of routes of which no bus can run two.

## Your district's files
Put three CSV files, in UTF-8, in a folder of their own. It's easiest to begin with a copy of example/.

| File | Columns |
|-|-|
| schools.csv | `school`; `level` (elementary, middle, high or other); `students`; today's `start`; `day_length`, as in 6:30; `earliest_start` and `latest_start`; optionally `tier_group` and `proposed_start` |
| routes.csv | `route`; `school`; `period` (morning or afternoon); `minutes`, including loading and unloading |
| travel.csv | `from`, `to` and `minutes`: the drive from the end of one route to the beginning of another |

- Times may be written as 7:30, 14:05 or 2:05 PM.
- A heading may be in any case, with a space or a hyphen for each underscore. Other columns are ignored, so any other misspelling of an optional one isn't noticed.
- A route is one run. Each school and each route needs a name of its own, so call a pair of runs 12-am and 12-pm.
- A morning route ends at its school 10 minutes before the first bell (`--arrive-early`). An afternoon route begins there at the last bell.
- In travel.csv, a school under `from` stands for all its morning routes, and under `to` for all its afternoon routes. If several rows cover the same two routes, the longest time counts, with no warning.
- No bus makes a trip that isn't listed, except from a morning route to an afternoon one, which is taken to need 120 minutes (`--midday-travel`). You're warned of trips that have no time, and of midday trips that the assumption may rule out. Listing their times may save buses.

## Asking for more
    tmp/bells example --earliest-pickup 6:30 --drivers 8 --high-school-start 8:15
    tmp/bells example --earliest-pickup 6:30 --show B5
    tmp/bells example --earliest-pickup 6:30 --csv > tmp/plans.csv

The first finds the least change that 8 drivers can manage, with a later morning of 8:15. The second prints one plan bus by bus. The third writes every plan for a spreadsheet, and Excel may need telling that the CSV is UTF-8. The same files and options always give the same plans, so keep the other options as they were when you ask for a plan by its label. `--help` lists them all.

The program exits with 1 if no plan is possible, with 2 for a mistake in the files or options, and with 3 if it can't write its output. If there's no plan, it tells you which schools have no start, or else which groups have none in common, or else how many tiers it takes.

### Tiers and groups
A tier is all the schools that share a first bell, with or without routes. With `--tiers 3`, every plan has at most three, and the report lists them. A tier's time is a multiple of `--step`, or today's start of one of its schools. If no such time suits them all, it's the first minute that does.

To keep schools on one bell, with or without `--tiers`, give them the same name under `tier_group`. A blank cell ties a school to no other. Two names that differ only in the case of the letters A to Z, such as `Campus` and `campus`, are refused, but any other misspelling makes a group of its own.

Write `exempt` for a school that the district only buses, which is then in no group and no tier. An exempt high school is still held to the later morning, so if it shouldn't stop the B plans, give it the level `other`.

### A board's own proposal
Put the board's times under `proposed_start`. Any minute will do, and a blank cell means today's start. The proposal becomes plan P1, which has its own section of the report, and comes last among the peaks and in the CSV. It's shown even if another plan does better, and doesn't count toward `--plans`. `--show P1` prints it without waiting for the other plans.

P1 keeps the same rules as an A plan. If the proposal breaks any, you still get the A and B plans, and its section says what's wrong. To price it anyway, change the range, the group or the option that's in its way, which may change the other plans too.

## How good the plans are
New start times are multiples of 5 minutes (`--step`). If there are few enough combinations, the program tries them all and says so, though other minutes may still do better. Otherwise it searches, and nothing limits how much better some other plan could be. Either way, no A or B plan moves a school or a group that could go back to today's start by itself, within that plan's rules and with no more buses.

If the cost of later mornings comes from a search, a line below the cost table says so. Before you quote that cost, see whether it holds with `--effort 4`, which searches four times as long. In one made-up city, that took it from 5 buses to 10. A larger `--effort` can find a worse plan as well as a better one, and so can another `--plans`.

On four cores, 25 schools with 360 routes take about 7 seconds. A city of 130 schools with 2,900 routes takes 120 MB and about a minute, and tiers can nearly double that: 97 seconds against 53. With `--tiers`, the program also searches if it estimates that trying every combination would take over half a minute for the A or the B plans, times `--effort`. A city whose schools are all in four or five groups can still take minutes, since the estimate is low for it and none is made without `--tiers`.

## What's proved, and what's only tested
The proofs are about runs that finish. Apart from those on travel rows and group names, they begin once the files and options have been read, and they all end before the answer is printed. They take the travel times as given, including the assumed midday one, so "the fewest buses" means the fewest without a trip that has no time.

**Checked on every run.** The search isn't proved. Instead, the program checks each plan, including P1, and stops if a check fails. It's proved that in a plan that passes:
- Every route is run by exactly one bus, which has time to get there from its previous route.
- Each school keeps its full day and starts within its range, and no child is picked up too early.
- No group is split, there are no more tiers than you asked for, and a B plan's high schools start late enough.
- Its bell times can't be run with fewer buses, and no bus could run two routes of the same peak. Today's count of buses is checked in the same way.
- The total change for families is counted correctly.

**Proved.**
- You get A plans unless no starts, at any minute, could keep the rules. The same goes for B plans, if there's a high school. The reason for having none is true.
- Down each list, a plan asks more of families than the one before, and needs fewer buses. Neither cost of later mornings is negative.
- P1 has exactly the proposed starts. A proposal is refused only if no plan with its starts could keep the rules, and each reason is true. `--show P1` never searches.
- A trip with no time counts as missing if today's starts, or any in the schools' ranges, would put its routes in that order. There's a midday warning just when, at such starts, the assumed time is all that keeps a bus from some trip.
- A trip takes the longest time of the rows that cover it, and no district is read with two group names that differ only in the case of A to Z.

**Only tested.**
- It's only tested that a run finishes, and isn't stopped by a check or another fault.
- Reading the files and options is only tested, including which route or school a name stands for. So is all printing, including the averages, the size of each cost, the warnings and the CSV.
- It's only tested that the plans are the best trades, keep to `--step`, move no school for nothing, and have the least driving and the fullest peaks. These are compared with brute force on hundreds of tiny districts, as are the buses that the morning and the afternoon each need.
- It's only tested that a proposal changes no other plan, is the same plan wherever it's shown, and is told of every rule that it breaks.

To check all this, run `stet prove --thorough` and `stet test --thorough --scripts`. The tests in src/scenes/ run the whole command on small towns. The scripts in test/ share no code with the program, and one works its reports out again for 900 awkward districts. slow/city.sh checks the plans for the city.
