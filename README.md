# Bell Times and Buses

Staggers schools' start times so that each bus can serve several schools in turn. It offers plans that trade buses against change for families, shows what later high school mornings would cost, and names the routes that set each plan's peak.

    stet build -o tmp/bells
    tmp/bells example --earliest-pickup 6:30

You have to give the earliest permitted pickup, which is the same for every school. The A plans put each school anywhere in its allowed range. The B plans also start high schools at 8:30 or later. This is part of the report for the made-up district in example/:

                 Against  Schools  Students   Average  Largest   First      Last
    Plan  Buses    today    moved     moved      move     move  pickup  drop-off
    A1       16        0        0         0   0.0 min    0 min    6:41     15:37
    A2       14       -2        1       192   1.1 min   10 min    6:41     15:37
    A3       11       -5        3       578   6.8 min   30 min    6:41     15:52
    A4        9       -7        5     1,354  10.1 min   25 min    6:41     15:54
    A5        6      -10        6     1,698  33.5 min   60 min    6:35     16:29

                                      Any start          Later       Cost
    Buses, at the fewest                 6 (A5)         7 (B5)         +1
    Average move, within 16 buses  0.0 min (A1)  27.9 min (B1)  +27.9 min

    These costs come from a search, and may change with a larger --effort.

    B5 needs 7 buses for the morning and 7 buses for the afternoon.
      The morning's peak:
        Lincoln High: LH1-am, LH2-am, LH3-am, LH4-am
        Valley High: VH1-am, VH2-am, VH3-am

The average move is over all the district's students, and is what each plan tries to keep low. A peak is a set of routes of which no bus can run two.

    tmp/bells example --earliest-pickup 6:30 --drivers 8 --high-school-start 8:15
    tmp/bells example --earliest-pickup 6:30 --show B5
    tmp/bells example --earliest-pickup 6:30 --csv > tmp/plans.csv

The first finds the least change that 8 drivers can manage, the second prints one plan bus by bus, and the third writes every plan for a spreadsheet, with a row for each route and for each school that has none. Excel may need telling that the CSV is UTF-8. The same files and options always give the same plans, so keep the other options as they were when you ask for a plan by its label. `--help` lists them all.

It exits with 1 if no plan is possible, 2 for a mistake in the files or options, and 3 if it can't write its output.

## Tiers and groups
    tmp/bells example --earliest-pickup 6:30 --tiers 3

A tier is all the schools that share a first bell, with or without routes. With `--tiers N`, every plan has at most N, and the program chooses their times and their schools for each plan afresh. The report lists them:

    A5's tiers: 7:20 (2 schools), 8:35 (2 schools), 9:15 (2 schools)

To keep schools on one bell, with or without `--tiers`, give them the same name in a column of schools.csv called `tier_group`. A blank cell ties a school to no other. Write `exempt` for a school that the district only buses, which is then in no group and no tier. An exempt high school is still held to the later morning, so if it shouldn't stop the B plans, give it the level `other`. Two names that differ only in the case of the letters A to Z, such as `Campus` and `campus`, are refused. Other misspellings aren't noticed, and make a group of their own.

In the A and B plans, a tier's or a group's time is a multiple of `--step`, or today's start of one of its schools. If no such time suits them all, it's the first minute that does. If there's no plan, you're told which schools have no start, or else which groups have none in common, or else how many tiers it takes and why.

## A board's own proposal
Put the board's times in a column of schools.csv called `proposed_start`. Any minute will do, and a blank cell means today's start. The proposal becomes plan P1, which has its own section of the report, and comes last among the peaks and in `--csv`. `--show P1` prints it bus by bus, without waiting for the other plans. It's shown even if another plan does better, doesn't count toward `--plans`, and changes no other plan.

P1 keeps the same rules as an A plan. If the proposal puts a school outside its range, picks children up too early, splits a group or has more tiers than `--tiers` allows, there's no P1. You still get the A and B plans, and the section says what's wrong:

    The proposal isn't priced, since it breaks the rules that every plan keeps.
    Oak's start of 6:59 means a pickup before 6:30.
    It splits group campus.

To price it anyway, change the range, the group or the option that's in its way. That may change the A and B plans too.

## The district's files
The folder has three CSV files in UTF-8. A heading may be in any case, with a space or a hyphen for each underscore. Other columns are ignored, so any other misspelling of `tier_group` or `proposed_start` isn't noticed. Times may be written as 7:30, 14:05 or 2:05 PM.

| File | Columns |
|-|-|
| schools.csv | `school`; `level` (elementary, middle, high or other); `students`; today's `start`; `day_length`, as in 6:30; `earliest_start` and `latest_start`; optionally `tier_group` and `proposed_start` |
| routes.csv | `route`; `school`; `period` (morning or afternoon); `minutes`, including loading and unloading |
| travel.csv | `from`, `to` and `minutes`: the drive from the end of one route to the beginning of another |

- A route is one run. Each school and each route needs a name of its own, so call a pair of runs 12-am and 12-pm.
- A morning route ends at its school 10 minutes before the first bell (`--arrive-early`). An afternoon route begins there at the last bell.
- In travel.csv, a school under `from` stands for all its morning routes, and under `to` for all its afternoon routes. If several rows cover the same two routes, the longest time counts, with no warning.
- No bus makes a trip that isn't listed, except from a morning route to an afternoon one, which is taken to need 120 minutes (`--midday-travel`). You're warned of trips that have no time, and of midday trips that the assumption may rule out, as it can if a school has half days. List their times to settle it.

## How good the plans are
In the A and B plans, new start times are multiples of 5 minutes (`--step`). If there are few enough combinations, it tries them all and says so, giving the step, since other minutes may still do better. Otherwise it searches, and nothing limits how much better some other plan could be. It looks out for tiers of start times that only just fit, however they're spaced. The cost of later mornings is then the difference between two searches, and a line below the cost table says so. Before you quote it, see whether it holds with `--effort 4`, which searches four times as long. A larger `--effort` can find a worse plan as well as a better one, and so can another `--plans`. Each figure in the cost table is rounded by itself, so a row may not add up as printed.

Either way, no A or B plan moves a school or a group that could go back to today's start by itself, within that plan's rules and with no more buses. With `--tiers`, those rules include the number of tiers and the times that they may have.

On four cores, 25 schools with 360 routes took 7 seconds, and 130 schools with 2,900 routes took a minute and 120 MB. There, `--effort 4` brought the smallest fleet from 491 buses to 482, and the cost of later mornings went from 5 buses to 10.

Both take about as long with `--tiers 3`. The 25 schools then need 63 buses in place of 61, and the 130 need 525.

With `--tiers`, schools may take each other's starts, so a coarse `--step` can still leave millions of combinations. It then estimates the work of trying them all, and searches instead if that's over about half a minute for the A plans or for the B plans, times `--effort`. So the 130 schools took 6 seconds with `--step 15 --tiers 10`, when only six could move. A city whose schools are all in four or five groups can still take minutes to try every combination, since the estimate is low for it and none is made without `--tiers`.

## What's proved, checked and tested
Apart from those on groups and travel times below, the proofs begin once the files and options have been read. They end before the answer is printed. They take the travel times as given, including the assumed midday one. So "the fewest buses" means the fewest without a trip that has no time, and listing more times may save some.

**Checked on every run.** Choosing the starts, chaining the routes and naming the peaks aren't proved. Instead, the program checks each plan, including P1, and stops if a check fails. It's proved that in any plan that passes:
- Every route is run by exactly one bus, which has time to get there from its previous route and is never in two places at once.
- Each school keeps its full day, with no child on a bus during it, and starts within its allowed range.
- No child is picked up before the earliest permitted time.
- In a B plan, no high school starts before the time that you asked about.
- The schools of each group share a first bell, and there are no more tiers than you asked for.
- Its bell times can't be run with fewer buses. Today's count is checked in the same way.
- No bus could run two routes of the same peak, even with others in between.
- The change for families is counted correctly: each school's students, times how far its start moves.

**Proved,** of every run that finishes.

The plans:
- You get A plans unless no starts, at any minute, could keep the rules. The same goes for B plans, if there's a high school.
- Down the list of A plans, or of B plans, each asks more of families than the one before, and needs fewer buses.
- The search keeps a list of its best plans, and drops one only for another that's as good in both buses and change. From that list, you're offered the one with the fewest buses, and the one with the least change that you have drivers for.
- The A plans never do worse than the B plans, at the fewest buses or within the number of drivers. So neither cost of later mornings is negative.

When there's no plan:
- The reason is true, and is the first of the three under "Tiers and groups" that applies.
- If it names schools or groups that have no start, it names all of them and no others. A school that stops only the B plans in that way is a high school whose range ends too early.
- If it says how many tiers it takes, that's the fewest that would do, and no two of those that it names can start together.

A proposal:
- P1 has exactly the proposed starts.
- A proposal is refused only if no plan with its starts could keep the rules, and each reason that's given is true.
- `--show P1` never searches for A or B plans.

Groups:
- A district is never read with two group names that differ only in the case of A to Z. That no other names are refused for it is only tested.

Travel times:
- A trip takes the longest time of the rows that cover it. If no row does, it takes the midday time from a morning route to an afternoon one, and otherwise no bus makes it.
- A trip with no time counts as missing if today's starts, or any in the schools' ranges, would put its two routes in that order.
- A trip counts toward the midday warning just when, at such starts, the assumed time is all that keeps a bus from it. If any trip counts, there's a warning.

**Only tested.**
- That a run finishes, and isn't stopped by a check or another fault.
- Reading the files and options, including the groups, the proposed starts, and which route or school a name stands for.
- Printing, and all that's worked out for it, such as the average move, the size of each cost, the lists of tiers, the times and the order of names in a reason, and each warning's count and example.
- That the warnings are printed, that `--show` picks the right plan, that `--show P1` gives the same plan as the report and the CSV, and that each plan in the CSV has every school.
- That the search finds the best trades, and that you're offered the one with the least change of all. It's compared with brute force on hundreds of tiny districts, and tried on districts of up to 20 schools that are built around a plan with tight tiers.
- That no school or group is moved when it could go back to today's start by itself. Each one is put back in each plan, in thousands of tiny districts.
- That the A and B plans keep to the times that `--step` allows, and that trying every combination misses none. One part is proved: without `--tiers`, the list of starts for a school or a group has only allowed ones, including every allowed multiple of `--step` and today's starts if they're allowed.
- That with `--tiers`, every combination is tried if that's quick, and not if it's slow.
- That a plan has the least driving between routes, that a peak has as many routes as it could, and how many buses the morning and the afternoon each need. These are compared with brute force too.
- That a refused proposal is told of every rule that it breaks.
- That a proposal changes no A or B plan, and no cost. The code that finds those is never given it.

Two scripts check the built program against its input files, and share no code with it. test/report.py works out the report's tables again for 900 small, awkward districts with varied options, 400 of them drawn with groups and tiers. It runs each one that has plans again with a proposal, and with `--show P1`. test/plans.py checks the plans and a proposal for 30 schools, and slow/city.sh has it do so for 130, with and without tiers. test/three_tiers.sh checks that the 25 schools come within two buses of 63. test/later_mornings.py checks that later mornings cost no buses in two districts where they needn't. test/walk_high.sh checks that a search leaves a school with no routes alone, and test/coarse_step.py that a city with a coarse step and tiers doesn't take minutes.
