# Reviews

## 2027-01-09, at 1e8c9e0
I found no wrong plan, wrong count or panic. I found two runs that take minutes where seconds would do. Times are from one run each, on four cores.

### What I tried
- 4,000 tiny districts, with groups, tiers, odd steps, half days and proposals, against a brute force of my own. The best trades always matched.
- 1,200 districts of 6 to 16 schools, checking each plan's starts, tiers and bus count.
- 21 districts built around a tight plan, with and without `--tiers`. The search always did as well as that plan.
- 25 schools with one option changed at a time, and 130 schools in groups, with fixed starts, with equal travel times and with none.
- Other encodings and line endings, odd names, files that are cut short, doubled or linked, and options at their limits.

### Bugs
Both start from the city that `python3 test/make_district.py city 130 11` makes, and use `--earliest-pickup 6:45`.

**1. A coarser `--step` with `--tiers` turns 7 seconds into 9 minutes.**
- Input: only six schools may move. Give Schools 1 to 6 a start of 7:45 and a range of 7:45 to 9:00. Fix the others (`start`, `earliest_start` and `latest_start` alike) at 7:50, 8:05, 8:10, 8:20, 8:35, 8:40 and 8:50 in turn. Run with `--step 15 --tiers 10`.
- Right: an answer in seconds. It takes 10 s without `--tiers`, and 7 s with `--step 5 --tiers 10`, which has more times to choose from. The longest run that README.md mentions is two and a half minutes.
- Seen: 561 s, with nothing printed meanwhile. It says that every combination was tried, and its table of plans is the same as that of the 7 s run. The same edit to `make_district.py town 25 7` takes 29 s, against 0.6 s without `--tiers`.

**2. `--show P1` takes a minute and a half to print what takes a second.**
- Input: add `proposed_start`, with 8:33 for high schools, 7:47 for middle schools and 9:12 for the rest. Run with `--show P1`.
- Right: an answer in a second or two, since P1's starts are given and no other plan is printed. With each school's range narrowed to its proposed start, the very same output takes 1.3 s.
- Seen: 92 s, which a board would wait again for each proposal that it tries.

### For the owner to decide
Each of these follows README.md or NOTES.md, or isn't ruled out by them, but could hurt a user.
1. **Should a slip in a group's name be pointed out?** With `Campus` for one school and `campus` for another, A2 starts them at 8:00 and 8:25, and nothing warns of it. The heading `tier-group` does the same, since unknown columns are ignored. The report doesn't list the groups that were read.
2. **Should "Every combination of start times was tried" mention `--step`?** Elm starts at 8:00 and may start from 7:58 to 8:00. Oak starts at 8:10 and may start from 8:10 to 8:24. Each has a 20-minute morning route, and the drive between them is 5 minutes. With `--drivers 1`, that line follows "None of these gets by with 1 bus", yet a proposal of 7:58 and 8:23 gets by with one. Likewise, `make_district.py d 8 20` with `--step 30` needs 74 buses, but only 68 once `--tiers 4` is added, since a school may then take another's present start. Both runs print the line.
3. **Should a proposal that breaks a rule be priced?** This is the open question in NOTES.md. If Oak's start today is outside its range, a proposal that only moves Elm gets no bus count.
4. **Is the line below the cost table warning enough?** For `make_district.py town 25 7`, later mornings cost one bus by default, but none with `--plans 3` or `--effort 4`. The line mentions only `--effort`.
5. **Should the cost table add up as printed?** For that town with `--drivers 70`, a row reads 31.7 min, 37.6 min and +5.8 min, since each figure is rounded by itself.
6. **Should a file with no final line break get a warning?** A travel.csv cut inside its last number, from 15 to 1, gave P1 one bus where it needs two. A schools.csv cut just before its last `proposed_start` left that school at today's start. Both are still valid CSV.

## 2027-01-09, a second review, at d9b96e3
I found one bug: a plan can move a school by an hour for nothing. I found no broken rule, wrong count or panic. The code is as it was for the review above, and I didn't run its two bugs again.

### What I tried
- 190 districts of 7 to 26 schools, 180 of them with a high school that has no routes. In each plan, I put each moved school back at today's start, and counted the buses with code of my own.
- 2,064 awkward districts of 5 to 12 schools, with hours near midnight, one-minute days, 1 or 4 billion students, and drives of 0 or 1,440 minutes. In the 1,521 that had plans, I checked the ranges and bus counts, and gave one plan back as a proposal. P1 always matched it row for row, and no other plan changed.
- A half-day school added to the 25 schools and to the 130, and two copies of a district in one folder.
- `--step 1`, `--plans 200`, and two or three tiers at several steps.
- Four schools with up to 424 routes, and 200 schools with 7,068 routes. The latter took 393 s and 600 MB, in one run.

### Bugs
**1. An A plan moves a high school that has no buses by an hour, and later mornings then look free.**
- Input: run `python3 test/make_district.py town 25 7 40`, and add the row `Walk High,high,900,7:30,7:00,7:15,9:00` to schools.csv. Give that school no routes. Run with `--earliest-pickup 6:30 --drivers 61`.
- Right: Walk High stays at 7:30 in every A plan. That's in its range, and it has no routes, group or tier, so moving it can't save a bus. The owner doesn't ask that a search always find the best, but this takes no search to see, and a board would be moving 900 students for no reason.
- Seen: A5 starts Walk High at 8:30, with or without `--drivers`. It's the same plan as B5, with 61 buses and an average move of 46.8 min. The report says "With 61 buses or fewer, A5 changes the least", and that later mornings cost +0.0 min. It has only the usual lines about a search. Proposing A5's starts with Walk High's cell blank gives a P1 of 61 buses and 44.0 min.
- How often: in 2 of those 180 districts. The other is `make_district.py d 10 4 37`, with the rows `Walk High,high,60,7:30,7:00,7:15,9:00` and `Walk Elem,elementary,40,8:30,6:30,7:30,9:15`. In both, `--effort 4` leaves the school alone.

### For the owner to decide
These are in addition to the six above.
1. **Should a larger `--effort` be able to lose a plan?** For the town in the bug, B5 has 61 buses and an average move of 46.8 min by default, but 61 and 48.6 min with `--effort 4`. README.md offers that option as the check before quoting a cost, and a user may take its answer as the better one.
2. **Should a school's row in travel.csv override an exact one with no warning?** Elm starts at 8:00 and Oak at 8:30, with 20-minute morning routes `e` and `o`. With the row `e,o,5`, today needs one bus. Add `Elm,o,30` and it needs two. The longest time counts, as README.md says, but someone who adds an exact row to correct a rough one isn't told that it had no effect.
3. **Should an exempt high school be able to stop all the B plans?** One that the district only buses, fixed at 7:45, gives "There are no B plans while Abbey's latest start is 7:45", and no cost table. That follows NOTES.md, but the district doesn't set that school's bells. README.md doesn't mention giving it the level `other`.
4. **Should `--csv` begin with a byte-order mark?** It writes `École Peña` as UTF-8 without one. `stet doc csv.Writer.for_people` says that Excel then shows such letters wrongly. I didn't try Excel.
