# Notes

## Open questions about the spec
- Is the rule on a tier's time one of the rules that a school has to keep when it goes back (rule 18)? For now it is, since it holds for A and B plans, and districts that have every combination tried are to keep their plans. So with `--tiers 2 --step 30`, if Oak can't start before 7:47, and Elm starts at 7:20 and can't start after 7:49, both may be put at 7:47. Elm could stay at 7:20 with no more buses, but Oak alone would then have to wait until 8:00.

## Rules that must always hold
1. Every route is run by exactly one bus.
2. A bus has time to get to each route from its previous one, so it's never in two places at once.
3. Each school keeps its full day: children arrive before the first bell, and no bus leaves before the last.
4. Each school starts within its allowed range.
5. No child is picked up before the earliest permitted time.
6. In a plan for later high school mornings, no high school starts before the time that was asked about.
7. Every A or B plan on offer is a real trade: one that asks more of families needs fewer buses.
8. A plan's bus count, and today's, is the fewest that its bell times allow.
9. No bus can run two routes of the same peak, even with others in between.
10. A district gets A plans whenever some starts, at any minute, could keep the rules. The same goes for B plans, if it has a high school. The reason that's given for having none is true.
11. The A plans never do worse than the B plans at the fewest buses, or within the number of drivers.
12. No figure in the cost table's Cost column is ever negative.
13. The assumed midday time never costs a bus without a warning.
14. Every plan in the CSV gives the bells of every school.
15. No plan has more tiers than were asked for, or splits a group.
16. P1 has exactly the starts that were proposed. It's left out only if they break a rule, and the reasons that are given are true.
17. A proposal never changes an A or B plan, or the cost of later mornings.
18. In an A or B plan, no moved school or group could go back to today's start by itself, keeping that plan's rules, without needing more buses.
19. No plan is offered for a district with two group names that differ only in the case of the letters A to Z.
20. `--show P1` gives the same plan as the full report and the CSV.

## Other rules
- A route is one run. A neighborhood's morning and afternoon runs are two routes, and may go to different buses.
- The user has to give the earliest permitted pickup, and it's the same for every school.
- Change for families is measured from today's starts, and earlier and later count the same.
- A route's times follow from its school's bells. A bus may wait between routes, but doesn't drop children off earlier or collect them later to make a connection.
- A travel time counts as missing between any two schools' routes of the same period, and from an afternoon route to a morning one that could come after it.
- The midday warning counts each morning route and afternoon route with no listed time, if at some starts the second would begin when the first ends or later, but less than `--midday-travel` minutes later. A school's starts here are today's and every minute of its allowed range, and two routes of one school share a start. Its example is the first such morning route in routes.csv, with its first such afternoon route. It changes no plan.
- The warning of missing travel times and then the midday one end the report's opening paragraph. With `--csv` or `--show`, they go to standard error.
- There's no warning when one row of travel.csv overrides a shorter one.
- A connection may have no time to spare. Any margin belongs in the travel times.
- Any bus can run any route. Capacity, depots and drivers' hours aren't considered.
- Today's bus count may be fewer than the district runs. It's given even if today's bell times break a rule.
- In the A and B plans, a tier's time is allowed for all its schools, and is a multiple of `--step` or today's start of one of them. If no such time is allowed for all, it's the first minute that is. The same goes for an exempt school by itself, and without `--tiers` for each group and each other school.
- An exempt high school is still held to the later morning in the B plans.
- Only the first kind of reason for having no plan is given: schools with no start, then groups with no start in common, then too few tiers. They're named in the order of schools.csv, with a group at its first school. A group may have just one school.
- Groups and tiers change neither today's bus count nor the warnings.
- Of the ways to chain a plan's routes onto the fewest buses, it uses one with the least driving between routes.
- An average move is shown to a tenth of a minute, and an exact half rounds up. Each figure is rounded by itself, so a row of the cost table may not add up as printed.
- Where several sets of routes would do as a peak, just one is named.
- The B plans count as A plans too, and an A plan whose high schools start late enough counts as a B plan. So an A plan may have a time that's only the first allowed minute in a B plan, such as 8:32, since rule 11 comes first. A tier keeps such a time even if its high schools go back to today's start.
- If a group's schools start at different times today, going back means to any of those times that's less change for the group as a whole.
- The cost table compares the A and B plans at the fewest buses, and within the number of drivers. If either didn't try every combination, a line below it says that the costs come from a search. Another `--effort` or `--plans` may then find better or worse plans.
- A proposal that breaks rule 4, 5 or 15 gets no P1, even if the start at fault is today's, from a blank cell. Its section lists all that's broken in place of the table: schools, then groups, each in the order of schools.csv, and then the count of tiers. With `--csv` or `--show P1`, those lines go to standard error. The run still exits with 0, except that `--show P1` exits with 2, as it does if there's no proposal. Unlike the message for any other plan that isn't there, its message lists no plans.
- A proposal isn't held to `--high-school-start` or `--drivers`. One that only repeats today's starts is still a proposal. If there are no A plans, nothing is said of it.
- In the CSV, a plan's routes are followed by a row for each school that has none, moved or not, in the order of schools.csv. It has only `plan`, `school`, `first_bell` and `last_bell`.
- The CSV writes names such as 007 or 3-4 unmarked, though a spreadsheet may change them. It has no byte-order mark.
- A school needs at least one student, and a route at least one minute. A school day or a route that could run past midnight is refused as a mistake, and that goes for a proposed start too.
- Names are matched exactly, apart from spaces of any kind at either end. That goes for groups too, apart from rule 19, and `exempt` may be in any case. Only the first two spellings that clash are named.
- Cells may be separated by commas, semicolons, tabs or bars. Blank rows are skipped, and no final line break is needed. A file is refused if it has a needed column, `tier_group` or `proposed_start` twice, or a row with more or fewer cells than headings.
- One of the three files is refused if it links out of its folder.
