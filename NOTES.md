# Notes

## Open questions about the spec
There are none.

## Rules that must always hold
1. Every route is run by exactly one bus, which has time to get there from its previous route, and so is never in two places at once.
2. Each school keeps its full day: children arrive before the first bell, and no bus leaves before the last.
3. Each school starts within its allowed range, and no child is picked up before the earliest permitted time.
4. No plan has more tiers than were asked for, or splits a group.
5. In a B plan, no high school starts before the time that was asked about.
6. A plan's bus count, and today's, is the fewest that its bell times allow.
7. No bus can run two routes of the same peak, even with others in between.
8. Every A or B plan on offer is a real trade: one that asks more of families needs fewer buses.
9. A district gets A plans whenever some starts, at any minute, could keep the rules. The same goes for B plans, if it has a high school. The reason that's given for having none is true.
10. The A plans never do worse than the B plans at the fewest buses, or within the number of drivers, so no figure in the cost table's Cost column is negative.
11. In an A or B plan, no moved school or group could go back to today's start by itself, keeping that plan's rules, without needing more buses. Those rules include the one on a tier's time, so a school stays if its leaving would put its tier at a minute that the tier may no longer have.
12. P1 has exactly the starts that were proposed, and is the same plan in the report, in the CSV and with `--show P1`. It's left out only if its starts break a rule, and the reasons that are given are true.
13. A proposal never changes an A or B plan, or the cost of later mornings.
14. The assumed midday time never costs a bus without a warning.
15. Every plan in the CSV gives the bells of every school.
16. No plan is offered for a district with two group names that differ only in the case of the letters A to Z.

## Other rules
### Buses
- Any bus can run any route, so a neighborhood's morning and afternoon runs may go to different buses. Capacity, depots and drivers' hours aren't considered.
- A route's times follow from its school's bells. A bus may wait between routes, but doesn't drop children off earlier or collect them later to make a connection.
- A connection may have no time to spare. Any margin belongs in the travel times.
- Of the ways to chain a plan's routes onto the fewest buses, it uses one with the least driving between routes.
- Today's bus count may be fewer than the district runs. It's given even if today's bell times break a rule.
- Where several sets of routes would do as a peak, just one is named.

### The A and B plans
- Change for families is measured from today's starts, and earlier and later count the same. An average move is shown to a tenth of a minute, and an exact half rounds up.
- The rule on a tier's time also goes for an exempt school by itself, and without `--tiers` for each group and each other school.
- The B plans count as A plans too, and an A plan whose high schools start late enough counts as a B plan. So an A plan may have a time that's only the first allowed minute in a B plan, such as 8:32, since rule 10 comes first. A tier keeps such a time even if its high schools go back to today's start.
- If a group's schools start at different times today, going back means to any of those times that's less change for the group as a whole.
- A reason for having no plan names schools and groups in the order of schools.csv, with a group at its first school.

### A proposal
- A proposal that breaks rule 3 or 4 gets no P1, even if the start at fault is today's, from a blank cell. Its section lists schools, then groups, each in the order of schools.csv, and then the count of tiers. With `--csv` or `--show P1`, those lines go to standard error.
- Such a run still exits with 0, except that `--show P1` exits with 2, as it does if there's no proposal. Unlike the message for any other plan that isn't there, its message lists no plans.
- A proposal isn't held to `--high-school-start` or `--drivers`. One that only repeats today's starts is still a proposal. If there are no A plans, nothing is said of it.

### Warnings
- A travel time counts as missing between any two schools' routes of the same period, and from an afternoon route to a morning one that could come after it.
- The midday warning counts each morning route and afternoon route with no listed time, if at some starts the second would begin when the first ends or later, but less than `--midday-travel` minutes later. A school's starts here are today's and every minute of its allowed range, and two routes of one school share a start. Its example is the first such morning route in routes.csv, with its first such afternoon route.
- The warning of missing travel times and then the midday one end the report's opening paragraph. With `--csv` or `--show`, they go to standard error.

### Files
- A school needs at least one student, and a route at least one minute. A school day or a route that could run past midnight is refused as a mistake, and that goes for a proposed start too.
- Names of schools, routes and groups are matched exactly, apart from spaces of any kind at either end, but `exempt` may be in any case. A group may have just one school. Under rule 16, only the first two spellings that clash are named.
- Cells may be separated by commas, semicolons, tabs or bars. Blank rows are skipped, and no final line break is needed. A file is refused if it has a needed column, `tier_group` or `proposed_start` twice, or a row with more or fewer cells than headings, or if it links out of its folder.
- With `--csv`, a plan's routes are followed by a row for each school that has none, moved or not, in the order of schools.csv. It has only `plan`, `school`, `first_bell` and `last_bell`.
- The CSV writes names such as 007 or 3-4 unmarked, though a spreadsheet may change them. It has no byte-order mark.
