# Notes

## Open questions about the spec
- **Is a route one run, or a morning run and an afternoon run together?** One run. A neighborhood's morning and afternoon runs are two routes, and may go to different buses.
- **What if a travel time isn't given?** No bus makes that trip, and the report says how many are missing. With `--csv` or `--show`, that goes to standard error. From a morning route to an afternoon one, two hours are assumed to be enough.
- **What is the earliest permitted pickup?** The spec gives no time, so the user has to, and it's the same for every school.
- **How are "changes for families" measured?** As student-minutes: each school's students, times how far its start moves from today's. Earlier and later count the same.
- **How late is a "later high school morning"?** 8:30 or later, unless the user asks about other times.
- **What if a high school's allowed range ends before that?** The range wins. The report says which school is in the way, and offers no plans for that time.
- **Should the cost of later mornings ever read as a saving?** The cost table's first row can: -136 buses in a made-up city. Moving the high schools happens to stagger them, though an A plan saves as many buses with far less change. The row could compare plans of equal change instead, or go.
- **Should the report say when the assumed midday trip costs a bus?** It doesn't. A route that ends at 8:50 and one that begins at 10:45 get two buses unless a time is listed. It could warn of those pairs as it does of missing times.
- **Should the CSV have a school that has no routes?** It doesn't, even if a plan moves its bells. The report and `--show` have it. It could get a row with no route.
- **Should the CSV stop a spreadsheet from changing names such as 007 or 3-4?** It doesn't. A ' before each would, but other programs would see the mark.
- **May one of the three files be a link to another folder?** No, it's refused. Allowing it would let scenarios share a travel.csv, and let a district's folder point at any file.

## Rules that must always hold
1. Every route is run by exactly one bus.
2. A bus has time to get to each route from its previous one, so it's never in two places at once.
3. Each school keeps its full day: children arrive before the first bell, and no bus leaves before the last.
4. Each school starts within its allowed range.
5. No child is picked up before the earliest permitted time.
6. In a plan for later high school mornings, no high school starts before the time that was asked about.
7. Every plan on offer is a real trade: one that asks more of families needs fewer buses.
8. A plan's bus count, and today's, is the fewest that its bell times allow.
9. No bus can run two routes of the same peak, even with others in between.
10. A district gets A plans whenever some plan could keep the rules. The same goes for B plans, if it has a high school.
11. The A plans never do worse than the B plans at the fewest buses, or within the number of drivers.

## Other rules
- A route's times follow from its school's bells. A bus may wait between routes, but doesn't drop children off earlier or collect them later to make a connection.
- A travel time counts as missing between any two schools' routes of the same period, and from an afternoon route to a morning one that could come after it.
- A connection may have no time to spare. Any margin belongs in the travel times.
- Any bus can run any route. Capacity, depots and drivers' hours aren't considered.
- Today's bus count may be fewer than the district runs. It's given even if today's bell times break a rule.
- Today's start is always a choice if it's allowed, even if it isn't a multiple of `--step`. A school with no other choice starts at its first allowed minute.
- Of the ways to chain a plan's routes onto the fewest buses, it uses one with the least driving between routes.
- An average move is shown to a tenth of a minute, and an exact half rounds up.
- Where several sets of routes would do as a peak, just one is named.
- The B plans count as A plans too, and an A plan whose high schools start late enough counts as a B plan.
- A school needs at least one student, and a route at least one minute. A school day or a route that could run past midnight is refused as a mistake.
- Names are matched exactly, apart from spaces of any kind at either end.
- Cells may be separated by commas, semicolons, tabs or bars. Blank rows are skipped. A file is refused if it has a needed column twice, or a row with more or fewer cells than headings.
