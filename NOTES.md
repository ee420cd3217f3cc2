# Notes

## Open questions about the spec
- **Is a route one run, or a morning run and an afternoon run together?** One run. A neighborhood's morning and afternoon runs are two routes, and may go to different buses.
- **How are "changes for families" measured?** As student-minutes: each school's students, times how far its start moves from today's. Earlier and later count the same.
- **How late is a "later high school morning"?** 8:30 or later, unless the user asks about other times.
- **What if a high school's allowed range ends before that?** The range wins. The report says which school is in the way, and offers no plans for that time.

## Rules that must always hold
1. Every route is run by exactly one bus.
2. A bus has time to get to each route from its previous one, so it's never in two places at once.
3. Each school keeps its full day: children arrive before the first bell, and no bus leaves before the last.
4. Each school starts within its allowed range.
5. No child is picked up before the earliest permitted time.
6. In a plan for later high school mornings, no high school starts before the time that was asked about.
7. Every plan on offer is a real trade: one that asks more of families needs fewer buses.
