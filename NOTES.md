# Notes

## Open questions about the spec

- **Is a host's "position" a group, or a numbered seat in a group?** It's taken to be a group. A
  group's teams are listed by pot, and the draw gives out no seats such as A1 to A4.
- **Does a regional limit have a minimum?** It may, since the World Cup wants one or two European
  teams in each group.
- **What does a group's "day" mean, when a group plays on several?** Each group is on exactly one
  day, which stands for its place in the broadcast schedule.
- **Must a live draw empty one pot before it starts the next?** No. Real draws take the pots in
  different orders, so the teams may come in any order.

## Rules that must always hold

1. Every group ends up with exactly one team from each pot.
2. No group breaks a regional limit, every host is in its own group, and paired teams are on
   different days or in opposite halves.
3. The draw never gets stuck: after each placement, there's a way to place all the other teams.
4. A team goes to the first group that it can. A group is only skipped if no draw could finish with
   the team there, and every skipped group gets a true reason.
5. A team that has been placed is never moved.
6. If the check runs out of time, the draw stops and says so. It never guesses.
7. The same tournament, with the same seed or the same order, always gives the same groups.
