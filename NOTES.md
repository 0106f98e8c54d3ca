# Notes

## Open questions about the spec

- **Is a host's "position" a group, or a numbered seat in a group?** It's taken to be a group. A
  group's teams are listed by pot, and the draw gives out no seats such as A1 to A4.
- **Does a regional limit have a minimum?** It may, since the World Cup wants one or two European
  teams in each group.
- **What does a group's "day" mean, when a group plays on several?** Each group is on exactly one
  day, which stands for its place in the broadcast schedule.
- **Must a live draw empty one pot before it starts the next?** No. Real draws take the pots in
  different orders, so the teams may come in any order.
- **May an explanation keep a live draw waiting?** It may, for the rest of that team's time limit, so
  that it names only the rules that matter. With dozens of interlocking pairings it can use all of
  that time. The alternative is to cut it short, and sometimes blame rules that play no part.
- **Should Ctrl-C print the groups so far?** It doesn't. Every placement has been printed by then,
  and the same order gives the same groups again. At a terminal, Ctrl-D stops and prints them.
- **Can a team be named "Korea (South)" in a tournament without regions?** No, the brackets are read
  as a region, and the file is refused. Otherwise a file whose region lines were left out would be
  drawn with no limits.

## Rules that must always hold

1. Every group ends up with exactly one team from each pot.
2. No group breaks a regional limit, every host is in its own group, and paired teams are on
   different days or in opposite halves.
3. The draw never gets stuck: after each placement, there's a way to place all the other teams.
4. A team goes to the first group that it can. A group is only skipped if no draw could finish with
   the team there, and every skipped group gets a true reason.
5. A team that has been placed is never moved.
6. If the check runs out of time, the draw stops and says so. It never guesses, and never gives up
   before its time limit.
7. The same tournament, with the same seed or the same order, always gives the same groups.

## Other rules that a user would notice

- A play-off winner counts toward the maximum of each of its regions and toward no minimum, so the
  limits hold whoever wins.
- If a tournament has regions, every team needs one, so that a forgotten region can't dodge a limit.
- Hosts are placed before any team is drawn. Naming one in an order changes nothing.
- A seeded draw empties the pots in the file's order, and depends on the order of the teams in each.
  Each pot is shuffled fairly, but as in real draws, not every set of groups is equally likely.
- In an order, an unknown or repeated name stops the draw. At a terminal it's asked for again.
- Names also match by Turkish capitals, so TÜRKİYE is Türkiye. Accents count, so Curacao isn't Curaçao.
- Blank lines, and lines that begin with #, are ignored in both kinds of file.
- An order is read to its end, except at a terminal, where the last team ends the draw.
- If a draw that has started stops by itself, the groups so far are printed, with - for an empty place.
- A group that several rules bar is explained by the first: the pot, then regions, then pairings.
- The first check, that the rules allow a draw, has a time limit of its own. Waiting for the next
  name of a live draw doesn't count.
- Explaining a dead end uses what's left of that team's time, and the team's group is announced
  after it. If that isn't enough, the explanation names more rules than it needs to, and the draw
  goes on.
- The lines under a dead end go by the pots and the rules that it names, and by no other rule. For a
  minimum, they say how many teams each group lacks and who could go there. Where it lacks several,
  they also say which of those teams share a pot.
