# Notes

## Open questions about the spec

None.

## Rules that must always hold

1. Every group ends up with exactly one team from each pot.
2. A finished draw keeps every condition, whoever wins the play-offs. Every host is in its own group,
   and every restricted team in one of its groups. No group, day, half or quarter breaks a limit on
   a region or a set, paired teams are apart, and no group holds two distant pairs. That goes for
   a table with newcomers too.
3. The draw never gets stuck: after each placement, there's a way to place all the other teams.
4. A team goes to the first group that it can. A group is only skipped if no draw could finish with
   the team there, and every skipped group gets a true reason.
5. A team that has been placed is never moved.
6. If the check runs out of time, the draw stops and says so. It never guesses, and never gives up
   before its time limit.
7. The same tournament, with the same seed or the same order, always gives the same groups.
8. A replacement never changes another team's group, for any seed or order.
9. An explanation blames no rule needlessly, unless it says that time ran out. It says so only if
   time did run out before its rules were narrowed down.

## Other rules that a user would notice

- A host's position is a group. The draw gives out no seats such as A1 to A4.
- A group's one day stands for its place in the broadcast schedule, however often it plays.
- A half needn't hold two quarters, so long as each quarter lies within one half.
- A play-off winner counts toward the maximum of each of its regions and toward no region's minimum,
  so the limits hold whoever wins. It counts fully toward a set that names it.
- A restricted team waits its turn, even if it has just one group. A host outside its groups makes
  the draw impossible, and so do hosts that put two distant pairs in a group.
- Two distant pairs count as two whether or not they share a team. A pair that's given on several
  lines, either way round, counts once.
- A team can't be named "Korea (South)" in a tournament without regions. Otherwise a file whose
  region lines were left out would be drawn with no limits.
- If a tournament has regions, every team needs one, so that a forgotten region can't dodge a limit.
- Hosts are placed before any team is drawn. Naming one in an order changes nothing.
- A seeded draw empties the pots in the file's order, and depends on the order of the teams in each.
  Each pot is shuffled fairly, but as in real draws, not every set of groups is equally likely.
- A live draw needn't empty one pot before it starts the next.
- In an order, an unknown or repeated name stops the draw. At a terminal it's asked for again.
- Names also match by Turkish capitals, so TÜRKİYE is Türkiye. Accents count, so Curacao isn't Curaçao.
- Blank lines, and lines that begin with #, are ignored in both kinds of file.
- An order is read to its end, except at a terminal, where the last team ends the draw.
- If a draw that has started stops by itself, the groups so far are printed, with - for an empty place.
- Ctrl-C doesn't print the groups so far. At a terminal, Ctrl-D stops and prints them.
- A group that several rules bar is explained by the first of: pot, restriction, regions, limit
  lines, pairings, long trips, and within a kind by the file's order. A dead end lists its rules in
  that order too. All the long trips together are one rule.
- A reason lists a pairing's or a set's teams, and a restriction's groups, as their line does.
- A skip for long trips names each team in the group that would be on one, even with another team
  than the one that was drawn, in the order of the pots.
- The first check, that the rules allow a draw, has a time limit of its own. Waiting for the next
  name of a live draw doesn't count.
- Explaining a dead end uses what's left of that team's time, and the team's group is announced
  after it. If that isn't enough, the explanation says so and the draw goes on. It says so even if
  the rules that it had no time to try were all needed, or there's just one.
- The lines under a dead end go by the pots and the rules that it names, and by no other rule. For a
  minimum, they say how many teams each group, day, half or quarter lacks, and who could go there.
  They also say which of those teams share a pot, if they have too few groups there for all of them
  to go, and too few to make up what it lacks.
- A shortage names a day, half or quarter by its bare name, as it does a group: "Friday would still
  need a team from Winter".
- If every team is placed and the rest of the order can't be read, nobody is replaced, and the
  message says so as it does for a mistake there.
- A newcomer may list several regions, and then counts as a play-off winner does.
- The limits are checked with all the newcomers in place, so one replacement can make room for
  another. If several limits would break, the message names the first, in the order used for skips.
