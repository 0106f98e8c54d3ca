# Notes

## Open questions about the spec

None.

## Rules that must always hold

1. A finished draw keeps every condition, whoever wins the play-offs, and with its newcomers too.
   Every group has exactly one team from each pot. Every host is in its own group, and every
   restricted team in one of its groups. No group, day, half or quarter breaks a limit on a region or
   a set, paired teams are apart, and no group holds two distant pairs.
2. The draw never gets stuck: after each placement, there's a way to place all the other teams.
3. A team goes to the first group that it can. A group is only skipped if no draw could finish with
   the team there, and every skipped group gets a true reason.
4. A team that has been placed is never moved.
5. If the check runs out of time, the draw stops and says so. It never guesses, and never gives up
   before its time limit.
6. The same tournament, with the same seed or the same order, always gives the same groups. A
   replacement never changes another team's group.
7. An explanation blames no rule needlessly, unless it says that time ran out. It says so exactly when
   there was no time to try one of its rules, even if they were all needed or there's just one, and
   that doesn't stop the draw.

## Other rules that a user would notice

### The tournament

- A host's position is a group. The draw gives out no seats such as A1 to A4.
- Hosts that break a condition make the draw impossible, as when one is outside its restriction, or
  they put two distant pairs in a group.
- A group's one day stands for its place in the broadcast schedule, however often it plays.
- A half needn't hold two quarters.
- A play-off winner counts fully toward a set that names it. A newcomer that lists several regions
  counts as a play-off winner does.
- Two distant pairs count as two whether or not they share a team. A pair that's given on several
  lines, either way round, counts once.
- If a tournament has regions, every team needs one. If it has none, a team can't be named "Korea
  (South)". Otherwise a forgotten region, or forgotten region lines, would dodge the limits.
- Names also match by Turkish capitals, so TÜRKİYE is Türkiye. Accents count, so Curacao isn't Curaçao.
- Blank lines are ignored, in an order too, and so are an order's lines that begin with #.

### The draw

- Hosts are placed before any team is drawn, and naming one in an order changes nothing. Any other
  team waits its turn, even if it's restricted to one group.
- A seeded draw empties the pots in the file's order, and depends on the order of the teams in each.
  Each pot is shuffled fairly, but as in real draws, not every set of groups is equally likely.
- A live draw needn't empty one pot before it starts the next.
- An order is read to its end, and an unknown or repeated name stops the draw. At a terminal the name
  is asked for again, and the last team ends the draw. If the rest of an order can't be read, that
  counts as a mistake there.
- If a draw that has started stops by itself, or by Ctrl-D at a terminal, the groups so far are
  printed, with - for an empty place. Ctrl-C doesn't print them.
- The first check, that the rules allow a draw, has a time limit of its own. A team's time also has to
  cover explaining its dead ends, and its group is announced after that. Waiting for the next name of
  a live draw doesn't count.
- The limits are checked with all the newcomers in place, so one replacement can make room for
  another.

### Explanations

- Rules come in this order: pot, restrictions, regions, limit lines, pairings and long trips, and
  within a kind as in the file. A dead end lists its rules in that order. A group that several rules
  bar is explained by the first, and so are newcomers that would break several limits.
- A reason lists a pairing's or a set's teams, and a restriction's groups, as their line does.
- A skip for long trips names each team in the group that would be on one, even with another team
  than the one that was drawn, in the order of the pots.
- The lines under a dead end go by the pots and the rules that it names, and by no other rule. For a
  minimum, they give each group, day, half or quarter that's short by its bare name, and say how many
  teams it lacks and who could go there. They also say which of those teams share a pot, if they have
  too few groups there for all of them to go, and too few to make up what it lacks.
