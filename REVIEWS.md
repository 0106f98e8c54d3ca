# Reviews

## 2027-01-08, of e9089d9

**No bug found.**

### What was tried

- 4,000 small tournaments with every kind of line, against a brute-force model written for this
  review. The refusals, groups, skipped groups, replacements and tables all agreed.
- 10,500 tournaments of 12 to 64 teams, most of them like a World Cup, a qualifier or a club cup,
  with extra conditions. They were drawn from seeds, with replacements, and from live orders with the
  pots in turn, reversed or mixed. Every finished draw kept its conditions, and none was stopped by a
  time limit of 3 or 5 seconds.
- Size: 256 teams with few rules took up to 7 seconds, and 512 with none took 32.
- Odd text: byte order marks, CRLF, no-break spaces, Turkish i's, flags, brackets, other encodings, a
  file given twice, swapped and chained replacements, and huge limits, seeds and time limits.
- A terminal, with typos, repeats, Ctrl-C and Ctrl-D. Links, pipes, a full disk, an order cut short,
  and the program piped into itself.

### For the owner to decide

README.md or NOTES.md allows each of these, but each could hurt a user.

1. **A newcomer can't bring a clash of its own, and nothing warns of one.** Add
   `replace Latvia: Russia` to examples/european-qualifying.txt. With `--seed 2`, Russia joins Ukraine
   in group A, and the exit code is 0. Adding `different groups: Russia, Ukraine` is refused, since
   other lines don't know the newcomer. The same goes for its winter venues and long trips. The ticket
   asks for this, so organizers have to check those by hand.
2. **One newcomer that breaks a limit holds back all the others, and the limit can't be waived.** This
   is the first question in NOTES.md, and it's common when the region changes. On the World Cup
   example, `replace Iran: Italy (UEFA)` was refused for 38 of the seeds 1 to 200 (seed 2 is one), and
   `replace Iran: Nigeria (CAF)` for 164. Organizers who accept such a team can't print their groups.
3. **An explanation that's cut short blames rules that play no part, and doesn't say so.** Give the
   World Cup example six days of two groups (A and B, C and D, and so on). Keep Japan, Morocco, Norway,
   Egypt, Ghana, Croatia and Uruguay on different days, with a line for each of the 21 pairs. The
   refusal is right, but takes the whole 30 seconds, and begins by blaming every regional limit and
   both pairings by half. With the seven on one line, it comes at once and names just that line.
4. **A mistake after an order's last team cancels the replacements.** This is the second question in
   NOTES.md. The table is complete but has the old names, and the message names only the bad line.

Two small things are accepted without a word. A group's name may have a colon, which README.md says
that names can't. And a comment at the end of a line can become part of a name, as in
`replace Yugoslavia: Denmark # late entry`. Both show in the table.

## 2027-01-08, of 19d5cf5

**One bug found.** This review looked where the one above didn't, mostly at tight conditions.

### Bug: long trips between two regions can stall a World Cup draw for minutes

Take the World Cup example, and make each of its eight Asian teams far from each European team. This
comes down to "a group with an Asian team has just one from Europe".

    cup=examples/world-cup-2026.txt
    teams() { sed -n "s/^  \(.*\) ($1)\$/\1/p" $cup; }
    far_from_europe() {
      cat $cup
      teams $1 | sed "s/.*/long trip &: $(teams UEFA | paste -sd,)/"
    }
    far_from_europe AFC > tmp/asia.txt
    tmp/main tmp/asia.txt --seed 91

- **The right answer** is a complete draw, in which Colombia, the 13th team drawn, skips D as a dead
  end and goes to E. A plain Python search, which treats teams of the same pot and regions as alike,
  found that and placed all the later teams in 12 seconds. The program accepts its groups as valid.
- **The program** places 12 teams, and stops with exit code 3: "ran out of time (30s) while checking
  where Colombia can go". It advises a longer limit, but `--time-limit 9m` stops at the same team.
  Seeds 223, 236, 346 and 433 also stop in pot 2 after 30 seconds, which makes 5 of the seeds 1 to
  500. The others finish within seconds, so a rehearsal is unlikely to warn the organizers, and a live
  draw would be left half done.

A tournament that has no draw can stall too, as with `far_from_europe CAF` and `--seed 1`.

- **The right answer** is exit code 1. The 16 European teams go one or two to a group, so four groups
  have two, and can't take an African team. That leaves eight groups for nine African teams.
- **The program** ends with exit code 3, "while checking that the rules allow a draw", even with
  `--time-limit 9m`.

No answer was wrong, and the stop is announced as SPEC.md asks. README.md does warn that a contrived
tournament with interlocking long trips can run out of time. But this is its own 48-team example with
one plain travel rule, and it takes minutes where seconds would do.

### What else was tried

- 2,200 tournaments in eleven families, with a time limit of 2 seconds. None crashed.
  - None of these ran out of time: club cups with pairings by both day and half, webs of such
    pairings, two to four groups of up to 16 teams, regions spread evenly over halves, quarters and
    days, and the qualifying example with long trips by real distances of 1,600 to 4,000 km.
  - Of 200 World Cups with long trips between one to four pairs of regions, 67 ran out of time. So did
    5 of 600 other tournaments with many long trips.
- 120 seeded draws with special conditions were replayed as live orders, cut short, and given time
  limits of 2 ms or less. Each put its teams in the same groups as far as it got.
- Tabs, doubled and invisible spaces, bare carriage returns, empty names, a draw of hosts alone, two
  newcomers in one group, closed input and output, and a tournament and order on the same pipe.

### For the owner to decide

The four points above still stand, and the third is easier to meet than it looked. Make just Australia,
New Zealand, Japan and South Korea far from the World Cup's 16 European and nine African teams. The
refusal is right, but takes the whole 30 seconds and blames all eleven rules. Given the time, it takes
4 minutes 41 seconds, and names the three that matter.
