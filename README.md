# draw

This command draws national teams into the groups of a tournament. Its organizers list the pots and
the conditions, such as how many teams from one region a group may have. The teams then come out of
the pots one at a time, either at random or as they're called at a live draw.

Each group gets one team from each pot. A drawn team enters the first group that keeps the conditions
and still leaves a place for every later team, so the draw never gets stuck and no team is ever moved.
Every group that a team skips is explained.

## A first draw

The file examples/small.txt describes a tournament of six teams. Spain is the host, no group may have
two teams from Asia, and Brazil and Japan have to play on different days.

    groups: A, B, C

    region Europe: at most 2
    region Africa, America, Asia: at most 1

    pot 1:
      Spain (Europe)
      Brazil (America)
      Japan (Asia)

    pot 2:
      Chile (America)
      Ghana (Africa)
      Iran (Asia)

    host Spain: A

    day Friday: A, B
    day Saturday: C
    different days: Brazil, Japan

The file examples/small-order.txt has the order in which the other five teams were drawn, with one
name on each line.

    Brazil
    Japan
    Chile
    Ghana
    Iran

Build the program, which `stet build` writes to tmp/main, and give it both files.

    stet build
    tmp/main examples/small.txt --order examples/small-order.txt

It tells where each team goes, and then prints the groups.

    Spain (pot 1, Europe) is a host, in group A.
    Brazil (pot 1, America) goes to group B.
      Skipped A: already filled from pot 1.
    Japan (pot 1, Asia) goes to group C.
      Skipped A and B: already filled from pot 1.
    Chile (pot 2, America) goes to group A.
    Ghana (pot 2, Africa) goes to group C.
      Skipped A: already filled from pot 2.
      Skipped B: the draw couldn't finish with at most 1 from Asia in a group.
        Iran would have no group left.
    Iran (pot 2, Asia) goes to group B.
      Skipped A: already filled from pot 2.

    Group  Pot 1   Pot 2
    A      Spain   Chile
    B      Brazil  Iran
    C      Japan   Ghana

Ghana would break no condition in group B. But then Iran could only join Japan in group C, and both
are from Asia. The program looks ahead and sees this *dead end*, so Ghana goes to group C.

## Running a draw

At a live draw, use `--order -` and type each team's name as its ball is opened.

    tmp/main examples/small.txt --order -

For a random draw, give a seed in place of an order. A seed is any number from 0 to 2^64 - 1, and the
same seed always gives the same groups. These two examples are full-size, and the second has many
special conditions.

    tmp/main examples/world-cup-2026.txt --seed 2026
    tmp/main examples/european-qualifying.txt --seed 1

The exit code says how the draw ended.

| Exit code | Meaning |
|-|-|
| 0 | The draw is complete. |
| 1 | The rules allow no draw. |
| 2 | The command line, the tournament or the order has a mistake, or can't be read. Or a newcomer would break a limit. |
| 3 | The look-ahead ran out of time. |
| 4 | The order ended before every team was drawn. |
| 5 | The output couldn't be written. |

## The tournament file

A tournament needs its groups and its pots. The other lines here are optional.

    # Teams try the groups in this order.
    groups: A, B

    # How many teams from a region each group takes: "at most 1", "at least 1", "exactly 1",
    # "1 to 2" or "no limit".
    region Europe: 1 to 2
    region Africa, Asia: at most 1

    # A pot has a team for each group. A play-off winner lists every region that it may come from.
    pot 1:
      Spain (Europe)
      Japan (Asia)
    pot 2:
      Italy (Europe)
      Play-off winner (Africa, Asia)

    host Spain: A

    # If days or halves are given, each group is in exactly one.
    day Friday: A
    day Saturday: B
    half Top: A
    half Bottom: B

    # No two teams on one of these lines share a day, or a half.
    different days: Spain, Italy
    opposite halves: Spain, Japan

The limits have to hold whoever wins a play-off. So a play-off winner counts toward the maximum of
each region that it lists, and toward no region's minimum.

A name has to be introduced above the lines that use it. Names match whatever their case, and can't
contain commas or colons. The brackets that end a team's line always hold its regions, so any brackets
in a region's name have to come in pairs.

A comment needs a line of its own, which begins with #. Any other line is refused if it has a # that
stands alone, with a space or tab before it, and a space, a tab or the line's end after it. So
"Winner #1" is a name.

### Special conditions

These lines are optional too. They get the same look-ahead and explanations as the others.

    # A clash. No two of these teams share a group.
    different groups: Spain, Gibraltar

    # If there are quarters, there are four. Each group is in one, and each lies within one half.
    quarter Q1: A, B
    quarter Q2: C, D
    quarter Q3: E, F
    quarter Q4: G, H
    different quarters: Spain, France

    # A restriction. A team has one at most, and still waits its turn.
    only Spain: B, C

    # Sets may overlap. Each needs a limit line, and a name that no other set or region has.
    set Winter: Norway, Finland, Iceland

    # A limit on a set or a region, per group, day, half or quarter, in any of a region's five forms.
    # All the limits on a name hold, besides a region's own.
    limit Winter per group: at most 2
    limit Europe per quarter: 3 to 4

    # Kazakhstan makes a distant pair with each of these. A group holds one distant pair at most.
    long trip Kazakhstan: Portugal, Iceland

A limit or a pairing on days, halves or quarters has to be below a line that gives them.

### Replacing a team after the draw

When a play-off has been won, or a team withdraws, add a line like this and run the draw again with
the same seed or order. Don't edit the pot, since that can change the groups.

    replace FIFA play-off 1: DR Congo (CAF)

It names a team from above, which may be a host, and then the newcomer, written as a team in a pot
is. A team can be replaced once, and a newcomer needs a name that no team or other newcomer has. The
newcomer takes the old team's place, and stands for it in sets, pairings, restrictions and long
trips. Other lines, and the order of a live draw, go on using the old name.

The draw runs and is told under the old names. Once it's complete, each replacement is announced in
the file's order, and the table shows the newcomers. A draw that stops early replaces nobody. Nor
does one whose order has a mistake after the last team, and then the message ends with "No team has
been replaced."

    DR Congo (pot 4, CAF) replaces FIFA play-off 1 in group J.

The regional limits still hold, and no team is moved to make room. So if the newcomers together would
break a limit, none of them is brought in, and there's no way to waive it. The table has the old
names, the exit code is 2, and the message says why:

    draw: Nigeria can't replace Iran: group A would have Nigeria and Algeria, and the rule is at most 1 from CAF in a group. No team has been replaced.

**A newcomer's own clashes, sets and long trips aren't checked.** It only has the old team's, and no
line can give it others. So check by hand that it may play the teams in its group.

## How long a draw takes

A whole World Cup or qualifying draw takes a few hundredths of a second. With long trips between
whole regions, a World Cup is drawn or refused in a second or two at most. A draw of 256 teams can
take a minute, or several with hundreds of special conditions.

The look-ahead has 30 seconds for each team, and an option such as `--time-limit 5m` changes that. If
the time runs out, the draw stops and says so. Running it again with more time gives the same groups
up to there. If the time runs out while a refusal or a dead end is being explained, the explanation
ends with "Time ran out, so some of these rules may play no part."

These kinds of tournament may still run out of time:

- One with hundreds of long trips that go team by team, so that few teams are far from the same
  others, and that leave few ways to fill a group. A World Cup like that can take seconds for a team,
  and one with more pots or groups can take minutes.
- One far larger than a World Cup, whose long trips and limits only just allow a draw, or only just
  don't.
- One with many interlocking pairings, such as a line for each pair among seven teams that have to
  play on six different days.
- One with dozens of play-off winners.

## What's proved

A test tries some tournaments, but a proof covers them all. Once a tournament's file has been read,
the following is proved for every order of its teams.

**The groups keep every condition.** If the command succeeds, each group has one team from each pot,
and the hosts, restrictions, pairings, limits and long trips are all respected, whoever wins the
play-offs. The program adds no condition of its own.

**The draw never gets stuck.** After each team is placed, there's still a way to place all the others,
and no team is ever moved. The look-ahead's way to finish is checked each time, by a check that's
proved right. A tournament is only called impossible if no draw could keep its conditions.

**Each team goes to the first group that it can.** Every group that it skips has a true reason. Either
a rule keeps the team out, or no draw could finish with the team there.

**A dead end is blamed on the right rules.** The rules that are picked are enough to cause it, given
the pots and the teams already placed. Every one of them is needed, unless time ran out while they
were being picked. All the long trips count as one rule.

**The draw doesn't give up early.** It only stops for lack of time once the whole time limit has
passed. It then places no more teams, and the command fails. With unlimited time, the look-ahead would
neither give up nor go on forever.

**Replacing a team changes nobody's group.** A given order puts each team in the same group with or
without replacements. They wait until the draw is complete. Each newcomer then takes its old team's
place, and every other team keeps its name and regions.

**Newcomers keep the conditions too.** This is checked on every run, by a check that's proved right.
It only refuses newcomers that would break a condition, and refuses none if each comes only from
regions that its old team listed.

## What's only tested

The proofs begin after the files are read, and end before the results are put into words. They don't
rule out a crash, or say that an answer comes soon. So the following is only tested.

- The files are read correctly, and a replace line changes nothing else in the tournament.
- The wording, the lines under a dead end, the table and the exit codes are right. On 11,000 small
  tournaments, each printed line is compared with a slow model that lists every draw. That includes
  which rule a reason names first, and the teams, day, half or quarter that it names.
- The explanation that's printed for a dead end is the one for that team and group. Picking its rules
  gets the rest of the team's time, and it says "Time ran out" just when that wasn't enough.
- The look-ahead does stop at its time limit, and what's printed then is right. Small draws are made
  to run out of time at one step after another, and are compared with the same model.
- The look-ahead answers in good time, and nothing crashes. The tests include World Cups with long
  trips between one to four pairs of regions, and slow/long_trips.sh draws one from 500 seeds.
- Teams are placed in the order that was given. A seed draws each team once and always in the same
  order, with or without replace lines. In a small draw, all orders are about equally likely.

## The code

NOTES.md lists the rules that must always hold, and the smaller ones that this page leaves out. To
check a change, run `stet prove --thorough` and then `stet test --thorough --scripts`.

| In src/ | What it does |
|-|-|
| main.stet, order.stet | They run the command, and take the teams from a seed or an order. |
| tournament.stet | It holds a tournament, which tournament_file.stet reads and tournament_rules.stet turns into rules. |
| rules.stet, trips.stet | They define the rules and check them. |
| draw.stet | It places one team at a time. |
| search.stet | It looks ahead, guided by shares.stet. |
| counting.stet | It shows the search a dead end, by the counts in prices.stet. For long trips, those use trip_limits.stet and lineups.stet. |
| blame.stet | It finds the rules that cause a dead end. |
| report.stet | It puts the draw into words. |
| end_to_end/ | It tests the whole command, with a file for each kind of rule. against_model.tests compares it with model.tests, by way of audit.tests. |

The files that end in _spec.stet or _proof.stet have the terms and the lemmas that the proofs use.
Start with tournament_spec.stet, which says what a valid draw is. Those terms, model.tests and
audit.tests are kept apart from the code that they check, so that one slip can't change both.
