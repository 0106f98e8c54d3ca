# draw

Draws national teams into tournament groups. Each group gets one team from each pot. A drawn team
enters the first group that's legal and still lets the draw finish, and every group that it skips
is explained.

## Running it

Build it with `stet build`, which writes the program to tmp/main.

    tmp/main examples/world-cup-2026.txt --seed 2026                # a random draw
    tmp/main examples/european-qualifying.txt --seed 1              # one with special conditions
    tmp/main examples/small.txt --order examples/small-order.txt    # the order of a live draw
    tmp/main examples/small.txt --order -                           # type each team as it's drawn

A seed is a number from 0 to 2^64 - 1. An order has one team's name on each line. The third
command's output ends like this:

    Ghana (pot 2, Africa) goes to group C.
      Skipped A: already filled from pot 2.
      Skipped B: the draw couldn't finish with at most 1 from Asia in a group.
        Iran would have no group left.
    Iran (pot 2, Asia) goes to group B.
      Skipped A: already filled from pot 2.

    Group  Pot 1   Pot 2
    A      Spain   Chile
    B      Brazil  Iran
    C      Japan   Ghana

The look-ahead has 30 seconds for each team, which `--time-limit 5m` changes. If it runs out, the
draw stops and says so, and running it again with more time gives the same groups up to there. If it
runs out while a refusal or a dead end is being explained, the explanation ends with "Time ran out,
so some of these rules may play no part."

A whole World Cup or qualifying draw takes a few hundredths of a second. With long trips between
whole regions, a World Cup is drawn or refused in a second or two at most. A draw of 256 teams can
take a minute, or several with hundreds of special conditions. These kinds of tournament may still
run out of time:

- One with hundreds of long trips that go team by team, so that few teams are far from the same
  others, and that leave few ways to fill a group. A World Cup like that can take seconds for a team,
  and one with more pots or groups can take minutes.
- One far larger than a World Cup, whose long trips and limits only just allow a draw, or only just
  don't.
- One with many interlocking pairings, such as a line for each pair among seven teams that have to
  play on six different days.
- One with dozens of play-off winners.

| Exit code | Meaning |
|-|-|
| 0 | The draw is complete. |
| 1 | The rules allow no draw. |
| 2 | The command line, the tournament or the order has a mistake, or can't be read. Or a newcomer would break a limit. |
| 3 | The look-ahead ran out of time. |
| 4 | The order ended before every team was drawn. |
| 5 | The output couldn't be written. |

## The tournament file

    # Teams try the groups in this order.
    groups: A, B

    # How many teams from a region each group takes: "at most 1", "at least 1", "exactly 1",
    # "1 to 2" or "no limit".
    region Europe: 1 to 2
    region Africa, Asia: at most 1

    # A pot has a team for each group. A play-off winner lists every region that it may come from.
    pot 1:
      Spain (Europe)
      Japan (Asia)
    pot 2:
      Italy (Europe)
      Play-off winner (Africa, Asia)

    host Spain: A

    # Days and halves are optional. If they're given, each group is in exactly one.
    day Friday: A
    day Saturday: B
    half Top: A
    half Bottom: B

    # No two teams on one of these lines share a day, or a half.
    different days: Spain, Italy
    opposite halves: Spain, Japan

A name has to be introduced above the lines that use it. Names match whatever their case, and can't
contain commas or colons. The brackets that end a team's line always hold its regions, so any brackets
in a region's name have to come in pairs.

A comment needs a line of its own, which begins with #. Any other line is refused if it has a # that
stands alone, with a space or tab before it, and a space, a tab or the line's end after it. So
"Winner #1" is a name.

### Special conditions

These lines are optional too. They get the same look-ahead and explanations as the others.

    # A clash. No two of these teams share a group.
    different groups: Spain, Gibraltar

    # If there are quarters, there are four. Each group is in one, and each lies within one half.
    quarter Q1: A, B
    quarter Q2: C, D
    quarter Q3: E, F
    quarter Q4: G, H
    different quarters: Spain, France

    # A restriction. A team has one at most, and still waits its turn.
    only Spain: B, C

    # Sets may overlap. Each needs a limit line, and a name that no other set or region has.
    set Winter: Norway, Finland, Iceland

    # A limit on a set or a region, per group, day, half or quarter, in any of a region's five forms.
    # All the limits on a name hold, besides a region's own.
    limit Winter per group: at most 2
    limit Europe per quarter: 3 to 4

    # Kazakhstan makes a distant pair with each of these. A group holds one distant pair at most.
    long trip Kazakhstan: Portugal, Iceland

A limit or a pairing on days, halves or quarters has to be below a line that gives them.

### Replacing a team after the draw

When a play-off has been won, or a team withdraws, add a line like this and run the draw again with
the same seed or order. Don't edit the pot, since that can change the groups.

    replace FIFA play-off 1: DR Congo (CAF)

It names a team from above, which may be a host, and then the newcomer, written as a team in a pot
is. A team can be replaced once, and a newcomer needs a name that no team or other newcomer has. The
newcomer takes the old team's place, and stands for it in sets, pairings, restrictions and long
trips. Other lines, and the order of a live draw, go on using the old name.

The draw runs and is told under the old names. Once it's complete, each replacement is announced in
the file's order, and the table shows the newcomers. A draw that stops early replaces nobody. Nor
does one whose order has a mistake after the last team, and then the message ends with "No team has
been replaced."

    DR Congo (pot 4, CAF) replaces FIFA play-off 1 in group J.

The regional limits still hold, and no team is moved to make room. So if the newcomers together would
break a limit, none of them is brought in, and there's no way to waive it. The table has the old
names, the exit code is 2, and the message says why:

    draw: Nigeria can't replace Iran: group A would have Nigeria and Algeria, and the rule is at most 1 from CAF in a group. No team has been replaced.

**A newcomer's own clashes, sets and long trips aren't checked.** It only has the old team's, and no
line can give it others. So check by hand that it may play the teams in its group.

## What's proved, and what's tested

A *valid draw* has every host in its group, every restricted team in one of its groups, and one team
from each pot in each group. Paired teams are in different groups, days, halves or quarters, no group
holds two distant pairs, and every limit on a region or a set is kept whoever wins the play-offs.

These are proved for every tournament, once its file has been read, and for every order of teams:

- The draw follows all of the tournament's rules and hosts, and no others. A play-off winner counts
  toward the maximum of each of its regions and toward no region's minimum, which is exactly what it
  takes to keep the limits whoever wins.
- The draw never gets stuck. From its start and after each placement, it can still become a valid
  draw, and if the command succeeds, it is one. Each way to finish that the look-ahead finds is checked
  against the rules, and that check is proved right.
- A team goes to the first group that it can. No valid draw could have had it in an earlier one,
  given the teams already placed.
- A tournament is only called impossible if it has no valid draw.
- Placing a team moves no other.
- The draw only stops for lack of time once the whole time limit has passed. That team isn't placed,
  nor is any later one, and the command doesn't succeed.
- Given unlimited time, the look-ahead would neither give up nor go on forever.
- Each skipped group has a true reason. Either a rule keeps the team out of it, or it's a *dead end*:
  no draw could finish with the team there.
- The rules picked to explain a dead end are enough to cause it, given the pots and the teams already
  placed. None of them could be left out, unless they're marked as cut short, which only happens if
  time runs out while they're being picked. All the long trips count as one rule.
- The draw takes no account of replacements, so in a given order each team gets the same group with
  or without them. That reading a replace line changes nothing else in the tournament is only tested.
- Replacements are made only once the draw is complete, and move nobody. Each newcomer has its old
  team's place, and every other team keeps its name and regions.
- The groups with their newcomers are a valid draw too. That's checked on every run, by a check
  that's proved right, and it refuses only newcomers that would break a rule. It refuses none if each
  newcomer comes only from regions that its old team listed.

The proofs end where the results are put into words. They don't rule out a crash, or say that an
answer comes soon. So these are only tested:

- Reading the files, the wording, the lines under a dead end, the table and the exit codes. On 11,000
  small tournaments, each line that's printed is compared with a model that lists every draw. That
  includes which rule a reason names first, and the teams, day, half or quarter that it names.
- That the explanation printed for a dead end is the one for that team and group, that picking its
  rules gets the rest of the team's time, and that it says "Time ran out" just when they're marked
  as cut short.
- That the look-ahead does stop at its time limit, and what's printed then. Small draws are made to
  run out of time at one step after another, and compared with the same model.
- That the look-ahead answers in good time, and that nothing crashes. That includes World Cups with
  long trips between one to four pairs of regions, and `slow/long_trips.sh` draws one from 500 seeds.
- That teams are placed in the order that was given. That a seed draws each team once and always in
  the same order, with or without replace lines, and that in a small draw all orders are about equally
  likely.

## The code

src/tournament.stet reads a tournament and turns it into rules, and src/tournament_spec.stet says
what a valid draw of it is. src/rules.stet and src/trips.stet define the rules, and src/draw.stet
places a team. src/search.stet looks ahead, guided by src/shares.stet, and src/prices.stet rules out
dead ends by counting, which src/trip_limits.stet extends to long trips. If that isn't enough, both
go by the lineups that a group could have, from src/lineups.stet. src/blame.stet and src/report.stet
explain the skips, and src/audit.tests checks what they print. src/replacements_proof.stet says what
it means to replace teams.
