# Reviews

## 2027-01-08, of e9089d9

**No bug found.**

### What was tried

- 4,000 small tournaments with every kind of line, against a brute-force model written for this
  review. The refusals, groups, skipped groups, replacements and tables all agreed.
- 10,500 tournaments of 12 to 64 teams, most of them like a World Cup, a qualifier or a club cup,
  with extra conditions. They were drawn from seeds, with replacements, and from live orders with the
  pots in turn, reversed or mixed. Every finished draw kept its conditions, and none was stopped by a
  time limit of 3 or 5 seconds.
- Size: 256 teams with few rules took up to 7 seconds, and 512 with none took 32.
- Odd text: byte order marks, CRLF, no-break spaces, Turkish i's, flags, brackets, other encodings, a
  file given twice, swapped and chained replacements, and huge limits, seeds and time limits.
- A terminal, with typos, repeats, Ctrl-C and Ctrl-D. Links, pipes, a full disk, an order cut short,
  and the program piped into itself.

### For the owner to decide

README.md or NOTES.md allows each of these, but each could hurt a user.

1. **A newcomer can't bring a clash of its own, and nothing warns of one.** Add
   `replace Latvia: Russia` to examples/european-qualifying.txt. With `--seed 2`, Russia joins Ukraine
   in group A, and the exit code is 0. Adding `different groups: Russia, Ukraine` is refused, since
   other lines don't know the newcomer. The same goes for its winter venues and long trips. The ticket
   asks for this, so organizers have to check those by hand.
2. **One newcomer that breaks a limit holds back all the others, and the limit can't be waived.** This
   is the first question in NOTES.md, and it's common when the region changes. On the World Cup
   example, `replace Iran: Italy (UEFA)` was refused for 38 of the seeds 1 to 200 (seed 2 is one), and
   `replace Iran: Nigeria (CAF)` for 164. Organizers who accept such a team can't print their groups.
3. **An explanation that's cut short blames rules that play no part, and doesn't say so.** Give the
   World Cup example six days of two groups (A and B, C and D, and so on). Keep Japan, Morocco, Norway,
   Egypt, Ghana, Croatia and Uruguay on different days, with a line for each of the 21 pairs. The
   refusal is right, but takes the whole 30 seconds, and begins by blaming every regional limit and
   both pairings by half. With the seven on one line, it comes at once and names just that line.
4. **A mistake after an order's last team cancels the replacements.** This is the second question in
   NOTES.md. The table is complete but has the old names, and the message names only the bad line.

Two small things are accepted without a word. A group's name may have a colon, which README.md says
that names can't. And a comment at the end of a line can become part of a name, as in
`replace Yugoslavia: Denmark # late entry`. Both show in the table.
