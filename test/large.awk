# Prints a tournament of 192 teams, far more than any real draw has. Team T2-5 is in pot 2, and every
# group needs exactly one team from each region.
BEGIN {
  printf "groups: G0"
  for (group = 1; group < 32; group++) printf ", G%d", group
  print "\nregion R0, R1, R2, R3, R4, R5: exactly 1"
  for (pot = 0; pot < 6; pot++) {
    print "pot " pot ":"
    for (group = 0; group < 32; group++) print "T" pot "-" group " (R" (pot + group * group) % 6 ")"
  }
}
