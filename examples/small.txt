groups: A, B, C

region Europe: at most 2
region Africa, America, Asia: at most 1

pot 1:
  Spain (Europe)
  Brazil (America)
  Japan (Asia)

pot 2:
  Chile (America)
  Ghana (Africa)
  Iran (Asia)

host Spain: A

day Friday: A, B
day Saturday: C
different days: Brazil, Japan
