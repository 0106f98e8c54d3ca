// Tournaments and orders that the tests of several rules start from.

pub const cup = """
  groups: A, B, C
  region Europe, Asia, Africa: at most 1
  region America: no limit
  pot 1:
    Brazil (America)
    Japan (Asia)
    Spain (Europe)
  pot 2:
    Chile (America)
    Ghana (Africa)
    Iran (Asia)
  """

pub const live_order = "Spain\nBrazil\nJapan\n\n# Pot 2\n  chile \nGhana\nIran\n"

pub const pairings = """

  host Japan: A
  host Brazil: B
  host Spain: C
  day Monday: A, C
  day Friday: B
  half Top: A
  half Bottom: B, C
  different days: Chile, Spain
  opposite halves: Ghana, Brazil
  """

pub const one_pot = "groups: A, B, C\npot 1:\n  Spain\n  France\n  England\n"

pub const yugoslavia = "groups: A, B\npot 1:\n  Yugoslavia\n  Sweden\nreplace Yugoslavia: Denmark\n"
