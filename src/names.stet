// The names of one kind of thing, such as the teams. They match whatever their case.
import unicode

// Something wrong in what the organizers wrote.
pub data Mistake { message: Text }

// A colon ends a line's heading, so no heading could mention a name that had one.
pub type Name = Text where not it.has(':')

pub type Names {
  pub readonly noun: Text,
  pub readonly all: List<Name> = [],
  positions: Map<Text, Size> = Map(),
  turkish_positions: Map<Text, Size> = Map(),
}

pub fn Names.new(noun: Str) -> Names { Names { noun } }

// Returns the new name's position in `all`.
pub fn Names.add(edit self, written: Str) -> Size {
  name = unicode.trim(written)
  if name.is_empty() { fail Mistake { message: "a {@noun} needs a name" } }
  if name.has(':') {
    fail Mistake { message: "a {@noun}'s name can't have a colon" }
  }

  if name.chars.any(char => char == ',' or char.is_unsafe_to_print()) {
    fail Mistake { message: "a {@noun}'s name can't have a comma or a control character" }
  }

  @check_is_new(name)
  @positions[unicode.name_key(name)] = @all.size
  @turkish_positions[turkish_key(name)] = @all.size
  @all.push(name)
  @all.size - 1
}

// Gives a position another name, which has to be one that `add` would accept.
pub fn Names.rename(edit self, at: Size, name: Name) {
  _ = @positions.swap_remove(unicode.name_key(@all[at]))
  _ = @turkish_positions.swap_remove(turkish_key(@all[at]))
  @positions[unicode.name_key(name)] = at
  @turkish_positions[turkish_key(name)] = at
  @all[at] = name
}

pub fn Names.check_is_new(self, written: Str) {
  name = unicode.trim(written)
  if @position_of(name) is not none {
    fail Mistake { message: "there's already a {@noun} named \"{name}\"" }
  }
}

pub fn Names.find(self, written: Str) -> Size {
  @position_of(written)
    else fail Mistake { message: "no {@noun} is named \"{unicode.trim(written)}\"" }
}

pub fn Names.position_of(self, written: Str) -> Size? {
  @positions.get(unicode.name_key(written)) else @turkish_positions.get(turkish_key(written))
}

// In Turkish the capital of i is İ, as in TÜRKİYE, and I is the capital of ı.
fn turkish_key(name: Str) -> Text {
  unicode.name_key(unicode.nfc(name).replace("İ", "i").replace("I", "ı"))
}

// Looks up a list of different names, with commas between them.
pub fn Names.find_each(self, list: Str) -> List<Size> {
  var found = List<Size>()
  for name in list.split(',') {
    at = @find(name)
    if found.has(at) {
      fail Mistake { message: "{@noun} \"{@all[at]}\" is listed twice" }
    }

    found.push(at)
  }

  found
}

// Writes out the names at these positions, as in "A, B and C".
pub fn Names.list(self, positions: [Size]) -> Text {
  var text = ""
  for index, at in positions {
    if index > 0 {
      text.add(if index == positions.size - 1 { " and " } else { ", " })
    }

    text.add(@all[at])
  }

  text
}

test "a name matches whatever its case, and however its accents were typed" {
  var teams = Names("team")
  expect teams.add(" Curaçao ") == 0 and teams.add("Haiti") == 1
  expect teams.find_each("haiti, CURAC\u{327}AO") == [1, 0]
  expect teams.all == ["Curaçao", "Haiti"]
  expect teams.add("HAITI") fails Mistake { message: "there's already a team named \"HAITI\"" }
  expect teams.find("Curacao") fails Mistake { message: "no team is named \"Curacao\"" }
  expect teams.find_each("Haiti,haiti") fails Mistake { message: "team \"Haiti\" is listed twice" }
}

// Each letter with its capital. Turkish and Azerbaijani pair the i's in their own way.
const shared_letters: List<(Text, Text)> = [("k", "K"), ("ü", "Ü"), ("ß", "SS"), ("ς", "Σ")]
const english_is: List<(Text, Text)> = [("i", "I")]
const turkish_is: List<(Text, Text)> = [("i", "İ"), ("i", "I\u{307}"), ("ı", "I")]

test "a name is the same in any mix of its language's cases" (picks: List<(u8, Bool, Bool)>) {
  letters = shared_letters + each(english_is, turkish_is)
  var listed = "x", typed = "X"
  for (pick, is_listed_capital, is_typed_capital) in picks {
    (small, capital) = letters[Int(pick) % letters.size]
    listed.add(if is_listed_capital { capital } else { small })
    typed.add(if is_typed_capital { capital } else { small })
  }

  var teams = Names("team")
  expect teams.add("other") == 0 and teams.add(listed) == 1
  expect teams.find(typed) == 1
  expect teams.add(typed) fails Mistake { .. }
}

test "I and İ are different letters" {
  var groups = Names("group")
  expect groups.add("I") == 0 and groups.add("İ") == 1
  expect groups.find_each("I, İ") == [0, 1]
}

test "a new name takes over the old one's position" {
  var teams = Names("team")
  expect teams.add("Play-off") == 0 and teams.add("Haiti") == 1
  teams.rename(0, "Türkiye")
  expect teams.all == ["Türkiye", "Haiti"]
  expect teams.find(each("TÜRKIYE", "TÜRKİYE")) == 0
  expect teams.position_of("Play-off") is none
}
