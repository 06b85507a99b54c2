import sim
import unicode
import ./samples

// Records these names at one place, and returns each outcrop's names.
fn grouped(typed: [Text]) -> List<List<Text>> {
  notebook = samples.notebook_of(typed.map(name => samples.reading_named(name)))
  find_all(notebook, "spring").map(found => found.members.map(member => member.name))
}

// Each row has ways to type one letter, and no two rows are the same letter.
const spellings: List<List<Text>> = [
  ["i", "I", "ı", "İ", "I\u{307}", "i\u{307}", "ı\u{307}", "İ\u{307}"],
  ["í", "Í", "i\u{301}", "ı\u{301}", "İ\u{301}"],
  ["ị", "Ị", "ı\u{323}", "İ\u{323}", "I\u{323}\u{307}"],
  ["í\u{307}", "I\u{301}\u{307}"],  // this dot is over the accent, and isn't the i's own
  ["z", "Z"],
  ["ż", "Ż", "Z\u{307}"],
  ["ş", "Ş", "s\u{327}"],
  ["σ", "ς", "Σ"],
  ["'", "‘", "’"],
  ["`"],
]

const spaces: List<Text> = [" ", "  ", "\u{a0}", "\t", "\u{2009} ", "\u{3000}\n"]
const invisibles: List<Text> = ["", "", "\u{200b}", "\u{feff}", "\u{ad}", "\u{34f}", "\u{e0001}"]

type Row = Int where 0 <= it < 10
type Word = List<Row> where 1 <= it.size <= 3
type Words = List<Word> where 1 <= it.size <= 3

// Types the words in any of the ways that shouldn't matter.
fn type_out(words: Words) -> Text {
  typed =
    words.map(word => word.map(row => sim.one_of(spellings[row])).join("") + sim.one_of(spaces))
  padded = sim.one_of(["", sim.one_of(spaces)]) + typed.join("")
  visible = if Sim.below(2) == 0 { padded[..] } else { unicode.trim(padded) }
  sim.one_of(invisibles)
    + visible.char_list().map(char => "{char}{sim.one_of(invisibles)}").join("")
}

test "names match just if they have the same letters and words, and are kept as they were typed" (
  words: Words,
  other_words: Words,
) {
  (first, again, other) = (type_out(words), type_out(words), type_out(other_words))
  expect grouped([first, again, other])
    == if words == other_words { [[first, again, other]] } else { [[first, again], [other]] }
}

test "no two different letters match, however they're typed" {
  expect grouped(spellings.flat_map(row => row)) == spellings
}

fn chars_where(is_wanted: fn(Char) -> Bool) -> List<Char> {
  var chars = List<Char>()
  for code in 0..=0x10ffff {
    if Char.of(u32(code)) is some(char) and is_wanted(char) { chars.push(char) }
  }

  chars
}

test "every invisible character is ignored, and every kind of space is a space" {
  joined = chars_where(char => unicode.is_default_ignorable(char))
    .map(char => { "{char}Cra{char}\u{302}g{char}End {char}" })

  apart = chars_where(char => char.is_space()).map(char => "{char}Crâg{char}{char}End{char}")
  expect grouped(["CrâgEnd"] + joined + ["Crâg End"] + apart).map(group => group.size)
    == [1 + joined.size, 1 + apart.size]
}
