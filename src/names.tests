import sim
import server/scenarios { TestClient }
import ./course {
  log_in, measure, past_the_quarry, rows_in, start_season, with_season, with_server,
}
import ./outcrop
import ./outcrop_routes { outcrops_in, stray_json }
import ./samples

// Records these names at one place, and returns each outcrop's names.
fn grouped(typed: [Text]) -> List<List<Text>> {
  notebook = samples.notebook_of(typed.map(name => samples.reading_named(name)))
  outcrop.find_all(notebook, "spring").map(found => found.members.map(member => member.name))
}

// Each row has ways to type one letter, and no two rows are the same letter.
const spellings: List<List<Text>> = [
  ["i", "I", "ı", "İ", "I\u{307}", "i\u{307}", "ı\u{307}", "İ\u{307}"],
  ["í", "Í", "i\u{301}", "ı\u{301}", "İ\u{301}"],
  ["ị", "Ị", "ı\u{323}", "İ\u{323}", "I\u{323}\u{307}"],
  ["í\u{307}", "I\u{301}\u{307}"],  // this dot is over the accent, and isn't the i's own
  ["z", "Z"],
  ["ż", "Ż", "Z\u{307}"],
  ["ş", "Ş", "s\u{327}"],
  ["σ", "ς", "Σ"],
  ["'", "‘", "’"],
  ["`"],
]

const spaces: List<Text> = [" ", "  ", "\u{a0}", "\t", "\u{2009} ", "\u{3000}\n"]
const invisibles: List<Text> = ["", "", "\u{200b}", "\u{feff}", "\u{ad}", "\u{34f}", "\u{e0001}"]

type Row = Int where 0 <= it < 10
type Word = List<Row> where 1 <= it.size <= 3
type Words = List<Word> where 1 <= it.size <= 3

// Types the words in any of the ways that shouldn't matter.
fn type_out(words: Words) -> Text {
  typed =
    words.map(word => word.map(row => sim.one_of(spellings[row])).join("") + sim.one_of(spaces))
  padded = sim.one_of(["", sim.one_of(spaces)]) + typed.join("")
  visible = if Sim.below(2) == 0 { padded[..] } else { unicode.trim(padded) }
  sim.one_of(invisibles)
    + visible.char_list().map(char => "{char}{sim.one_of(invisibles)}").join("")
}

test "names match just if they have the same letters and words, and are kept as they were typed" (
  words: Words,
  other_words: Words,
) {
  (first, again, other) = (type_out(words), type_out(words), type_out(other_words))
  expect grouped([first, again, other])
    == if words == other_words { [[first, again, other]] } else { [[first, again], [other]] }
}

test "no two different letters match, however they're typed" {
  expect grouped(spellings.flat_map(row => row)) == spellings
}

fn chars_where(is_wanted: fn(Char) -> Bool) -> List<Char> {
  var chars = List<Char>()
  for code in 0..=0x10ffff {
    if Char.of(u32(code)) is some(char) and is_wanted(char) { chars.push(char) }
  }

  chars
}

test "every invisible character is ignored, and every kind of space is a space" {
  joined = chars_where(char => unicode.is_default_ignorable(char))
    .map(char => { "{char}Cra{char}\u{302}g{char}End {char}" })

  apart = chars_where(char => char.is_space()).map(char => "{char}Crâg{char}{char}End{char}")
  expect grouped(["CrâgEnd"] + joined + ["Crâg End"] + apart).map(group => group.size)
    == [1 + joined.size, 1 + apart.size]
}

test "names match whatever their case and spacing, and the oldest is shown" with scenarios {
  with_season((leader, spring) => {
    oldest = measure(leader, spring, " rhôs Fawr")
    for name in ["Rhos Fawr", "RHÔS FAWR\u{a0}", "Rhôs  Fawr", "\tRho\u{302}s fawr "] {
      _ = measure(leader, spring, name)
    }

    _ = measure(leader, spring, "Rhôs Fawr", easting: 500)
    others: List<Text> = [`"Rhos Fawr" 0 0 1`, `"Rhôs Fawr" 500 0 1`]
    expect outcrops_in(leader, spring) == [`" rhôs Fawr" 0 0 4`] + others

    expect leader.put(oldest, course.reading("Rhôs FAWR", 3, 0, "30", 45)).status() == 200
    expect outcrops_in(leader, spring) == [`"Rhôs FAWR" 1 0 4`] + others
  })
}

// Records the first name as 30/45 and 32/45, and then the second as 210/45, all at one place.
// Returns the last measurement's path.
fn measure_as(person: TestClient, season: Str, first: Str, second: Str) -> Text {
  for strike in [30, 32] {
    _ = measure(person, season, first, 412_500, 5_631_230, strike)
  }

  measure(person, season, second, 412_500, 5_631_230, strike: 210)
}

const same_names: List<(Text, Text)> = [
  ("Kızılkaya", "KIZILKAYA"),
  ("Işık", "IŞIK"),
  ("İznik", "iznik"),
  ("İznik", "I\u{307}ZNIK"),
  ("Ford", "Ford\u{200b}"),
  ("\u{feff}Ford", "Ford"),
  ("Ford", "Fo\u{ad}rd"),
  ("Ford", "Ford \u{200b} "),
  ("Devil's Bridge", "DEVIL’S BRIDGE"),
  ("Mill Quarry", "Mill\u{a0}Quarry"),
  ("Mill Quarry", "Mill \u{200b} Quarry"),
]

test "a name that's typed two ways is one outcrop, so a slip is seen as a stray" with scenarios {
  with_server(() => {
    leader = log_in("leader")
    for (first, second) in same_names {
      season = start_season(leader, "Spring")
      slip = measure_as(leader, season, first, second)
      listed = leader.get("{season}/outcrops")
      expect listed.int_at("outcrops.size") == 1 and listed.text_at("outcrops.0.outcrop") == first
      expect listed.int_at("outcrops.0.mean.strike.azimuth") == 31
      expect listed.int_at("outcrops.0.mean.dip") == 45
      expect listed.json_at("outcrops.0.strays") == "[{stray_json(slip, "leader", true)}]"

      sheet = rows_in(leader.get("{season}/outcrops.csv"))
      expect sheet[1..].map(row => row.join("|"))
        == ["{first}|412500|5631230|3|1|31|N31E|45|121|S59E"]

      section = leader.get("{season}/section?{past_the_quarry}&by=outcrop")
      expect section.int_at("beds.size") == 1 and section.int_at("beds.0.readings") == 2
      expect leader.get(slip).text_at("outcrop") == second
    }
  })
}

test "other accents count in a name, and so does having a space or an apostrophe" with scenarios {
  with_server(() => {
    leader = log_in("leader")
    for (first, second) in [
      ("Côte", "Cote"),
      ("Işık", "Isik"),
      ("Río", "Rio"),
      ("Mill Quarry", "MillQuarry"),
      ("Devil's Bridge", "Devils Bridge"),
    ] {
      season = start_season(leader, "Spring")
      _ = measure_as(leader, season, first, second)
      expect outcrops_in(leader, season)
        == ["\"{first}\" 412500 5631230 2", "\"{second}\" 412500 5631230 1"]
    }
  })
}
