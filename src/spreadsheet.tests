import json
import server/scenarios
import ./course { at_the_quarry, measure, rows_in, with_notes, with_season }
import ./notebook_sheet { exported }

test "a spreadsheet won't run an outcrop's name, or turn it into a date" with scenarios {
  with_season((leader, spring) => {
    expect rows_in(leader.get("{spring}/notebook.csv")).size == 1

    for outcrop in ["=1+1", "3-4", "MAR12"] { _ = measure(leader, spring, outcrop) }
    rows = rows_in(leader.get("{spring}/notebook.csv"))
    expect rows[1][0] == "'=1+1" and rows[2][0] == "'3-4"
    expect rows[3][0] == "'MAR12"
    expect rows_in(leader.get("{spring}/outcrops.csv")).map(row => row[0])
      == rows.map(row => row[0])
  })
}

test "a formula's sign is marked inside a note too, and only in the sheets" with scenarios {
  with_season((leader, spring) => {
    typed: List<Text> = ["qtz,+cal,-py", "qtz, +cal, -py", "beds:\n- shale", "a;=b\t@c"]
    for notes in typed {
      body = with_notes(at_the_quarry("007"), json.quote(notes))
      id = leader.post("{spring}/measurements", body).text_at("id")
      expect leader.get("{spring}/measurements/{id}").text_at("notes") == notes
    }

    rows = rows_in(leader.get("{spring}/notebook.csv"))[1..]
    expect rows.all(row => row[0] == "'007")
    expect rows.map(row => row[8])
      == ["qtz,'+cal,'-py", "qtz, +cal, -py", "beds:\n'- shale", "a;'=b\t'@c"]
    expect rows_in(leader.get("{spring}/outcrops.csv"))[1..].map(row => row[0]) == ["'007"]
  })
}

fn is_marked(text: Text) -> Bool { exported(text) == ("'{text}", "'{text}") }

test "a name or a note that's a date in any usual form is marked" {
  months = "Jan January Feb February Mar March Apr April May Jun June Jul July Aug August "
    + "Sep Sept September Oct October Nov November Dec December 3 03"
  for month in months.words() {
    for gap in ["", " ", "-", "/", ". ", ", "] {
      if gap == "" and month[0].is_digit() { continue }
      for date in [
        "{month}{gap}12",
        "1{gap}{month}",
        "{month}{gap}2027",
        "7{gap}{month}{gap}27",
        "{month}{gap}7, 2027",
        "7{gap}{month} 9:30 pm",
      ] {
        expect is_marked(date) and is_marked(date.upper_ascii()) and is_marked(date.lower_ascii())
      }
    }
  }
}

test "a name or a note that's a time of day is marked" {
  expect is_marked(each("9:30", "2pm", "2 PM", "9:30 am", "12 A", "9:30 p"))
}

test "any other name or note is left as it is" {
  text: Text = each("12", "Stop 3", "12a", "A 12", "MA12", "May", "Marl 2", "May Hill 2", "Marô 2")
  expect exported(text) == (text, text)
}
