import json
import tasks
import server/scenarios { anonymous, kill, start }
import ./course {
  at_the_quarry, measure, remove_only_student, start_season, student, with_notes, with_season,
}

test "a strike in either notation is kept in both, for the whole season to see" with scenarios {
  with_season((leader, spring) => {
    (ann, bo) = (student(leader, spring, "ann"), student(leader, spring, "bo"))
    for strike in ["210", `"210"`, `"S30W"`] {
      saved = ann.post("{spring}/measurements", course.reading("Mill Quarry", 500, -20, strike, 45))
      expect saved.status() == 201

      seen = bo.get("{spring}/measurements/{saved.text_at("id")}")
      expect seen.body == saved.body
      expect seen.json_at("strike") == `{"azimuth":210,"quadrant":"S30W"}`
      expect seen.json_at("dip_direction") == `{"azimuth":300,"quadrant":"N60W"}`
      expect (seen.int_at("easting"), seen.int_at("northing"), seen.int_at("dip")) == (500, -20, 45)
      expect seen.text_at("outcrop") == "Mill Quarry"
      expect seen.text_at("recorded_by") == "ann@example.com"
    }
  })
}

test "a reading that's out of range is refused" with scenarios {
  with_season((leader, spring) => {
    path = "{spring}/measurements"
    for strike in ["360", "-1", "30.5", `"N91E"`, `""`, "null"] {
      expect leader.post(path, course.reading("A", 0, 0, strike, 45)).status() == 400
    }

    for dip in [-1, 91] {
      expect leader.post(path, course.reading("A", 0, 0, "30", dip)).status() == 400
    }

    expect leader.post(path, course.reading("", 0, 0, "30", 45)).status() == 400
    expect leader.post(path, course.reading("A", 100_000_001, 0, "30", 45)).status() == 400
    expect leader.get(path).int_at("measurements.size") == 0
  })
}

test "a name and notes are limited in characters, and an unknown field is refused" with scenarios {
  with_season((leader, spring) => {
    path = "{spring}/measurements"
    for (name, notes, status) in [(200, 4_000, 201), (201, 4_000, 400), (200, 4_001, 400)] {
      body = with_notes(at_the_quarry("é".repeat(name)), json.quote("é".repeat(notes)))
      expect leader.post(path, body).status() == status
    }

    misspelt = with_notes(at_the_quarry(), `"Graded"`).replace("notes", "note")
    expect leader.post(path, misspelt).status() == 400
  })
}

test "a page's limit is from 1 to 1,000, and a bad cursor gets the first page" with scenarios {
  with_season((leader, spring) => {
    path = "{spring}/measurements"
    first_page = "\{\"measurements\":[{leader.post(path, at_the_quarry()).body}],\"next\":null}"
    expect leader.get("{path}?from=nonsense").body == first_page
    expect [0, 1, 1_000, 1_001].map(limit => leader.get("{path}?limit={limit}").status())
      == [400, 200, 200, 400]
  })
}

test "a notebook is listed in pages, oldest first" with scenarios {
  with_season((leader, spring) => {
    for outcrop in ["C", "A", "B"] { _ = measure(leader, spring, outcrop) }

    first = leader.get("{spring}/measurements?limit=2")
    expect first.text_at("measurements.0.outcrop") == "C"
    expect first.text_at("measurements.1.outcrop") == "A"
    rest = leader.get("{spring}/measurements?limit=2&from={first.text_at("next")}")
    expect rest.text_at("measurements.0.outcrop") == "B" and rest.json_at("next") == "null"
  })
}

test "a notebook is closed to other seasons' students" with scenarios {
  with_season((leader, spring) => {
    quarry = measure(leader, spring, "Mill Quarry")
    cy = student(leader, start_season(leader, "Autumn"), "cy")
    expect cy.get(quarry).status() == 404
    expect cy.get("{spring}/measurements").status() == 404
    expect cy.post("{spring}/measurements", course.reading("A", 0, 0, "30", 45)).status() == 404
    expect anonymous().get(quarry).status() == 401
  })
}

test "only its author or the leader corrects or deletes a measurement" with scenarios {
  with_season((leader, spring) => {
    (ann, bo) = (student(leader, spring, "ann"), student(leader, spring, "bo"))
    quarry = measure(ann, spring, "Mill Quarry", strike: 30)
    corrected = course.reading("Mill Quarry", 0, 0, `"S30W"`, 80)
    expect bo.put(quarry, corrected).status() == 403
    expect bo.delete(quarry).status() == 403

    expect leader.put(quarry, corrected).status() == 200
    seen = bo.get(quarry)
    expect seen.int_at("dip_direction.azimuth") == 300 and seen.int_at("dip") == 80
    expect seen.text_at("recorded_by") == "ann@example.com"

    expect ann.put(quarry, course.reading("Mill Quarry", 0, 0, "30", 5)).int_at("dip") == 5
    expect ann.delete(quarry).status() == 204
    expect ann.get(quarry).status() == 404
  })
}

fn mill_quarry(strike: Str, dip: Int) -> Text {
  at_the_quarry(strike: json.quote(strike), dip: dip)
}

test "a correction that leaves out the notes keeps them" with scenarios {
  with_season((leader, spring) => {
    ann = student(leader, spring, "ann")
    notes = "Graded sandstone, younging east"
    saved =
      ann.post("{spring}/measurements", with_notes(mill_quarry("N30E", 45), json.quote(notes)))
    quarry = "{spring}/measurements/{saved.text_at("id")}"
    photo = course.attach_photo(ann, quarry, "face")

    corrected = leader.put(quarry, mill_quarry("S30W", 45))
    expect corrected.status() == 200 and corrected.text_at("notes") == notes
    expect corrected.int_at("strike.azimuth") == 210
    expect corrected.int_at("dip_direction.azimuth") == 300
    expect corrected.json_at("photos") == "[{photo.body}]"
    expect leader.get("{spring}/notebook.csv").body.contains(notes)

    kill()
    start([])
    expect leader.get("{spring}/notebook.csv").body.contains(notes)
  })
}

test "notes that are sent replace the old ones, and can't be null" with scenarios {
  with_season((leader, spring) => {
    ann = student(leader, spring, "ann")
    quarry = measure(ann, spring, "Mill Quarry")
    expect ann.get(quarry).text_at("notes") == ""

    expect ann.put(quarry, with_notes(mill_quarry("S30W", 45), `"Overturned"`)).status() == 200
    corrected = leader.put(quarry, mill_quarry("S30W", 50))
    expect corrected.text_at("notes") == "Overturned" and corrected.int_at("dip") == 50

    other = mill_quarry("N30E", 10)
    expect ann.post("{spring}/measurements", with_notes(other, "null")).status() == 400
    expect ann.put(quarry, with_notes(other, "null")).status() == 400
    for field in ["outcrop", "easting", "northing", "strike", "dip"] {
      members = other.trim_chars(ascii_set("\{}")).split(',')
      incomplete = "\{{members.filter(member => not member.contains(field)).join(",")}}"
      refusal = ann.put(quarry, incomplete)
      expect refusal.status() == 400 and refusal.text_at("field") == field
    }

    expect ann.get(quarry).body == corrected.body
    expect ann.put(quarry, with_notes(other, `""`)).status() == 200
    expect ann.get(quarry).text_at("notes") == ""
  })
}

type Person = author | leader | classmate

// What can happen to a measurement, short of its deletion.
type Event = correct(by: Person, dip: Dip, notes: Notes?) | attach_photo | delete_photo | restart

test "notes change only when a correction sends notes" (first: Notes, events: [Event; 6])
    with scenarios {
  set_time_limit(2m)
  with_season((leader, spring) => {
    (ann, bo) = (student(leader, spring, "ann"), student(leader, spring, "bo"))
    saved = ann.post("{spring}/measurements", with_notes(mill_quarry("30", 45), json.quote(first)))
    quarry = "{spring}/measurements/{saved.text_at("id")}"
    var expected: Text = first
    for event in events {
      match event {
        :correct(by, dip, notes) => {
          person = match by {
            :author => ann
            :leader => leader
            :classmate => bo
          }

          var body = mill_quarry("S30W", dip)
          if notes is some(sent) { body = with_notes(body, json.quote(sent)) }
          expect person.put(quarry, body).status() == if by == :classmate { 403 } else { 200 }
          if by != :classmate and notes is some(sent) { expected = sent }
        }
        :attach_photo => {
          expect course.attach_photo(ann, quarry, "face").status() == 201
        }
        :delete_photo => {
          photo = course.attach_photo(ann, quarry, "blurred").text_at("id")
          expect leader.delete("{quarry}/photos/{photo}").status() == 204
        }
        :restart => start([])
      }

      expect bo.get(quarry).text_at("notes") == expected
    }
  })
}

test "a correction without notes doesn't undo one that sends them at the same time" with scenarios {
  with_season((leader, spring) => {
    ann = student(leader, spring, "ann")
    quarry = measure(ann, spring, "Mill Quarry")
    statuses = simulate(
      only: [],
      () => tasks.all(
        () => ann.put(quarry, with_notes(mill_quarry("N30E", 45), `"Overturned"`)).status(),
        () => leader.put(quarry, mill_quarry("S30W", 45)).status(),
      ),
    )
    expect statuses == (200, 200) and ann.get(quarry).text_at("notes") == "Overturned"
  })
}

test "a removed student's work stays, and they can no longer reach it" with scenarios {
  with_season((leader, spring) => {
    ann = student(leader, spring, "ann")
    quarry = measure(ann, spring, "Mill Quarry")
    remove_only_student(leader, spring)

    expect ann.get(quarry).status() == 404 and ann.delete(quarry).status() == 404
    expect leader.get(quarry).text_at("recorded_by") == "ann@example.com"
  })
}

test "a correction that races a deletion doesn't bring the measurement back" with scenarios {
  with_season((leader, spring) => {
    ann = student(leader, spring, "ann")
    quarry = measure(ann, spring, "Mill Quarry")
    (_, deleted) = simulate(
      only: [],
      () => tasks.all(
        () => ann.put(quarry, course.reading("Mill Quarry", 0, 0, "40", 10)).status(),
        () => leader.delete(quarry).status(),
      ),
    )
    expect deleted == 204 and leader.get(quarry).status() == 404
  })
}
