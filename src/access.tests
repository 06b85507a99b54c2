// These tests compare whole replies, so they notice a leak through a count, a cursor or a refusal.
// They list the routes by hand. server/two_worlds would find them, but it tries every three words
// of a scene on each route that has three inputs, which is more than a test run can hold.
import server/scenarios { Reply, TestClient, anonymous }
import ./course {
  attach_photo, id_of, log_in, measure, remove_only_student, start_season, student, with_server,
}

// The ids of a season, one of its measurements and one of that measurement's photos.
data Ids { season: Text, measurement: Text, photo: Text }

const made_up = Ids { season: "unknown", measurement: "unknown", photo: "unknown" }

// Every season's beds are on the same ground, so that a section passes them all.
fn fill_season(leader: TestClient, name: Str) -> Ids {
  season = start_season(leader, name)
  first = measure(leader, season, "Quarry of {name}")
  _ = measure(leader, season, "Crag of {name}")
  photo = attach_photo(leader, first, "Photo of {name}").text_at("id")
  Ids { season: id_of(season), measurement: id_of(first), photo }
}

// The status, the body, and every header but the date.
fn seen(reply: Reply) -> Text {
  headers = reply.header_text.lines().filter(line => not line.starts_with("date:"))
  "{reply.status()} {headers} {reply.body}"
}

// Reads all that there is, and tries writes that a student is refused, since the leader recorded
// these beds. A season's own student could add a measurement, so `adds` says whether to try that.
fn ask_everything(person: TestClient, ids: Ids, adds: Bool) -> List<Text> {
  season = "/seasons/{ids.season}"
  measurement = "{season}/measurements/{ids.measurement}"
  photo = "{measurement}/photos/{ids.photo}"
  reading = course.reading("Cove", 1, 1, "30", 45)
  var replies = List<Reply>()
  for path in [
    "/seasons",
    "{season}/students",
    "{season}/measurements",
    "{season}/measurements?limit=1",
    "{season}/measurements?limit=2",
    "{season}/outcrops",
    "{season}/section?start=0,0&end=9,9",
    "{season}/section?start=0,0&end=0,0",
    "{season}/section?start=0,0&end=9,9&by=outcrop",
    "{season}/section?start=0,0&end=9,9&project=strike",
    "{season}/section.svg?start=0,0&end=9,9",
    "{season}/section.svg?start=0,0&end=9,9&by=outcrop",
    "{season}/section.svg?start=0,0&end=9,9&by=outcrop&project=strike",
    "{season}/notebook.csv",
    "{season}/outcrops.csv",
    measurement,
    photo,
  ] {
    replies.push(person.get(path))
  }

  replies += [person.put(measurement, reading), person.delete(photo), person.delete(measurement)]
  replies += [attach_photo(person, measurement, "ripples"), course.enrol(person, season, "ann")]
  if adds { replies.push(person.post("{season}/measurements", reading)) }
  replies.map(reply => seen(reply))
}

test "nothing that a season is sent depends on another season" with scenarios {
  with_server(() => {
    // Spring's rows are stored between those of the two seasons that Cy is in.
    leader = log_in("leader")
    (earlier, spring) = (fill_season(leader, "Earlier"), fill_season(leader, "Spring"))
    later = fill_season(leader, "Later")
    cy = student(leader, "/seasons/{earlier.season}", "cy")
    expect course.enrol(leader, "/seasons/{later.season}", "cy").status() == 201
    own = measure(cy, "/seasons/{later.season}", "Cove")
    correction = course.reading("Cove", 2, 2, "40", 50)
    corrected = seen(cy.put(own, correction))
    ask = [earlier, later, Ids { ..spring, season: earlier.season }, spring]
    before = ask.flat_map(ids => ask_everything(cy, ids, adds: ids == spring))
    expect before.any(reply => reply.contains("Crag of Later"))

    season = "/seasons/{spring.season}"
    quarry = "{season}/measurements/{spring.measurement}"
    for step in Change.all {
      expect make_change(step, leader, season, quarry, spring.photo).status() < 300
      expect ask.flat_map(ids => ask_everything(cy, ids, adds: ids == spring)) == before
      expect seen(cy.put(own, correction)) == corrected
    }
  })
}

type Change = enrol | record | correct | attach | delete_photo | delete | start_season

fn make_change(change: Change, leader: TestClient, season: Str, quarry: Str, photo: Str) -> Reply {
  reading = course.reading("Cliff", 5, 5, "120", 60)
  match change {
    :enrol => course.enrol(leader, season, "ann")
    :record => leader.post("{season}/measurements", reading)
    :correct => leader.put(quarry, reading)
    :attach => attach_photo(leader, quarry, "face")
    :delete_photo => leader.delete("{quarry}/photos/{photo}")
    :delete => leader.delete(quarry)
    :start_season => leader.post("/seasons", `{"name":"Winter"}`)
  }
}

test "to an outsider, a season looks like one that doesn't exist" with scenarios {
  with_server(() => {
    leader = log_in("leader")
    spring = fill_season(leader, "Spring")
    season = "/seasons/{spring.season}"
    leaver = student(leader, season, "ann")
    remove_only_student(leader, season)
    cy = student(leader, start_season(leader, "Autumn"), "cy")
    for outsider in [cy, leaver, anonymous()] {
      expect ask_everything(outsider, spring, adds: true)
        == ask_everything(outsider, made_up, adds: true)
    }
  })
}
