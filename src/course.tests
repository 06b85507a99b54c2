// Helpers for the tests that run the real server on a simulated network, disk and clock.
import csv
import json
import server/scenarios {
  Reply, TestClient, anonymous, as_user, becomes_true, checkpoint, last_as_reply,
}
import ./main

pub fn settings() -> List<Text> {
  [
    "LEADER_EMAIL=leader@example.com",
    "LEADER_PASSWORD=leader password",
    "MAIL_FROM=notebook@example.com",
    "SMTP={scenarios.mail_relay_address("smtp")}",
  ]
}

pub fn with_server(scene: fn()) { scenarios.run(main.main, settings: settings(), scene) }

pub fn password_of(name: Str) -> Text { "{name} password" }

pub fn try_log_in(name: Str, password: Str) -> Reply {
  login = json.object().put("name", "{name}@example.com").put("password", password)
  anonymous().post("/login", login.finish())
}

pub fn log_in(name: Str) -> TestClient {
  as_user(name).with_login(try_log_in(name, password_of(name)))
}

// Returns the new season's path.
pub fn start_season(leader: TestClient, name: Str) -> Text {
  id = leader.post("/seasons", json.object().put("name", name).finish()).text_at("id")
  "/seasons/{id}"
}

// Runs the scene with the leader logged in, and the path of a new season.
pub fn with_season(scene: fn(TestClient, Str)) {
  with_server(() => {
    leader = log_in("leader")
    scene(leader, start_season(leader, "Spring"))
  })
}

pub fn enrol(leader: TestClient, season: Str, name: Str) -> Reply {
  leader.post("{season}/students", json.object().put("email", "{name}@example.com").finish())
}

// Returns the code in the mail that `act` causes to be sent to this person.
pub fn mailed_code(name: Str, act: fn()) -> Text {
  since = checkpoint()
  act()
  to_them = "MAIL {name}@example.com"
  expect becomes_true(20s, () => not since.outgoing_calls(to_them).is_empty())
  body = last_as_reply(since.outgoing_calls(to_them)).body
  body.words().last() else panic("the mail ends with its code")
}

pub fn set_password(code: Str, password: Str) -> Reply {
  anonymous().post("/reset", json.object().put("code", code).put("password", password).finish())
}

// Enrols someone new, who accepts the invitation and logs in.
pub fn student(leader: TestClient, season: Str, name: Str) -> TestClient {
  code = mailed_code(name, () => { expect enrol(leader, season, name).status() == 201 })
  expect set_password(code, password_of(name)).status() == 204
  log_in(name)
}

pub fn only_student_path(leader: TestClient, season: Str) -> Text {
  listed = leader.get("{season}/students")
  expect listed.int_at("students.size") == 1
  "{season}/students/{listed.text_at("students.0.id")}"
}

pub fn remove_only_student(leader: TestClient, season: Str) {
  expect leader.delete(only_student_path(leader, season)).status() == 204
}

pub fn forget_password(name: Str) -> Reply {
  anonymous().post("/forgot", json.object().put("name", "{name}@example.com").finish())
}

// The body of a request to record a measurement. `strike` is JSON, so that it can be of any type.
pub fn reading(outcrop: Str, easting: Int, northing: Int, strike: Str, dip: Int) -> Text {
  place = "\"easting\":{easting},\"northing\":{northing}"
  "\{\"outcrop\":{json.quote(outcrop)},{place},\"strike\":{strike},\"dip\":{dip}}"
}

// Such a body for a bed that's 30 m north of the middle of `past_the_quarry`.
pub fn at_the_quarry(outcrop: Str = "Mill Quarry", strike: Str = "30", dip: Int = 45) -> Text {
  reading(outcrop, 412_500, 5_631_230, strike, dip)
}

// Adds `notes`, which is JSON, to such a body.
pub fn with_notes(body: Str, notes: Str) -> Text { "{body.trim_suffix("}")},\"notes\":{notes}}" }

// Records a bed, and returns the measurement's path.
pub fn measure(
  person: TestClient,
  season: Str,
  outcrop: Str,
  easting: Int = 0,
  northing: Int = 0,
  strike: Int = 30,
  dip: Int = 45,
) -> Text {
  saved = person.post("{season}/measurements", reading(outcrop, easting, northing, "{strike}", dip))
  "{season}/measurements/{saved.text_at("id")}"
}

// A line for each item of a list in a reply, with the JSON of these of its fields.
pub fn lines_at(reply: Reply, list: Str, fields: [Str]) -> List<Text> {
  List.filled_by(reply.int_at("{list}.size"), i => {
    fields.map(field => reply.json_at("{list}.{i}.{field}")).join(" ")
  })
}

pub fn id_of(path: Str) -> Text { path.cut_last('/').1 else panic("a path has a slash") }

// Ann and Bo measure Mill Quarry five times, and these are the paths of their measurements. Bo gets
// the fourth strike backward, and Ann's last reading is of something else.
pub fn measure_mill_quarry(ann: TestClient, bo: TestClient, season: Str) -> List<Text> {
  [
    (ann, reading("Mill Quarry", 412_500, 5_631_230, "28", 44)),
    (bo, reading(" mill quarry", 412_503, 5_631_232, "30", 45)),
    (ann, reading("Mill Quarry", 412_498, 5_631_229, "32", 46)),
    (bo, reading("Mill Quarry", 412_501, 5_631_231, `"S30W"`, 45)),
    (ann, reading("Mill Quarry", 412_500, 5_631_228, "100", 45)),
  ].map(((person, body)) => {
    "{season}/measurements/{person.post("{season}/measurements", body).text_at("id")}"
  })
}

pub fn correct_mill_quarry(bo: TestClient, quarry: [Text]) {
  expect bo.put(quarry[3], reading("Mill Quarry", 412_501, 5_631_231, `"N30E"`, 45)).status() == 200
}

// Records the two limbs of a fold under one name, and returns the measurements' paths.
pub fn measure_hinge(person: TestClient, season: Str) -> List<Text> {
  [
    measure(person, season, "Hinge", 412_600, 5_631_200, strike: 30, dip: 45),
    measure(person, season, "Hinge", 412_610, 5_631_200, strike: 210, dip: 45),
  ]
}

pub fn measure_ridge_ford_and_barn(person: TestClient, season: Str) {
  _ = measure(person, season, "Ridge", 412_560, 5_631_260, strike: 45, dip: 30)
  _ = measure(person, season, "Ford", 412_420, 5_631_120, strike: 45, dip: 30)
  _ = measure(person, season, "Barn", 412_490, 5_631_290, strike: 0, dip: 60)
}

// The queries for a section that runs east past all of those.
pub const past_the_quarry = "start=412000,5631200&end=413000,5631200"
pub const along_strike = "{past_the_quarry}&project=strike"

// Bytes that begin as a JPEG does.
pub fn jpeg(contents: Str) -> List<u8> {
  var bytes: List<u8> = [0xff, 0xd8, 0xff, 0xe0]
  bytes.extend(contents)
  bytes
}

pub fn attach_photo(person: TestClient, measurement: Str, contents: Str) -> Reply {
  person.call_with_bytes("POST", "{measurement}/photos", jpeg(contents))
}

pub fn rows_in(reply: Reply) -> List<List<Text>> { csv.rows(reply.body, ',') }
