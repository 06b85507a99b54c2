// Compares the server's replies about outcrops with a plain model, after each generated change.
import json
import random
import server/scenarios { TestClient }
import ./course { id_of, lines_at, rows_in, student, with_season }
import ./plane_model { Attitude }

// There are few of each thing, so that readings often share an outcrop and often agree.
table Spelling | text: Str                 | key: Str {
  crag         | "Ida's Crag"              | "crag"
  crag_shouted | " İDA’S  CRAG "           | "crag"
  crag_again   | "ıda's\u{a0}crag\u{200b}" | "crag"
  cove         | "Cove"                    | "cove"
}

type Few = Int where 0 <= it <= 3
data Seen { name: Spelling, east: Few, north: Few, turn: Few, tilt: Few, is_slip: Bool }

fn Seen.place(self) -> (Int, Int) { ([-1, 0, 30, 79][@east], [0, 1, -39, 40][@north]) }

fn Seen.attitude(self) -> Attitude {
  (([358, 1, 6, 15][@turn] + if @is_slip { 180 } else { 0 }) % 360, [90, 85, 79, 78][@tilt])
}

fn Seen.body(self) -> Text {
  ((easting, northing), (strike, dip)) = (@place(), @attitude())
  course.reading(@name.text, easting, northing, "{strike}", dip)
}

data Row { path: Text, author: Text, seen: Seen }

fn is_one_step(a: Row, b: Row) -> Bool {
  (from, to) = (a.seen.place(), b.seen.place())
  a.seen.name.key == b.seen.name.key and F64(from.0 - to.0).hypot(F64(from.1 - to.1)) < 50.001
}

fn model_outcrops(rows: [Row]) -> List<List<Row>> {
  var outcrops = List<List<Row>>()
  for row in rows {
    if outcrops.any(group => group.has(row)) { continue }
    var linked: List<Row> = [row]
    for _ in rows {
      linked = rows.filter(other => linked.any(known => is_one_step(known, other)))
    }

    outcrops.push(linked)
  }

  outcrops
}

fn rounded_average(numbers: [Int]) -> Int {
  (F64(numbers.sum()) / F64(numbers.size) + 0.5).floor().to_int() else panic("it's finite")
}

const bed_fields: [Str; 8] = [
  "measurement_id", "outcrop", "along", "offset", "strike.azimuth", "dip", "readings", "disputed",
]

// A bed in the section. Its `age` is the path of its oldest measurement, and `shown` has its
// `bed_fields`.
data ModelBed { east: Int, north: Int, attitude: Attitude, age: Text, shown: Text }

// Where it lands when it's carried along strike, in tenths of a metre, and how it's moved there.
fn ModelBed.landing(self) -> (Int, Text) {
  (strike, dip) = @attitude
  crossing = F64(@east + 100) - F64(@north) * F64(strike).to_radians().tan()
  is_carried = dip != 0 and strike % 180 != 90 and 0.0 <= crossing <= 200.0
  if not is_carried { return ((@east + 100) * 10, "square") }
  ((crossing * 10.0).round().to_int() else panic("it's finite"), "strike")
}

// The section runs east from 100 m west of the origin, and takes in 20 m on each side.
fn check_replies(leader: TestClient, season: Str, rows: [Row]) {
  (listed, groups) = (leader.get("{season}/outcrops"), model_outcrops(rows))
  sheet = rows_in(leader.get("{season}/outcrops.csv"))
  expect listed.int_at("outcrops.size") == groups.size and sheet.size == 1 + groups.size

  var beds = List<ModelBed>()
  for i, group in groups {
    (at, name) = ("outcrops.{i}", group[0].seen.name.text)
    east = rounded_average(group.map(row => row.seen.place().0))
    north = rounded_average(group.map(row => row.seen.place().1))
    expect lines_at(listed, "outcrops", ["outcrop", "easting", "northing"])[i]
      == "{json.quote(name)} {east} {north}"
    expect listed.json_at("{at}.measurement_ids") == json.encode(group.map(row => id_of(row.path)))

    attitudes = group.map(row => row.seen.attitude())
    central = plane_model.central_of(attitudes) else {
      expect listed.json_at("{at}.mean") == "null" and listed.json_at("{at}.strays") == "[]"
      expect sheet[1 + i].join("|") == "{name}|{east}|{north}|{group.size}|0|||||"
      for Row { path, seen, .. } in group {
        ((x, y), (strike, dip)) = (seen.place(), seen.attitude())
        named = "{json.quote(id_of(path))} {json.quote(seen.name.text)}"
        bed = "{named} {x + 100}.0 {-y}.0 {strike} {dip} 1 true"
        if y.abs() <= 20 {
          beds.push(ModelBed { east: x, north: y, attitude: (strike, dip), age: path, shown: bed })
        }
      }

      continue
    }

    strays = group.filter(row => not plane_model.agree(row.seen.attitude(), central))
    expect lines_at(listed, "{at}.strays", ["measurement_id", "recorded_by", "reversed"])
      == strays.map(row => {
        (strike, dip) = row.seen.attitude()
        is_reversed = plane_model.agree((strike + 180, dip), central)
        "\"{id_of(row.path)}\" \"{row.author}@example.com\" {is_reversed}"
      })

    (strike, dip) = plane_model.mean_around(central, attitudes)
    converted = leader.get("/convert?strike={strike}")
    expect listed.int_at("{at}.mean.dip") == dip
    [along, down] = ["strike", "dip_direction"].map(field => {
      expect listed.json_at("{at}.mean.{field}") == converted.json_at(field)
      "{converted.int_at("{field}.azimuth")}|{converted.text_at("{field}.quadrant")}"
    }) else panic("there are two")

    expect sheet[1 + i].join("|")
      == "{name}|{east}|{north}|{group.size}|{strays.size}|{along}|{dip}|{down}"
    counted = group.size - strays.size
    bed = "null {json.quote(name)} {east + 100}.0 {-north}.0 {strike} {dip} {counted} false"
    if north.abs() <= 20 {
      beds.push(ModelBed { east, north, attitude: (strike, dip), age: group[0].path, shown: bed })
    }
  }

  section = "{season}/section?start=-100,0&end=100,0&within=20&by=outcrop"
  beds.sort_by(bed => (bed.east, bed.age[..]))
  expect lines_at(leader.get(section), "beds", bed_fields) == beds.map(bed => bed.shown)

  beds.sort_by(bed => (bed.landing().0, bed.age[..]))
  carried = leader.get("{section}&project=strike")
  expect lines_at(carried, "beds", ["along", "moved", "offset", "strike.azimuth", "dip"])
    == beds.map(bed => {
      ((tenths, moved), (strike, dip)) = (bed.landing(), bed.attitude)
      "{tenths / 10}.{tenths % 10} {json.quote(moved)} {-bed.north}.0 {strike} {dip}"
    })
}

type Change = record(Seen) | record_as_leader(Seen) | correct(Few, Seen) | delete(Few)
type Changes = List<Change> where it.size <= 16

fn check_changes(changes: [Change]) {
  with_season((leader, spring) => {
    ann = student(leader, spring, "ann")
    var rows = List<Row>()
    for change in changes {
      match change {
        :record(seen) | :record_as_leader(seen) => {
          (person, author) = if change is :record(_) { (ann, "ann") } else { (leader, "leader") }
          id = person.post("{spring}/measurements", seen.body()).text_at("id")
          rows.push(Row { path: "{spring}/measurements/{id}", author, seen })
        }
        :correct(at, seen) => if at < rows.size {
          expect leader.put(rows[at].path, seen.body()).status() == 200
          rows[at].seen = seen
        }
        :delete(at) => if at < rows.size {
          expect leader.delete(rows.remove(at).path).status() == 204
        }
      }

      check_replies(leader, spring, rows)
    }
  })
}

test "after any changes, the outcrops, their sheet and their section agree with a plain model" (
  changes: Changes,
) with scenarios {
  set_time_limit(2m)
  check_changes(changes)
}

test "a busy day's outcrops agree with the model" with scenarios {
  var rng = random.new(2027)
  check_changes(List.filled_by(60, i => {
    [east, north, turn, tilt] = List.filled_by(4, _ => rng.below(4)) else panic("there are four")
    seen = Seen {
      name: Spelling.all[rng.below(4)],
      east,
      north,
      turn,
      tilt,
      is_slip: rng.below(3) == 0,
    }

    match i % 6 {
      0 => :record_as_leader(seen)
      4 => :correct(rng.below(4), seen)
      5 => :delete(rng.below(4))
      else => :record(seen)
    }
  }))
}
