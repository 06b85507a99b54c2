import settings
import server/members
import server/saved_state
import server/scenarios { TestClient, checkpoint, consistently, start }
import ./course {
  attach_photo, log_in, mailed_code, measure, password_of, rows_in, set_password, start_season,
  student, try_log_in, with_season, with_server,
}
import ./main
import ./state { database, leader_role }

fn login_status(name: Str) -> Int { try_log_in(name, password_of(name)).status() }

fn name_leader(name: Str) {
  start(["LEADER_EMAIL={name}@example.com", "LEADER_PASSWORD={password_of(name)}"])
}

test "a handover shuts the former leader out, and can be undone" with scenarios {
  with_season((first, spring) => {
    sheet = "{spring}/notebook.csv"
    ann = student(first, spring, "ann")
    quarry = measure(ann, spring, "Mill Quarry", 412_500, 5_631_230)
    _ = measure(first, spring, "Crag")
    code = mailed_code("leader", () => { _ = course.forget_password("leader") })

    name_leader("second")
    expect first.get("/seasons").status() == 401 and first.get(sheet).status() == 401
    expect first.delete(quarry).status() == 401
    expect login_status("leader") == 403
    expect set_password(code, "granite and gneiss").status() == 403

    // This is past the ten minutes in which nobody is sent a second code.
    scenarios.move_clock(11m)
    second = log_in("second")
    since = checkpoint()
    expect course.forget_password("leader").status() == 202
    expect course.enrol(second, spring, "leader").status() == 201
    expect consistently(20s, () => since.outgoing_calls("MAIL").is_empty())
    expect login_status("leader") == 403 and first.get(quarry).status() == 401

    rows = rows_in(second.get(sheet))
    expect rows.map(row => (row[0], row[10]))[1..]
      == [("Mill Quarry", "ann@example.com"), ("Crag", "leader@example.com")]
    expect ann.get(quarry).status() == 200

    start(["LEADER_EMAIL=Leader@Example.com", "LEADER_PASSWORD=a different password"])
    expect try_log_in("leader", "a different password").status() == 401
    returned = log_in("leader")
    expect returned.get(sheet).status() == 200
    expect first.get(sheet).status() == 401 and second.get(sheet).status() == 401
    expect set_password(code, "granite and gneiss").status() == 403

    for setting in ["LEADER_EMAIL=ann@example.com", "LEADER_EMAIL="] {
      start([setting])
      expect returned.get(sheet).status() == 200 and ann.get(sheet).status() == 403
      expect login_status("second") == 403
    }
  })
}

test "a handover loses nothing, and students notice nothing" with scenarios {
  with_season((first, spring) => {
    ann = student(first, spring, "ann")
    invitation = mailed_code("bo", () => { _ = course.enrol(first, spring, "bo") })
    crag = measure(first, spring, "Crag")
    photo = "{crag}/photos/{attach_photo(first, crag, "face").text_at("id")}"
    for_students: List<Text> = ["/seasons", "{spring}/measurements", photo]
    for_leader = for_students + ["{spring}/students", "{spring}/notebook.csv"]
    (ann_saw, leader_saw) = (read_all(ann, for_students), read_all(first, for_leader))

    name_leader("second")
    second = log_in("second")
    expect read_all(ann, for_students) == ann_saw and read_all(second, for_leader) == leader_saw
    expect set_password(invitation, "bo password").status() == 204
    expect read_all(log_in("bo"), for_students) == ann_saw

    corrected = second.put(crag, course.reading("Crag", 0, 0, "40", 50))
    expect corrected.int_at("dip") == 50
      and corrected.text_at("recorded_by") == "leader@example.com"
  })
}

fn read_all(person: TestClient, paths: [Text]) -> List<List<u8>> {
  paths.map(path => {
    reply = person.get(path)
    expect reply.status() == 200
    reply.bytes()
  })
}

table Person | can_lead: Bool {
  leader     | true
  second     | true
  third      | true
  ann        | false  // a student
  bo         | false  // only invited
}

type Spelling = plain | capitals | padded

// The settings of one start.
data Start { named: Person?, spelling: Spelling, has_password: Bool }

fn Start.run(self) {
  person = @named else return start(["LEADER_EMAIL="])
  address = match @spelling {
    :plain => "{person.name}@example.com"
    :capitals => "{person.name}@example.com".upper_ascii()
    :padded => " {person.name}@example.com "
  }

  password = if @has_password { password_of(person.name) } else { "" }
  start(["LEADER_EMAIL={address}", "LEADER_PASSWORD={password}"])
}

// The real program, on data to which an earlier release may have added a second leader.
fn main_on_old_data() -> u8 {
  if settings.has("SECOND_EMAIL") {
    add_second_leader() catch _ { return 1 }
  }

  main.main()
}

fn add_second_leader() {
  options = saved_state.Options { members: members.Options { names: :emails } }
  with saved_state.Store = database.open(options) {
    members.add_admin_from_env("SECOND_EMAIL", "SECOND_PASSWORD", database, role: leader_role)
    database.close()
  }
}

test "after any restarts, only the last leader who was named has access" (
  had_two: Bool,
  starts: [Start; 4],
) with scenarios {
  set_time_limit(2m)
  scenarios.run(main_on_old_data, settings: course.settings(), () => {
    first = log_in("leader")
    spring = start_season(first, "Spring")
    sheet = "{spring}/notebook.csv"
    ann = student(first, spring, "ann")
    _ = course.enrol(first, spring, "bo")

    // Who has ever led, who does now, and the tokens that should and shouldn't work.
    var known: List<Person> = [:leader], leaders: List<Person> = [:leader]
    var live: List<(Person, TestClient)> = [(:leader, first)], ended = List<TestClient>()
    if had_two {
      start([
        "LEADER_EMAIL=",
        "SECOND_EMAIL=second@example.com",
        "SECOND_PASSWORD={password_of("second")}",
      ])
      start(["SECOND_EMAIL="])
      known.push(:second)
      leaders.push(:second)
      live.push((:second, log_in("second")))
    }

    for each_start in starts {
      each_start.run()
      can_make_account = each_start.has_password and each_start.spelling != :padded
      if each_start.named is some(named)
          and named.can_lead
          and (known.has(named) or can_make_account) {
        known.push_unique(named)
        leaders = [named]
        for (person, client) in live {
          if person != named { ended.push(client) }
        }

        live.retain(((person, _)) => person == named)
      }

      for person in Person.all.filter(person => person.can_lead) {
        if leaders.has(person) {
          live.push((person, log_in(person.name)))
        } else {
          expect login_status(person.name) == if known.has(person) { 403 } else { 401 }
        }
      }

      for (_, client) in live { expect client.get(sheet).status() == 200 }
      for client in ended { expect client.get(sheet).status() == 401 }
      expect ann.get("{spring}/measurements").status() == 200 and ann.get(sheet).status() == 403
      expect login_status("bo") == 401
    }
  })
}

test "whatever fails during a handover, the course has exactly one leader" with scenarios {
  set_time_limit(5m)
  with_season((_, spring) => {
    name_leader("second")
    next = each("third", "leader")
    simulate(() => name_leader(next))

    // With nobody named, this start can't finish a handover that was left half done.
    start(["LEADER_EMAIL="])
    leaders = ["second", next].filter(name => login_status(name) == 200)
    expect leaders.size == 1 and log_in(leaders[0]).get("{spring}/notebook.csv").status() == 200
  })
}

test "a restart that changes no leader needs no room on the disk" with scenarios {
  with_server(() => {
    name_leader("second")
    second = log_in("second")
    scenarios.set_disk_fault(:full)
    start([])
    expect second.get("/seasons").status() == 200
  })
}
