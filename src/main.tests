// Tests of the whole server, which cut across its routes.
import server/access_test { Customer }
import server/request_search
import server/scenarios { anonymous, kill, start }
import ./course { attach_photo, log_in, measure, start_season, student, try_log_in, with_server }

test "the leader logs in, starts a season and logs out" with scenarios {
  with_server(() => {
    expect try_log_in("leader", "a wrong guess").status() == 401
    expect anonymous().post("/seasons", `{"name":"Spring"}`).status() == 401

    leader = log_in("leader")
    kill()
    start([])
    expect leader.post("/seasons", `{"name":"Spring"}`).text_at("name") == "Spring"
    expect leader.post("/seasons", `{"name":" "}`).status() == 400

    expect leader.post("/logout", "").status() == 204
    expect leader.post("/seasons", `{"name":"Autumn"}`).status() == 401
  })
}

// The next two tests keep "customers" apart, and here each is a season. They find every route by
// themselves, including any that's added later.
fn set_up_season(name: Str) -> Customer {
  leader = log_in("leader")
  season = start_season(leader, "Season of {name}")
  (author, partner) = (student(leader, season, name), student(leader, season, "{name}.partner"))
  outcrop = measure(author, season, "Quarry of {name}")
  _ = attach_photo(author, outcrop, "Photo by {name}")
  _ = author.get("/convert?strike=N30E")
  for kind in ["section", "section.svg"] { _ = author.get("{season}/{kind}?start=0,0&end=9,9") }

  leaver = student(leader, season, "{name}.leaver")
  leaver_id = course.enrol(leader, season, "{name}.leaver").text_at("id")
  Customer {
    people: [author, partner],
    staff: [leader],
    staff_only: [
      "POST /seasons", "/seasons/:season/students/*", "/seasons/:season/notebook.csv",
      "/seasons/:season/outcrops.csv",
    ],
    leavers: [(leaver, leader.new_request("DELETE", "{season}/students/{leaver_id}", ""))],
  }
}

test "each route keeps seasons apart" with scenarios {
  set_time_limit(10m)
  access_test.run(with_server, set_up_season)
}

test "no sequence of requests breaks a rule or panics" (seed: request_search.Seed) with scenarios {
  set_time_limit(10m)
  request_search.run(with_server, seed, set_up_season)
}
