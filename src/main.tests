// Tests of the whole server, which cut across its routes.
import server/scenarios { anonymous, kill, start }
import ./course { log_in, try_log_in, with_server }

test "the leader logs in, starts a season and logs out" with scenarios {
  with_server(() => {
    expect try_log_in("leader", "a wrong guess").status() == 401
    expect anonymous().post("/seasons", `{"name":"Spring"}`).status() == 401

    leader = log_in("leader")
    kill()
    start([])
    expect leader.post("/seasons", `{"name":"Spring"}`).text_at("name") == "Spring"
    expect leader.post("/seasons", `{"name":" "}`).status() == 400

    expect leader.post("/logout", "").status() == 204
    expect leader.post("/seasons", `{"name":"Autumn"}`).status() == 401
  })
}
