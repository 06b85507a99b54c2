// Logging in and out, and choosing a password by a mailed code. Nobody signs up by themselves.
import json { Json }
import server/account
import server/http { Anyone, NoLimit, Request, Response, SignedIn }
import server/members
import server/password_reset
import server/verbs { Verbs }
import ./state { database }

pub fn add_routes(edit router: http.Router<Text>) {
  router.write("POST /logout", log_out)

  // Hashing a password needs a longer time limit.
  router.with(members.slow, group => {
    group.write("POST /login", log_in)
    group.write("POST /reset", reset_password)
  })
}

// The library limits the rate of the public routes here.
fn log_in(_: Anyone<NoLimit>, request: Request) -> Response {
  members.log_in_by_name(request, database)
}

fn log_out(caller: SignedIn<Text>, request: Request) -> Response {
  members.log_out(request, caller, database)
}

data Reset is Json { code: Text, password: account.Password }

fn reset_password(_: Anyone<NoLimit>, request: Request, reset: Reset) -> Response {
  password_reset.finish(request, reset.code, reset.password, database, (_, _) => http.empty(204))
}
