// Logging in and out, and choosing a password by a mailed code. Nobody signs up by themselves.
import json { Json }
import server/account
import server/http { Anyone, NoLimit, Request, Response, SignedIn }
import server/members
import server/password_reset
import server/verbs { Verbs }
import ./state { database }

pub fn add_routes(edit router: http.Router<Text>) {
  router.write("POST /logout", log_out)
  router.write("POST /forgot", request_code)

  // Hashing a password needs a longer time limit.
  router.with(members.slow, group => {
    group.write("POST /login", log_in)
    group.write("POST /reset", reset_password)
  })
}

// The library limits the rate of the public routes here.
fn log_in(_: Anyone<NoLimit>, request: Request) -> Response {
  members.log_in_by_name(request, database)
}

fn log_out(caller: SignedIn<Text>, request: Request) -> Response {
  members.log_out(request, caller, database)
}

// The address is called `name`, as it is in a login.
data Forgotten is Json { name: Text }

// The reply is the same for any address, so that it doesn't show who is on the course.
fn request_code(_: Anyone<NoLimit>, request: Request, forgotten: Forgotten) -> Response {
  // A whole camp may share one IP address, so this is more than the library's 60.
  password_reset.request_code(request, forgotten.name, database, max_hourly_per_ip: 600)
  http.empty(202)
}

data Reset is Json { code: Text, password: account.Password }

fn reset_password(_: Anyone<NoLimit>, request: Request, reset: Reset) -> Response {
  password_reset.finish(request, reset.code, reset.password, database, (_, _) => http.empty(204))
}
