// The routes for seasons, and for who is enrolled in each.
import error
import json { Json }
import server/http { Created, Reply, Request, Response, SignedIn, Staff }
import server/members
import server/password_reset
import server/verbs { Verbs }
import ./access
import ./state { database, Enrolment, Name, Season, State }

pub fn add_routes(edit router: http.Router<Text>) {
  // Only the leader may see the students' addresses.
  claim before http.Router.adds(_, route, _) {
    route.entry is :staff or route.text == "GET /seasons"
  }

  router.write("POST /seasons", create)
  router.read("GET /seasons", list)
  router.write("POST /seasons/:season/students", enrol)
  router.read("GET /seasons/:season/students", list_students)
  router.write("DELETE /seasons/:season/students/:id", remove_student)
}

data NewSeason is Json { name: Name }
data SeasonView is Json { id: Text, name: Text }

fn create(leader: Staff<Text>, request: Request, new: NewSeason) -> Response {
  database.write(request, leader, (state, tx) => {
    access.check_leader(tx)
    id = tx.new_id()
    state.seasons.insert(id, Season { name: new.name })
    Created(SeasonView { id, name: new.name }).respond()
  })
}

data SeasonList is Json { seasons: List<SeasonView> }

fn list(caller: SignedIn<Text>, request: Request) -> SeasonList {
  database.read(request, state => seasons_for(caller, state))
}

fn seasons_for(caller: SignedIn<Text>, state: State) -> SeasonList {
  claim every id: Text {
    result.seasons.any(listed => listed.id == id)
      == access.belongs(state, id, caller.id, caller.role)
  }

  claim every listed in result.seasons { state.seasons.row(listed.id)?.name == some(listed.name) }

  var seasons = List<SeasonView>()
  for row in state.seasons.all() {
    if access.may_open(state, row.key(), caller.id, caller.role) {
      seasons.push(SeasonView { id: row.key(), name: row.value().name })
    }
  }

  SeasonList { seasons }
}

data NewStudent is Json { email: Text }
pub data StudentView is Json { id: Text, email: Text }

// Someone who has no password yet is mailed a code to choose one, so enrolling them again replaces
// a lost or expired invitation. A student from an earlier season keeps their account.
fn enrol(leader: Staff<Text>, request: Request, season: Str, new: NewStudent) -> Response {
  database.write(request, leader, (state, tx) => {
    access.check_leader(tx)
    access.check_may_open(state, season, tx.user_id, tx.role)
    student = match tx.members.by_name(new.email) {
      some(member) if not member.invited => member
      else => password_reset.invite(edit tx, new.email, members.as_staff(leader), database)
    }

    state.enrolments.put((season, student.id), Enrolment { email: student.name })
    Created(StudentView { id: student.id, email: student.name }).respond()
  })
}

pub data StudentList is Json { students: List<StudentView> }

fn list_students(leader: Staff<Text>, request: Request, season: Str) -> StudentList {
  database.read(request, state => students_for(http.caller_of_staff(leader), state, season))
}

pub fn students_for(caller: SignedIn<Text>, state: State, season: Str) -> StudentList {
  claim succeeds == access.belongs(state, season, caller.id, caller.role)
  claim if succeeds {
    every id: Text {
      if state.enrolments.row((season, id)) is not none {
        result.students.any(listed => listed.id == id)
      }
    }
  }

  claim if succeeds {
    every listed in result.students {
      state.enrolments.row((season, listed.id))?.email == some(listed.email)
    }
  }

  access.check_may_open(state, season, caller.id, caller.role)
  var students = List<StudentView>()
  for row in state.enrolments.all().under(season) {
    invariant every id: Text {
      if state.enrolments.row((season, id)) is not none {
        _rest.rows_left().has((season, id)) or students.any(listed => listed.id == id)
      }
    }

    students.push(StudentView { id: row.key().1, email: row.value().email })
  }

  StudentList { students }
}

// They keep their account, which may be enrolled in another season.
fn remove_student(leader: Staff<Text>, request: Request, season: Str, id: Str) -> Response {
  database.write(request, leader, (state, tx) => {
    access.check_leader(tx)
    if not state.enrolments.has((season, id)) { fail error.not_found() }
    state.enrolments.remove((season, id))

    // A repeated write is answered from its stored reply, without asking who may open the notebook.
    tx.withhold_stored_responses(id)
    http.empty(204)
  })
}
