// The routes for seasons.
import json { Json }
import server/http { Created, Reply, Request, Response, Staff }
import server/verbs { Verbs }
import ./access
import ./state { database, Name, Season }

pub fn add_routes(edit router: http.Router<Text>) { router.write("POST /seasons", create) }

data NewSeason is Json { name: Name }
data SeasonView is Json { id: Text, name: Text }

fn create(leader: Staff<Text>, request: Request, new: NewSeason) -> Response {
  database.write(request, leader, (state, tx) => {
    access.check_leader(tx)
    id = tx.new_id()
    state.seasons.insert(id, Season { name: new.name })
    Created(SeasonView { id, name: new.name }).respond()
  })
}
