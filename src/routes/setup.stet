// The election's settings, which anyone may read.
import error
import server/http { Anyone, Request, Response, Staff }
import server/verbs { Verbs }
import ../election { Election }
import ../state { database }

pub fn add_routes(edit router: http.Router<Text>) {
  router.read("GET /election", show)

  // allow(mass-assignment): the manager sets every field of an Election.
  router.write("PUT /election", set_up)
}

fn show(_: Anyone) -> Election { error.found(database.state().election) }

fn set_up(manager: Staff<Text>, request: Request, wanted: Election) -> Response {
  database.write(request, manager, (state, _) => {
    state.election = wanted
    http.json_of(200, wanted)
  })
}
