// A worker's own limit on their hours.
import json { Json }
import server/http { Request, Response, SignedIn }
import server/verbs { Verbs }
import ../access
import ../limits { MaxHours }
import ../state { database }

pub fn add_routes(edit router: http.Router<Text>) {
  router.read("GET /me/limit", show)
  router.write("PUT /me/limit", set)
}

data OwnLimit { max_hours: MaxHours? }
OwnLimit is Json { writes_null = true }

fn show(caller: SignedIn<Text>) -> OwnLimit {
  state = database.state()
  access.check_worker(state, caller.id)
  OwnLimit { max_hours: state.limits.get(caller.id) }
}

fn set(caller: SignedIn<Text>, request: Request, wanted: OwnLimit) -> Response {
  database.write(request, caller, (state, tx) => {
    access.check_worker(state, tx.user_id)
    match wanted.max_hours {
      some(hours) => state.limits.put(tx.user_id, hours)
      none => state.limits.remove(tx.user_id)
    }

    http.json_of(200, wanted)
  })
}
