// The hours that workers offer.
import json { Json }
import server/http { Request, Response, SignedIn }
import server/verbs { Verbs }
import ../access
import ../spans { Hours, Span }
import ../state { database }
import ./refusals

const max_workers = 1_000

pub fn add_routes(edit router: http.Router<Text>) {
  router.read("GET /me/hours", show)

  // allow(mass-assignment): the sender chooses both ends of a Span.
  router.write("PUT /me/hours", offer)
}

type OfferedSpans = List<Span> where it.size <= 200
data OfferedHours is Json { hours: OfferedSpans }

fn show(caller: SignedIn<Text>) -> OfferedHours {
  state = database.state()
  access.check_worker(state, caller.id)
  hours = state.hours.get(caller.id) else Hours([])
  OfferedHours { hours: hours.spans }
}

// Replaces all that the worker offered before.
fn offer(caller: SignedIn<Text>, request: Request, offered: OfferedHours) -> Response {
  hours = Hours(offered.hours)
  database.write(request, caller, (state, tx) => {
    access.check_worker(state, tx.user_id)
    if hours.spans.is_empty() {
      state.hours.remove(tx.user_id)
    } else {
      state.hours.put(tx.user_id, hours)
    }

    if state.hours.size() > max_workers {
      fail refusals.over_quota(max_workers, "workers who offer hours")
    }

    http.json_of(200, OfferedHours { hours: hours.spans })
  })
}
