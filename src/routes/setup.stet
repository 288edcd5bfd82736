// The election's settings, which anyone may read.
import error
import server/http { Anyone, Request, Response, Staff }
import server/verbs { Verbs }
import ../election { Election }
import ../schedule
import ../session { timing_refusal }
import ../state { database, State }
import ./freshness
import ./refusals

pub fn add_routes(edit router: http.Router<Text>) {
  router.read("GET /election", show)

  // allow(mass-assignment): the manager sets every field of an Election.
  router.write("PUT /election", set_up)
}

fn show(_: Anyone) -> Election { error.found(database.state().election) }

fn set_up(manager: Staff<Text>, request: Request, wanted: Election) -> Response {
  database.write(request, manager, (state, tx) => {
    if not wanted.tells_affiliations_apart() {
      refusal = error.bad_request("must be 2 to 100 different names")
      fail error.with_field(refusal, "affiliations")
    }

    freshness.catch_up(edit state, tx.now)
    if state.election is some(current) { check_change(state, current, wanted) }
    state.election = wanted
    http.json_of(200, wanted)
  })
}

// Refuses new settings that would undo what has been arranged under the current ones.
fn check_change(state: State, current: Election, wanted: Election) {
  claim if succeeds {
    every affiliation in current.affiliations {
      wanted.affiliations.has(affiliation)
        or state.people.count_by(it => it.approved_affiliation, affiliation) == 0
    }
  }

  claim if succeeds {
    every id: Text {
      if state.people.row(id) is some(person)
          and person.is_approved
          and person.role is :worker(party)
          and current.affiliations.has(party) {
        wanted.affiliations.has(party)
      }
    }
  }

  claim if succeeds {
    every id: Text {
      if state.sessions.row(id) is some(session) and session.holds_room() {
        session.observers.size <= wanted.observer_places
          and if session.status is :running {
            session.tables.size <= wanted.tables
          } else {
            session.announced_at + 1h * wanted.notice_hours <= session.span.starts_at
              and session.span.ends_at <= wanted.counting_starts_at
          }
      }
    }
  }

  // Otherwise workers under its old name and its new one would pass for a mixed pair.
  for affiliation in current.affiliations {
    is_in_use = state.people.count_by(it => it.approved_affiliation, affiliation) > 0
    if is_in_use and not wanted.affiliations.has(affiliation) {
      fail error.conflict(
        "an approved worker's affiliation has to stay listed",
        code: "affiliation_in_use",
      )
    }
  }

  for (_, session) in schedule.upcoming(state) {
    if session.observers.size > wanted.observer_places { fail refusals.of_session(:no_place) }
    if session.status is :running {
      if session.tables.size > wanted.tables {
        fail error.conflict("the running session has those tables", code: "session_running")
      }
    } else if timing_refusal(session.span, wanted, session.announced_at) is some(refusal) {
      fail refusals.of_session(refusal)
    }
  }
}
