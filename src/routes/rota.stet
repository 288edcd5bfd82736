// The manager's view of every worker's hours and answers.
import json { Json }
import server/http { Request, Staff }
import server/verbs { Verbs }
import ../limits { MaxHours }
import ../pairing { seated_ids }
import ../session { Session }
import ../state { database, State }

pub fn add_routes(edit router: http.Router<Text>) { router.read("GET /rota", show) }

data WorkerView {
  id: Text,
  name: Text,
  affiliation: Text,
  max_hours: MaxHours?,
  minutes_worked: Int,
  minutes_booked: Int,
  unconfirmed: List<Text>,
  declined: List<Text>,
  stood_down: List<Text>,
}

WorkerView is Json { writes_null = true }

data Rota is Json { workers: List<WorkerView> }

// What the sessions add up to for one worker. The lists have sessions' ids, in order of time.
data Tally {
  worked: Duration = 0s,
  booked: Duration = 0s,
  unconfirmed: List<Text> = [],
  declined: List<Text> = [],
  stood_down: List<Text> = [],
}

fn tallies_of(state: State, now: Moment) -> Map<Text, Tally> {
  var tallies = Map<Text, Tally>(), sessions = state.sessions.all().to_list()
  sessions.sort_by(((_, session)) => session.span.starts_at)
  for (id, session) in sessions {
    (answers, is_listed) = (state.answers_for(id), now < session.span.ends_at)
    for worker_id in seated_ids(session.tables) {
      edit tally = tallies.get_or_insert(worker_id, Tally {})
      match session.status {
        :running | :finished => tally.worked += session.span.length()
        :planned => {
          tally.booked += session.span.length()
          if is_listed and answers.of(worker_id) != :confirmed { tally.unconfirmed.push(id) }
        }
        :canceled | :missed => {}
      }
    }

    if not is_listed { continue }
    for worker_id, answer in answers.by_worker {
      edit tally = tallies.get_or_insert(worker_id, Tally {})
      match answer {
        :declined => tally.declined.push(id)
        :stood_down => tally.stood_down.push(id)
        :confirmed => {}
      }
    }
  }

  tallies
}

fn show(_: Staff<Text>, request: Request) -> Rota {
  now = Clock.now()
  database.read(request, state => {
    var tallies = tallies_of(state, now), workers = List<WorkerView>()
    for row in state.people.all() {
      (id, person) = (row.key(), row.value())
      if not person.is_approved { continue }
      affiliation = person.affiliation() else continue
      tally = tallies.swap_remove(id) else Tally {}
      workers.push(WorkerView {
        id,
        name: person.name,
        affiliation,
        max_hours: limits.lower(state.election?.max_hours, state.limits.get(id)),
        minutes_worked: tally.worked / 1m,
        minutes_booked: tally.booked / 1m,
        unconfirmed: tally.unconfirmed,
        declined: tally.declined,
        stood_down: tally.stood_down,
      })
    }

    Rota { workers }
  })
}
