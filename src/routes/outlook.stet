// The projected piles, and where they need another session.
import json { Json }
import server/http { Request, Staff }
import server/verbs { Verbs }
import ../projection { no_progress, Shortfall }
import ../schedule
import ../state { database }
import ../steps { PerStep, Step }
import ./refusals

pub fn add_routes(edit router: http.Router<Text>) { router.read("GET /projection", show) }

// `waiting` is every step's pile as the session starts.
data ProjectedSession {
  id: Text,
  step: Step,
  starts_at: Moment,
  waiting: PerStep<Int>,
  envelopes: Int,
}

data Outlook is Json {
  waiting_now: PerStep<Int>,
  still_expected: Int,
  overdue: Int,
  sessions: List<ProjectedSession>,
  left_waiting: PerStep<Int>,
  sessions_needed: List<Shortfall>,
}

fn show(_: Staff<Text>, request: Request) -> Outlook {
  now = Clock.now()
  database.read(request, state => {
    election = state.election else fail refusals.of_session(:no_election)
    forecast = schedule.forecast_of(state, election)
    var sessions = List<ProjectedSession>(), done = no_progress
    for (id, session) in schedule.upcoming(state) {
      (step, starts_at, envelopes) = (session.step, session.span.starts_at, session.envelopes)
      waiting = forecast.piles(forecast.arriving_by(starts_at), done)
      sessions.push(ProjectedSession { id, step, starts_at, waiting, envelopes })
      done.at(step) += envelopes
    }

    Outlook {
      waiting_now: forecast.piles(0, no_progress),
      still_expected: forecast.still_expected(),
      overdue: forecast.arriving_by(now),
      sessions,
      left_waiting: forecast.piles(forecast.still_expected(), done),
      sessions_needed: forecast.shortfalls(done),
    }
  })
}
