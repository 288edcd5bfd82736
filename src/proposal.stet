// The sessions that should be added in the room's free slots.
import ./election { Election }
import ./planner { Period }
import ./projection { no_progress, Shortfall, Turn }
import ./room { Room }
import ./schedule
import ./session { timing_refusal }
import ./spans { Span }
import ./state { State }
import ./steps { per_step, Step }

pub data Addition { step: Step, span: Span, envelopes: Int }

// `still_needed` is the work that's left even with the additions.
pub data Proposal { additions: List<Addition>, still_needed: List<Shortfall> }

pub fn propose(state: State, election: Election, now: Moment) -> Proposal {
  forecast = schedule.forecast_of(state, election)
  periods = periods_of(state, schedule.room_of(state, election), now)
  var used = List<Period>(), turns = List<Turn>()
  for at, choice in planner.choose_steps(forecast, periods) {
    step = choice else continue
    period = periods[at]
    used.push(period)
    turns.push(Turn { step, starts_at: period.span.starts_at, capacity: period.capacity.at(step) })
  }

  var additions = List<Addition>(), done = no_progress
  for at, load in forecast.loads(turns) {
    done.at(load.step) += load.envelopes
    if used[at].booked is none {
      additions.push(Addition { step: load.step, span: used[at].span, envelopes: load.envelopes })
    }
  }

  Proposal { additions, still_needed: forecast.shortfalls(done) }
}

// The sessions to come, and the slots that could still be booked, in order of time.
fn periods_of(state: State, room: Room, now: Moment) -> List<Period> {
  sessions = schedule.upcoming(state)
  var periods = sessions.map(((_, session)) => {
    capacity = schedule.turn_of(room.crew(session.span), session).capacity
    Period { span: session.span, capacity: per_step<Size>(_ => capacity), booked: session.step }
  })

  for span in state.slots.all().values() {
    if timing_refusal(span, room.election, now) is not none { continue }
    if sessions.any(((_, session)) => session.is_in_the_way(span)) { continue }
    periods.push(Period { span, capacity: room.crew(span).capacities() })
  }

  periods.sorted_by(period => period.span.starts_at)
}
