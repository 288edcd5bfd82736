// Shows that sessions which were sized one after another, as `staff_in_order` does it, take just
// the piles that the promises give them once they're stored.
import ../election { Election }
import ../projection { Forecast, is_sized, Load, processed, Turn }
import ../promises { done_by, pile_at, work_by }
import ../schedule
import ../session { Session }
import ../state { State }
import ../steps { Step }

// The sessions are given the loads that were worked out for their turns, unless they're running.
pub spec fn takes_load(session: Session, turn: Turn, load: Load) -> Bool {
  turn.step == session.step
    and turn.starts_at == session.span.starts_at
    and session.envelopes
      == (if session.status is :running { turn.capacity } else { load.envelopes })
}

pub proof fn loads_are_supplied(
  state: State,
  election: Election,
  listed: [(Text, Session)],
  forecast: Forecast,
  turns: [Turn],
  loads: [Load],
) {
  require state.election == election, promises.is_orderly(state)
  require schedule.lists_upcoming(state, listed), schedule.is_forecast_of(state, election, forecast)
  require turns.size == listed.size, loads.size == listed.size
  require every i in 0..listed.size { takes_load(listed[i].1, turns[i], loads[i]) }
  require every i in 0..listed.size { is_sized(forecast, turns[i], loads[..i], loads[i]) }
  claim promises.none_outruns_its_envelopes(state)
  claim every i, (_, session) in listed {
    session.envelopes
      == min(pile_at(state, election, session.step, session.span.starts_at), turns[i].capacity)
  }

  prove every j in 0..listed.size {
    every i in 0..j {
      listed[i].1.span.ends_at <= listed[j].1.span.starts_at and listed[j].1.status is :planned
    }
  }

  // A running session is the first, so it finds its whole tray.
  prove every i in 0..listed.size {
    loads[i].step == listed[i].1.step and loads[i].envelopes == listed[i].1.envelopes
  }

  prove every i in 0..listed.size {
    listed[i].1.envelopes == min(
      pile_at(state, election, listed[i].1.step, listed[i].1.span.starts_at),
      turns[i].capacity,
    )
  } by {
    done_is_processed(state, listed, loads, i, :checking)
    done_is_processed(state, listed, loads, i, :opening)
    done_is_processed(state, listed, loads, i, :flattening)
  }
}

// If no session will have ended by some time, none has taken anything from a step's tray.
pub proof fn first_finds_its_tray(state: State, election: Election, step: Step, time: Moment) {
  require every id: Text {
    if state.sessions.row(id) is some(session) and promises.is_to_come(session) {
      time < session.span.ends_at
    }
  }

  claim pile_at(state, election, step, time) >= state.ledger.trays.waiting.at(step)
}

// The stored sessions that end before one starts are those that are listed before it.
proof fn done_is_processed(
  state: State,
  listed: [(Text, Session)],
  loads: [Load],
  at: Int,
  step: Step,
) {
  require schedule.lists_upcoming(state, listed), loads.size == listed.size, 0 <= at < listed.size
  require every i in 0..at { listed[i].1.span.ends_at <= listed[at].1.span.starts_at }
  require every i in 0..at {
    loads[i].step == listed[i].1.step and loads[i].envelopes == listed[i].1.envelopes
  }

  claim done_by(state, step, listed[at].1.span.starts_at) == processed(loads[..at], step)

  time = listed[at].1.span.starts_at
  same_items_same_sum(
    state.sessions.entries(),
    listed[..at],
    ((_, session)) => work_by(session, step, time),
  )
}

// Two lists without repeats have the same sum if they share every item that adds to it.
pub proof fn same_items_same_sum<T: Exact>(a: [T], b: [T], amount: fn(T) -> Int) {
  require a.all_distinct(item => item), b.all_distinct(item => item)
  require every item in a { amount(item) == 0 or b.has(item) }
  require every item in b { a.has(item) }
  claim a.sum(amount) == b.sum(amount)
  decreases a.size

  last = a.last() else return
  rest = a[..a.size - 1]
  if b.find_where(item => item == last) is some(at) {
    same_items_same_sum(rest, b.without(at), amount)
  } else {
    same_items_same_sum(rest, b, amount)
  }
}
