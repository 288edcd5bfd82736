import ./election { PerThousand }
import ./projection { Arrival }
import ./samples { march, on_march, piles }
import ./steps { per_step }
import ./trays { Envelopes }

// One day: the envelopes that come at 08:00, and the table-hours in its period at 09:00.
data Day { arriving: Envelopes, table_hours: Size, booked: Step? = none }

type Pile = Int where 0 <= it <= 2_000

// Each step's pile before the first day, and how many in a thousand it sets aside.
data Outset { waiting: [Pile; 3] = [0; 3], set_aside: [PerThousand; 3] = [0; 3] }

fn plan_days(days: [Day], outset: Outset = Outset {}) -> List<Step?> {
  var speeds = samples.election().speeds
  for at, step in Step.all {
    speeds.at(step).set_aside_per_thousand = outset.set_aside[at]
  }

  var arrivals = List<Arrival>(), periods = List<Period>()
  for at, day in days {
    arrivals.push(Arrival { due_at: march(at, 8), envelopes: day.arriving })
    capacity = per_step<Size>(step => day.table_hours * speeds.at(step).per_table_hour)
    periods.push(Period { span: on_march(at, 9, 10), capacity, booked: day.booked })
  }

  trays = piles(outset.waiting[0], outset.waiting[1], outset.waiting[2])
  choose_steps(Forecast { trays, arrivals, speeds }, periods)
}

// A plain model, which moves envelopes along four trays. The last has the finished ones.
fn play(days: [Day], steps: [Step?], outset: Outset = Outset {}) -> [Int; 4] {
  var trays: [Int; 4] = [outset.waiting[0], outset.waiting[1], outset.waiting[2], 0]
  var thousandths = [0, 0, 0]  // of an envelope, which a step's next session carries on from
  for at, day in days {
    trays[0] += day.arriving
    step = steps[at] else continue
    from = Int(step)
    moved = min(trays[from], day.table_hours * [100, 200, 300][from])
    trays[from] -= moved
    thousandths[from] += moved * (1_000 - outset.set_aside[from])
    trays[from + 1] += thousandths[from] / 1_000
    thousandths[from] %= 1_000
  }

  trays
}

fn most_finished(days: [Day], chosen: List<Step?>, outset: Outset) -> Int {
  day = days.get(chosen.size) else return play(days, chosen, outset)[3]
  allowed = Step.all.filter(step => (day.booked else step) == step)
  allowed.map(step => most_finished(days, chosen + [some(step)], outset)).max() else 0
}

test "it waits for the last delivery if one session can then take everything" {
  days = [100, 100, 0, 0, 0].map(arriving => Day { arriving, table_hours: 2 })
  expect plan_days(days) == [none, :checking, :opening, :flattening, none]
}

test "a long plan divides its time by the steps' speeds" {
  // 6,000 envelopes take 60 table-hours to check, 30 to open and 20 to flatten.
  days = List.filled(110, Day { arriving: 1_000, table_hours: 1 })
  expect play(days, plan_days(days))[3] == 6_000
}

type Few = Int where 0 <= it <= 6
type Week = List<(Few, Few, Step?)> where it.size <= 7

fn check_week(week: Week, outset: Outset) {
  days =
    week.map(((sacks, table_hours, booked)) => Day { arriving: sacks * 130, table_hours, booked })
  steps = plan_days(days, outset)
  expect play(days, steps, outset)[3] == most_finished(days, [], outset)
  for at, day in days {
    if day.booked is not none {
      expect steps[at] == day.booked
    } else if steps[at] is not none {
      var without = copy steps
      without[at] = none
      expect play(days, without, outset) != play(days, steps, outset)
    }
  }
}

test "no plan for a week finishes more, and every session is needed" (week: Week) {
  check_week(week, Outset {})
}

test "no plan for a week finishes more, whatever is in the trays or set aside" (
  week: Week,
  outset: Outset,
) {
  check_week(week, outset)
}
