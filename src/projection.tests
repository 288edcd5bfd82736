import ./samples { march, piles }

fn forecast_of(trays: Trays, arrivals: List<Arrival> = []) -> Forecast {
  Forecast { trays, arrivals, speeds: samples.election().speeds }
}

// The loads of one session a day, from the 1st, each with a step and a capacity.
fn daily_loads(forecast: Forecast, days: [(Step, Size)]) -> List<Int> {
  turns = List.filled_by(days.size, i => Turn {
    step: days[i].0,
    starts_at: march(i + 1, 9),
    capacity: days[i].1,
  })

  forecast.loads(turns).map(load => Int(load.envelopes))
}

test "each session gets what the earlier ones will have produced" {
  forecast = forecast_of(piles(500, 20, 0))
  expect daily_loads(forecast, [(:checking, 300), (:opening, 900), (:flattening, 100)])
    == [300, 320, 100]
  expect daily_loads(forecast, [(:flattening, 900), (:opening, 900), (:opening, 900)]) == [0, 20, 0]
}

test "a delivery counts only if it's due by the session's start" {
  forecast = forecast_of(piles(0, 0, 0), [
    Arrival { due_at: march(1, 9) + 1ms, envelopes: 7 },
    Arrival { due_at: march(1, 9), envelopes: 100 },
  ])
  expect daily_loads(forecast, [(:checking, 900), (:checking, 900)]) == [100, 7]
}

test "envelopes that are expected to be set aside don't reach the next step" {
  var forecast = forecast_of(piles(101, 0, 0))
  forecast.speeds.checking.set_aside_per_thousand = 20
  expect daily_loads(forecast, [(:checking, 900), (:opening, 900)]) == [101, 98]
}

test "no step processes more envelopes than there are" (
  forecast: Forecast,
  days: List<(Step, Size)>,
) {
  loads = daily_loads(forecast, days)
  var supply = forecast.arrivals.sum(arrival => arrival.envelopes)
  for step in Step.all {
    var total = 0
    for i, load in loads {
      if days[i].0 == step { total += load }
    }

    expect total <= supply + forecast.trays.waiting.at(step)
    supply = total
  }
}
