import ./samples { on_march }

type Hour = Int where 0 <= it <= 8
data Offer { from: Hour, to: Hour } where from < to

test "hours cover a span if each hour of it was offered" (offers: List<Offer>, wanted: Offer) {
  hours = Hours(offers.map(offer => on_march(1, offer.from, offer.to)))
  is_offered = every hour in wanted.from..wanted.to {
    offers.any(offer => offer.from <= hour < offer.to)
  }

  expect hours.cover(on_march(1, wanted.from, wanted.to)) == is_offered
}

expect not on_march(1, 9, 10).overlaps(on_march(1, 10, 11))
