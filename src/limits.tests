import ./samples { march, on_march }

expect lower(none, none) is none
expect lower(3, none) == 3 and lower(none, 3) == 3
expect lower(3, 8) == 3 and lower(8, 3) == 3

test "a limit is for any 24 hours, and not for a calendar day" {
  monday = [on_march(1, 9, 12), on_march(1, 13, 16)]
  expect fits(on_march(2, 9, 12), monday, 6)
  expect not fits(Span { starts_at: march(2, 9) - 1us, ends_at: march(2, 12) }, monday, 6)
  expect fits(on_march(1, 20, 21), monday, 7) and not fits(on_march(1, 20, 21), monday, 6)
}

test "a session may be longer than a day only with a limit of 24" {
  expect fits(on_march(1, 0, 100), [], 24) and not fits(on_march(1, 0, 100), [], 23)
}

test "being over the limit keeps a worker only from the sessions within 24 hours of that" {
  long_day = [on_march(2, 9, 15)]
  expect fits(on_march(3, 12, 13), long_day, 3) and not fits(on_march(3, 11, 12), long_day, 3)
  expect fits(on_march(1, 11, 12), long_day, 3) and not fits(on_march(1, 12, 13), long_day, 3)
}

type Start = Int where 0 <= it <= 60
type Length = Int where 1 <= it <= 9
type Shifts = List<(Start, Length)> where it.size <= 6

// The shifts are in any order, and may overlap. Days begin on every half hour.
test "it agrees with trying every day" (new: (Start, Length), held: Shifts, limit: MaxHours) {
  is_at = (held + [new]).map(((start, length)) => {
    List.filled_by(300, half => 2 * (start + 30) <= half < 2 * (start + 30 + length))
  })

  is_within = every from in 0..250 {
    not is_at[held.size][from..from + 48].has(true)
      or is_at.sum(halves => halves[from..from + 48].count(it => it)) <= 2 * limit
  }

  shifts = held.map(((start, length)) => on_march(1, start, start + length))
  expect fits(on_march(1, new.0, new.0 + new.1), shifts, limit) == is_within
}
