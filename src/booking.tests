import ./samples { book_in, morning, office }

test "a session is booked only where there's a free room, a pair and work" {
  var state = office(received: 400)
  book_in(edit state, "4", :checking, morning(4))
  expect book_in(edit state, "same", :opening, morning(4)) fails :room_taken
  expect book_in(edit state, "3", :opening, morning(3)) fails :no_work
  expect book_in(edit state, "5", :checking, morning(5)) fails :no_work

  for id in ["b1", "b2"] { state.remove_person(id) }
  expect book_in(edit state, "6", :opening, morning(6)) fails :no_pair
}
