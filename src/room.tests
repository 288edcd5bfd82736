import ./samples { on_march }

// A name's first letter is its affiliation. Everyone offers the morning of the 3rd.
fn room_with(names: [Str]) -> Room {
  offers = names.map(name => Offer {
    worker: Worker { id: name, name, affiliation: name.first_bytes(1) },
    hours: Hours([on_march(3, 9, 12)]),
  })

  Room { election: samples.election(), offers }
}

fn seating(tables: [Pair]) -> Text {
  tables.map(pair => "{pair.first.id}+{pair.second.id}").join(" ")
}

test "capacity is limited by pairs, by hours and by the room's tables" {
  expect room_with(["r1", "r2", "r3", "b1"]).capacities(on_march(3, 9, 12)).opening == 600
  expect room_with(["r1", "b1"]).capacities(on_march(3, 9, 13)).opening == 0
  crowded = room_with(["r1", "r2", "r3", "r4", "b1", "b2", "b3", "b4"])
  expect crowded.capacities(on_march(3, 9, 10)).checking == 300
}

test "a table is added for the first envelope that the others can't take" {
  room = room_with(["r1", "r2", "b1", "b2"])
  (envelopes, tables) = each((0, 0), (1, 1), (300, 1), (301, 2))
  expect room.book_tables(:checking, on_march(3, 9, 12), envelopes, []).size == tables
}

test "those who are seated keep their places when a partner drops out" {
  morning = on_march(3, 9, 12)
  seated = room_with(["r1", "b1", "r2", "b2"]).book_tables(:checking, morning, 600, [])
  expect seating(seated) == "r1+b1 r2+b2"
  room = room_with(["g1", "g2", "b1", "r2", "b2"])
  expect seating(room.book_tables(:checking, morning, 600, seated)) == "r2+b2 b1+g1"
}

type Party = red | blue | green

test "the room can staff all the capacity that it reports" (parties: List<Party>) {
  names = List.filled_by(parties.size, i => "{parties[i]} {i}")
  (room, morning) = (room_with(names.map(name => name[..])), on_march(3, 9, 12))
  expect room.most_tables(morning) == room.book_tables(:checking, morning, 900, []).size
}
