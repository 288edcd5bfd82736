import ./samples { on_march }
import ./spans { Hours }

// A name's first letter is its affiliation. Everyone offers the morning of the 3rd.
fn room_with(names: [Str]) -> Room {
  offers = names.map(name => Offer {
    worker: Worker { id: name, name, affiliation: name.first_bytes(1) },
    hours: Hours([on_march(3, 9, 12)]),
  })

  Room { election: samples.election(), offers }
}

fn seating(tables: [Pair]) -> Text {
  tables.map(pair => "{pair.first.id}+{pair.second.id}").join(" ")
}

test "capacity is limited by pairs, by hours and by the room's tables" {
  expect room_with(["r1", "r2", "r3", "b1"]).crew(on_march(3, 9, 12)).capacities().opening == 600
  expect room_with(["r1", "b1"]).crew(on_march(3, 9, 13)).capacities().opening == 0
  crowded = room_with(["r1", "r2", "r3", "r4", "b1", "b2", "b3", "b4"])
  expect crowded.crew(on_march(3, 9, 10)).capacities().checking == 300
}

test "a table is added for the first envelope that the others can't take" {
  room = room_with(["r1", "r2", "b1", "b2"])
  (envelopes, tables) = each((0, 0), (1, 1), (300, 1), (301, 2))
  expect room.crew(on_march(3, 9, 12)).book_tables(:checking, envelopes, []).size == tables
}

test "those who are seated keep their places when a partner drops out" {
  morning = on_march(3, 9, 12)
  seated = room_with(["r1", "b1", "r2", "b2"]).crew(morning).book_tables(:checking, 600, [])
  expect seating(seated) == "r1+b1 r2+b2"
  room = room_with(["g1", "g2", "b1", "r2", "b2"])
  expect seating(room.crew(morning).book_tables(:checking, 600, seated)) == "r2+b2 b1+g1"
}

test "new seats go to those with the fewest hours, worked or booked, and then by joining" {
  var room = room_with(["r1", "b1", "r2", "b2", "r3", "b3"])
  morning = on_march(3, 9, 12)
  everyone = room.crew(morning).book_tables(:checking, 900, [])
  room.add_shifts(on_march(2, 9, 11), everyone[..1])
  room.add_bookings(on_march(4, 9, 10), everyone[..2])
  expect seating(room.crew(morning).book_tables(:checking, 900, [])) == "r3+b3 r2+b2 r1+b1"

  // Nobody is moved just to even out the hours.
  expect seating(room.crew(morning).book_tables(:checking, 600, everyone[..1])) == "r1+b1 r3+b3"
}

type Party = red | blue | green

test "the room can staff all the capacity that it reports" (parties: List<Party>) {
  names = List.filled_by(parties.size, i => "{parties[i]} {i}")
  (room, morning) = (room_with(names.map(name => name[..])), on_march(3, 9, 12))
  expect room.crew(morning).most_tables() == room.crew(morning).book_tables(:checking, 900, []).size
}

fn are_partners(tables: [Pair], one: Worker, other: Worker) -> Bool {
  tables.any(pair => pair.partner_of(one.id) == other)
}

// Tries every way of seating them all in mixed pairs. It's none if there's no way.
fn most_kept_together(workers: [Worker], was: [Pair]) -> Int? {
  first = workers.first() else return 0
  workers
    .filter(other => other.affiliation != first.affiliation)
    .filter_map(partner => {
      kept = try most_kept_together(workers[1..].filter(other => other != partner), was)
      if are_partners(was, first, partner) { kept + 1 } else { kept }
    })
    .max()
}

type Tables = Int where 1 <= it <= 5
type Number = Int where 0 <= it <= 11

// Each round has so many tables' work, a worker who can't come, and one who has confirmed.
test "no seating of the same workers keeps more pairs together" (
  parties: [Party; 12],
  rounds: [(Tables, Number, Number); 6],
) {
  names = List.filled_by(parties.size, i => "{parties[i]} {i}")
  var room = room_with(names.map(name => name[..])), was = List<Pair>()
  room.election.tables = 5
  for (wanted, absent, confirmed) in rounds {
    var answers = Answers {}
    answers.set(names[confirmed], :confirmed)
    answers.set(names[absent], :declined)
    crew = room.crew(on_march(3, 9, 12), answers)
    envelopes = 300 * min(wanted, crew.most_tables())
    tables = crew.book_tables(:checking, envelopes, was)
    expect was.count(pair => are_partners(tables, pair.first, pair.second))
      == most_kept_together(tables.flat_map(pair => pair.workers()), was)

    // Every change revises the schedule, so doing it again has to move nobody.
    expect crew.book_tables(:checking, envelopes, tables) == tables
    was = tables
  }
}
