type Party = red | blue | green | yellow

fn workers_of(parties: [Party]) -> List<Worker> {
  List.filled_by(parties.size, i => Worker { id: "{i}", name: "", affiliation: parties[i].name })
}

fn seating(parties: [Party], wanted: Size) -> Text {
  pair_up(workers_of(parties), wanted).map(pair => "{pair.first.id}+{pair.second.id}").join(" ")
}

expect seating([], 1) == ""
expect seating([:red, :red, :red], 1) == ""
expect seating([:red, :red, :blue, :blue], 1) == "0+2"
expect seating([:red, :blue, :green, :red], 2) == "0+1 2+3"
expect seating([:red, :blue, :green, :green], 2) == "0+2 1+3"

type Wanted = Int where 0 <= it <= 20

test "no way of pairing fills more tables" (parties: List<Party>, wanted: Wanted) {
  // Each table takes two workers, and one of them is from outside the largest party.
  largest = Party.all.map(party => parties.count(other => other == party)).max() else 0
  most = min(parties.size / 2, parties.size - largest)
  expect pair_up(workers_of(parties), wanted).size == min(wanted, most)
}
