type Step = add(rank: u8) | remove_first

test "places leave by rank, whatever order they came in" {
  var lineup = Lineup.new()
  for ticket, rank in [20, 40, 10, 50, 30] { lineup.add(Place { rank, ticket }) }
  for ticket in [2, 0, 4, 1, 3] {
    expect lineup.first()?.ticket == ticket
    lineup.remove_first()
  }

  expect lineup.first() is none
}

test "it behaves as a plain list does" (steps: List<Step>) {
  var lineup = Lineup.new(), list = List<Place>()
  for ticket, step in steps {
    match step {
      :add(rank) => {
        lineup.add(Place { rank, ticket })
        list.push(Place { rank, ticket })
      }
      :remove_first => if lineup.first() is some(first) {
        lineup.remove_first()
        list.retain(place => place != first)
      }
    }

    expect lineup.first() == list.min_by(place => (place.rank, place.ticket))
  }
}
