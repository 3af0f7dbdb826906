import ./grids { Grid }

fn owing(pairs: [(Size, Size)]) -> List<Obligation> {
  pairs.map(((from, to)) => Obligation { number: 1, from, to, revision: :added, text: "pay" })
}

test "parties that have most to do with each other share a sheet" {
  waiting = owing([(0, 1), (5, 6), (2, 0), (3, 1), (0, 3)])
  expect choose_parties(waiting, 3) == [0, 1, 3]
  expect choose_parties(waiting, 5) == [0, 1, 3, 2]
  expect choose_parties(waiting, 9) == [0, 1, 3, 2, 5, 6]
}

test "a party that everyone owes sits in the middle" {
  seats = Grid.new(:braille).seats()
  seating = arrange([0, 1, 2, 3, 4], owing([(0, 4), (1, 4), (2, 4), (3, 4)]), seats, Seating())
  expect seating[4] == seats[4]
  for party in 0..4 {
    expect [1, 3, 5, 7].any(beside => seating[party] == seats[beside])
  }
}

test "parties stay where they were on an earlier sheet" {
  seats = Grid.new(:braille).seats()
  earlier: Seating = Map.of_pairs([(0, seats[8]), (1, seats[7])])
  expect arrange([0, 1], owing([(0, 1)]), seats, earlier) == earlier
}
