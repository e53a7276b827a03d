import ./fixtures { four_size_chart, report }

fn verdicts(outcome: Outcome) -> List<Verdict?> {
  four_size_chart.sizes.map(size => report("ann", size, outcome).verdict(four_size_chart))
}

// These are for an S, an M, an L and an XL, bought by someone whom the chart gives an M.
expect verdicts(:kept) == [:large, :true_to_size, :small, :small]
expect verdicts(:too_small) == [none, :small, :small, :small]
expect verdicts(:too_large) == [:large, :large, none, none]
expect verdicts(:other_return) == [none, none, none, none]

test "a buyer who's off the chart says nothing about it" {
  expect report("ann", "M", each(Outcome.all), chest: each(98, 1181)).verdict(four_size_chart)
    is none
}

test "a majority is more than half of at least five buyers" {
  expect Tally { small: 4, true_to_size: 0, large: 0 }.majority() is none
  expect Tally { small: 3, true_to_size: 1, large: 1 }.majority() == :small
  expect Tally { small: 2, true_to_size: 3, large: 0 }.majority() == :true_to_size
  expect Tally { small: 0, true_to_size: 2, large: 3 }.majority() == :large
  expect Tally { small: 3, true_to_size: 0, large: 3 }.majority() is none
  expect Tally { small: 2, true_to_size: 3, large: 1 }.majority() is none
}
