test "the rate follows the last minute, and is estimated before one has passed" {
  var tally = Tally(), rates = List<Int>()
  for chains in [1, 1, 1, 1, 1, 1, 1, 0, 0] {
    for _ in 0..600 { tally.step() }
    for _ in 0..chains { tally.add_chain() }
    rates.push(tally.chains_a_minute())
  }

  expect rates == [3, 6, 6, 6, 6, 6, 6, 5, 4] and tally.total == 7
}
