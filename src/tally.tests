test "it agrees with a plain list" (additions: List<(u16, u8)>) {
  // These sizes are on both sides of each new level.
  size = each(1, 15, 16, 17, 239, 240, 256, 300)
  var tally = Tally.new(size), plain = List.filled(size, 0)
  for (pick, amount) in additions {
    at = Int(pick) % size
    change = Int(amount) % 3 - plain[at]
    tally.add(at, change)
    plain[at] += change
  }

  expect tally.counts == plain
  var total = 0
  for at, count in plain {
    expect tally.total_before(at) == total
    expect tally.total_between(at / 2, at) == plain[at / 2..at].sum()
    for rank in total..total + count { expect tally.locate(rank) == at }
    total += count
  }

  expect tally.total_before(size) == total
}

test "an empty row adds up to nothing" { expect Tally.new(0).total_between(0, 0) == 0 }

test "a row of four levels finds each of its members" {
  var tally = Tally.new(5000)
  for at in 0..5000 by 7 { tally.add(at, 1) }
  for rank in 0..715 { expect tally.locate(rank) == rank * 7 }
  expect tally.total_between(1, 5000) == 714
}
