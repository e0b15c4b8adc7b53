import random

test "drawing as many as there are gives them all" {
  var rng = random.new(1)
  expect draw(edit rng, 4, 4).sorted() == [0, 1, 2, 3]
  expect draw(edit rng, 0, 0).is_empty()
}

test "every three of six numbers are drawn equally often" {
  var rng = random.new(1), times_drawn = Map<List<Int>, Int>()
  for _ in 0..20_000 { times_drawn.increment(draw(edit rng, 3, 6).sorted()) }

  // Each of the 20 sets is expected 1,000 times, with a standard deviation of 31.
  expect times_drawn.size == 20
  for _, times in times_drawn { expect 875 <= times <= 1125 }
}
