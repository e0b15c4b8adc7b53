type Step = add(u16, u16, u8) | collect(u16)

test "it agrees with a plain list of the chances of being missed" (steps: List<Step>) {
  // These sizes are on both sides of each new layer.
  size = each(1, 16, 17, 256, 257, 600)
  var chances = SlotChances.new(size), missed = List.filled(size, 1.0)
  for step in steps {
    match step {
      :add(a, b, share) => {
        ends = [Size(a) % (size + 1), Size(b) % (size + 1)].sorted()
        chance = F64(share) / 255.0
        chances.add(ends[0], ends[1], chance)
        for slot in ends[0]..ends[1] { missed[slot] *= 1.0 - chance }
      }
      :collect(pick) => {
        slot = Size(pick) % size
        expect chances.collect(slot).is_near(1.0 - missed[slot], 1e-12)
        missed[slot] = 1.0
      }
    }
  }

  for slot in 0..size {
    expect chances.collect(slot).is_near(1.0 - missed[slot], 1e-12)
  }
}
