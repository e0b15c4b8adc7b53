// Gathers the chances that a row of slots gets from independent draws. Giving a chance to a whole
// stretch of the row takes logarithmic time.

const block_size = 16

// A chance in `blocks` belongs to every slot in that block, and is handed down when one is read.
pub type Odds { pending: List<F64>, blocks: Box<Odds>? }
  where if blocks is some(above) {
    pending.size > block_size and above.pending.size == pending.size.ceil_div(block_size)
  }

pub fn Odds.new(size: Size) -> Odds {
  claim result.size() == size
  decreases size

  pending = List.filled(size, 0.0)
  if size <= block_size { return Odds { pending, blocks: none } }

  // allow(deep-input): Each level is a sixteenth of the size of the last.
  Odds { pending, blocks: Box.of(Odds.new(size.ceil_div(block_size))) }
}

pub spec fn Odds.size(self) -> Int { @pending.size }

// Gives each slot in `from..to` one more chance of being drawn.
pub fn Odds.add(edit self, from: Size, to: Size, chance: F64) {
  proved require from <= to <= @size()
  claim @size() == (old self).size()
  decreases @pending.size

  (first_block, end_block) = (from.ceil_div(block_size), to / block_size)
  if first_block < end_block and edit @blocks is some(blocks) {
    add_to_each(edit @pending[from..first_block * block_size], chance)
    blocks.add(first_block, end_block, chance)
    add_to_each(edit @pending[end_block * block_size..to], chance)
  } else {
    add_to_each(edit @pending[from..to], chance)
  }
}

// Returns the slot's chance of being drawn at least once since the last time that it was collected.
pub fn Odds.collect(edit self, slot: Size) -> F64 {
  proved require slot < @size()
  claim @size() == (old self).size()
  decreases @pending.size

  if edit @blocks is some(blocks) {
    start = slot - slot % block_size
    end = min(start + block_size, @pending.size)
    add_to_each(edit @pending[start..end], blocks.collect(slot / block_size))
  }

  replace(edit @pending[slot], 0.0)
}

// Returns the chance that at least one of two independent things happens. Unlike the usual
// 1 - (1 - a) * (1 - b), this keeps the precision of tiny chances, which give the largest weights.
pub fn either(a: F64, b: F64) -> F64 { a + b * (1.0 - a) }

fn add_to_each(edit chances: [F64], chance: F64) {
  for edit each in chances { each = either(each, chance) }
}
