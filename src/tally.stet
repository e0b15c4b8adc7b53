// A row of counts that can be changed, added up and searched in logarithmic time.

const block_size = 16

// `blocks` has the total of each block of counts. It's absent if they all fit in one block.
pub type Tally { pub readonly counts: List<Int>, blocks: Box<Tally>? }
  claim if @blocks is some(blocks) { are_block_totals(blocks.counts, @counts) }

spec fn are_block_totals(totals: [Int], counts: [Int]) -> Bool {
  totals.size == counts.size / block_size + 1 and every block in 0..totals.size {
    totals[..block].sum() == counts[..block * block_size].sum()
  }
}

// Returns a row of zeros.
pub fn Tally.new(size: Size) -> Tally {
  claim result.counts.size == size and every count in result.counts { count == 0 }
  decreases size

  counts = List.filled(size, 0)
  if size < block_size { return Tally { counts, blocks: none } }

  // allow(deep-input): Each level is a sixteenth of the size of the last.
  Tally { counts, blocks: Box.of(Tally.new(size / block_size + 1)) }
}

pub fn Tally.add(edit self, at: Size, amount: Int) {
  require at < @counts.size
  claim @counts == (old @counts).with_item_at(at, (old @counts)[at] + amount)

  @counts[at] += amount
  if edit @blocks is some(blocks) { blocks.add(at / block_size, amount) }
}

pub fn Tally.total_between(self, from: Size, to: Size) -> Int {
  require from <= to <= @counts.size
  claim result == @counts[from..to].sum()

  if to - from <= block_size { return @counts[from..to].sum() }
  @total_before(to) - @total_before(from)
}

pub fn Tally.total_before(self, to: Size) -> Int {
  require to <= @counts.size
  claim result == @counts[..to].sum()

  blocks = @blocks else return @counts[..to].sum()
  block = to / block_size
  blocks.total_before(block) + @counts[block * block_size..to].sum()
}

// Returns the position at which the running total first exceeds `rank`.
pub fn Tally.locate(self, rank: Int) -> Size {
  require rank >= 0
  claim result < @counts.size
  claim @counts[..result].sum() <= rank < @counts[..result].sum() + @counts[result]

  var at: Size = 0
  if @blocks is some(blocks) { at = blocks.locate(rank) * block_size }

  var total = @total_before(at)
  while total + @counts[at] <= rank {
    total += @counts[at]
    at += 1
  }

  at
}
