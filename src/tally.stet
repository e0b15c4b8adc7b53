// A row of counts that can be changed, added up and searched in logarithmic time.

const block_size = 16
const max_total = Int.max_value()

// `blocks` has the total of each block of counts. It's absent if they all fit in one block.
pub type Tally { pub readonly counts: List<Int>, blocks: Box<Tally>? }
  // This limits the depth of the recursions below.
  where if blocks is some(above) { above.counts.size < counts.size / 2 }
  // So no part of the row can overflow when it's added up.
  claim (every count in @counts { count >= 0 }) and @counts.sum() <= max_total
  claim if @blocks is some(blocks) { are_block_totals(blocks.counts, @counts) }

spec fn are_block_totals(totals: [Int], counts: [Int]) -> Bool {
  totals.size == counts.size / block_size + 1
    and totals.sum() == counts.sum()
    and every block in 0..totals.size {
      totals[..block].sum() == counts[..block * block_size].sum()
    }
}

// Returns a row of zeros.
pub fn Tally.new(size: Size) -> Tally {
  claim result.counts.size == size and every count in result.counts { count == 0 }
  decreases size

  counts = List.filled(size, 0)
  if size < block_size { return Tally { counts, blocks: none } }

  // allow(deep-input): Each level is a sixteenth of the size of the last.
  Tally { counts, blocks: Box.of(Tally.new(size / block_size + 1)) }
}

pub fn Tally.add(edit self, at: Size, amount: Int) {
  require at < @counts.size
  proved require @counts[at] + amount >= 0 and @counts.sum() + amount <= max_total
  claim @counts == (old @counts).with_item_at(at, (old @counts)[at] + amount)
  decreases @counts.size

  proof part_is_within_whole(@counts, at, at + 1)
  proof if @blocks is some(blocks) { block_has_its_counts(blocks.counts, @counts, at) }

  @counts[at] += amount
  if edit @blocks is some(blocks) { blocks.add(at / block_size, amount) }
}

pub fn Tally.total_between(self, from: Size, to: Size) -> Int {
  require from <= to <= @counts.size
  claim result == @counts[from..to].sum()
  decreases @counts.size

  if to - from <= 2 * block_size { return @add_up(from, to) }
  blocks = @blocks else return @add_up(from, to)
  (first_block, end_block) = (from.ceil_div(block_size), to / block_size)
  proof part_is_within_whole(@counts, from, to)
  prove blocks.counts[first_block..end_block].sum()
    == @counts[first_block * block_size..end_block * block_size].sum()
  @add_up(from, first_block * block_size)
    + blocks.total_between(first_block, end_block)
    + @add_up(end_block * block_size, to)
}

pub fn Tally.is_zero_between(self, from: Size, to: Size) -> Bool {
  require from <= to <= @counts.size
  claim result == every at in from..to { @counts[at] == 0 }

  @total_between(from, to) == 0
}

pub fn Tally.total_before(self, to: Size) -> Int {
  require to <= @counts.size
  claim result == @counts[..to].sum()
  decreases @counts.size

  blocks = @blocks else return @add_up(0, to)
  block = to / block_size
  blocks.total_before(block) + @add_up(block * block_size, to)
}

fn Tally.add_up(self, from: Size, to: Size) -> Int {
  require from <= to <= @counts.size
  claim result == @counts[from..to].sum() and 0 <= result <= @counts.sum()

  proof part_is_within_whole(@counts, from, to)
  @counts[from..to].sum()
}

// Returns the position at which the running total first exceeds `rank`.
pub fn Tally.locate(self, rank: Int) -> Size {
  proved require 0 <= rank < @counts.sum()
  claim result < @counts.size
  claim @counts[..result].sum() <= rank < @counts[..result].sum() + @counts[result]
  decreases @counts.size

  var at: Size = 0
  if @blocks is some(blocks) { at = blocks.locate(rank) * block_size }

  var total = @total_before(at)
  while total + @counts[at] <= rank {
    invariant at < @counts.size and total == @counts[..at].sum() and total <= rank

    total += @counts[at]
    at += 1
  }

  at
}

proof fn part_is_within_whole(counts: [Int], from: Int, to: Int) {
  require 0 <= from <= to <= counts.size, every count in counts { count >= 0 }
  claim 0 <= counts[from..to].sum() <= counts.sum()
  claim every end in 0..=to - from { 0 <= counts[from..to][..end].sum() <= counts.sum() }
}

// So a change that leaves a count at 0 or more does the same for its block's total.
proof fn block_has_its_counts(totals: [Int], counts: [Int], at: Int) {
  require are_block_totals(totals, counts), 0 <= at < counts.size
  require every count in counts { count >= 0 }
  claim counts[at] <= totals[at / block_size]

  block = at / block_size
  end = min((block + 1) * block_size, counts.size)
  prove totals[..block + 1].sum() == counts[..end].sum()
}
