// A row of counts that can be changed, added up and searched in logarithmic time.

const block_size = 16

// `blocks` has the total of each block of counts. It's absent if they all fit in one block.
pub type Tally { pub readonly counts: List<Int>, blocks: Box<Tally>? }

// Returns a row of zeros.
pub fn Tally.new(size: Size) -> Tally {
  counts = List.filled(size, 0)
  if size < block_size { return Tally { counts, blocks: none } }
  Tally { counts, blocks: Box.of(Tally.new(size / block_size + 1)) }
}

pub fn Tally.add(edit self, at: Size, amount: Int) {
  @counts[at] += amount
  if edit @blocks is some(blocks) { blocks.add(at / block_size, amount) }
}

// Returns the total of `counts[from..to]`.
pub fn Tally.total_between(self, from: Size, to: Size) -> Int {
  if to - from <= block_size { return @counts[from..to].sum() }
  @total_before(to) - @total_before(from)
}

pub fn Tally.total_before(self, to: Size) -> Int {
  blocks = @blocks else return @counts[..to].sum()
  block = to / block_size
  blocks.total_before(block) + @counts[block * block_size..to].sum()
}

// Returns the position at which the running total first exceeds `rank`.
pub fn Tally.locate(self, rank: Int) -> Size {
  var at: Size = 0
  if @blocks is some(blocks) { at = blocks.locate(rank) * block_size }

  var total = @total_before(at)
  while total + @counts[at] <= rank {
    total += @counts[at]
    at += 1
  }

  at
}
