// Gathers the chances that a row of slots gets from independent draws. Giving a chance to a whole
// stretch of the row takes logarithmic time.

import ./chance { all_are_chances, either, is_chance }
import ./rounding { gains_directly, gains_through_other, has_gained, max_layers }

const block_size = 16

// A chance in `blocks` belongs to every slot in that block, and is handed down when one is read.
pub type SlotChances { pending: List<F64>, blocks: Box<SlotChances>? }
  where if blocks is some(above) {
    pending.size > block_size and above.pending.size == pending.size.ceil_div(block_size)
  }
  claim all_are_chances(@pending)

pub fn SlotChances.new(size: Size) -> SlotChances {
  claim result.size() == size
  claim every slot in 0..size { identical(result.chance_of(slot), 0.0) }
  decreases size

  pending = List.filled(size, 0.0)
  if size <= block_size { return SlotChances { pending, blocks: none } }

  // allow(deep-input): Each layer is a sixteenth of the size of the last.
  SlotChances { pending, blocks: Box.of(SlotChances.new(size.ceil_div(block_size))) }
}

// Gives each slot in `from..to` one more chance of being drawn.
pub fn SlotChances.add(edit self, from: Size, to: Size, chance: F64) {
  proved require from <= to <= @size() and is_chance(chance)
  claim @size() == (old self).size()
  claim every slot in 0..@size() {
    (before, after) = ((old self).chance_of(slot), @chance_of(slot))
    if from <= slot < to {
      has_gained(before, chance, after, layer_count(@size()))
    } else {
      identical(after, before)
    }
  }

  decreases @pending.size

  spec start = self
  (first_block, end_block) = (from.ceil_div(block_size), to / block_size)
  if first_block < end_block and edit @blocks is some(blocks) {
    add_to_each(edit @pending[from..first_block * block_size], chance)
    blocks.add(first_block, end_block, chance)
    add_to_each(edit @pending[end_block * block_size..to], chance)
  } else {
    add_to_each(edit @pending[from..to], chance)
  }

  prove every slot in from..to {
    has_gained(start.chance_of(slot), chance, @chance_of(slot), layer_count(@size()))
  } by {
    slot_gains(start, self, slot, chance)
  }
}

// Returns the slot's chance of being drawn at least once since the last time that it was collected.
pub fn SlotChances.collect(edit self, slot: Size) -> F64 {
  proved require slot < @size()
  claim @size() == (old self).size() and identical(result, (old self).chance_of(slot))
  claim every each in 0..@size() {
    identical(@chance_of(each), if each == slot { 0.0 } else { (old self).chance_of(each) })
  }

  decreases @pending.size

  if edit @blocks is some(blocks) {
    start = slot - slot % block_size
    end = min(start + block_size, @pending.size)
    add_to_each(edit @pending[start..end], blocks.collect(slot / block_size))
  }

  replace(edit @pending[slot], 0.0)
}

fn add_to_each(edit chances: [F64], chance: F64) {
  claim every i, each in chances { identical(each, either((old chances)[i], chance)) }

  for edit each in chances { each = either(each, chance) }
}

// The claims above are written in these terms.

pub spec fn SlotChances.size(self) -> Int { @pending.size }

// The slot's chance of having been drawn since it was last collected.
pub spec fn SlotChances.chance_of(self, slot: Int) -> F64 {
  claim is_chance(result)

  own = @pending.get(slot) else return 0.0
  blocks = @blocks else return own
  either(own, blocks.chance_of(slot / block_size))
}

// The depth of the SlotChances for this many slots. Each layer adds a step of rounding.
pub spec fn layer_count(size: Int) -> Int {
  claim result >= 1
  claim result == 1 or size > block_size.power(result - 1)
  decreases size

  if size <= block_size { 1 } else { 1 + layer_count(size.ceil_div(block_size)) }
}

pub proof fn layers_are_few(size: Int) {
  require size <= Size.largest()
  claim layer_count(size) <= max_layers
}

// A slot gets its new chance either directly or from its block, and never both ways.
proof fn slot_gains(before: SlotChances, after: SlotChances, slot: Int, chance: F64) {
  require 0 <= slot < before.size(), after.size() == before.size(), is_chance(chance)
  require (before.blocks is none) == (after.blocks is none)
  require (identical(after.pending[slot], either(before.pending[slot], chance))
      and identical(after.block_chance(slot), before.block_chance(slot)))
    or (identical(after.pending[slot], before.pending[slot])
      and has_gained(
        before.block_chance(slot),
        chance,
        after.block_chance(slot),
        layer_count(before.size()) - 1,
      ))
  claim has_gained(
    before.chance_of(slot),
    chance,
    after.chance_of(slot),
    layer_count(before.size()),
  )

  layers_are_few(before.size())
  (own, steps) = (before.pending[slot], layer_count(before.size()))
  if has_gained(before.block_chance(slot), chance, after.block_chance(slot), steps - 1) {
    gains_through_other(own, before.block_chance(slot), chance, after.block_chance(slot), steps - 1)
  }

  gains_directly(own, before.block_chance(slot), chance, steps)
}

spec fn SlotChances.block_chance(self, slot: Int) -> F64 {
  blocks = @blocks else return 0.0
  blocks.chance_of(slot / block_size)
}
