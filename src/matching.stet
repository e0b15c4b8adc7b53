// Finds the profiles that match a case's, without looking at each of them.
//
// The profiles are lined up in the order of a k-d tree's leaves, where a profile's place is called
// its slot. Similar profiles end up side by side, so a case's matches are a few runs of slots.

import ./profile { Profile }
import ./rules { is_match }
import ./runs { Run, add_run, are_ordered, is_in_a_run }
import ./study { Tolerance }
import ./tally { Tally }
import ./tree { Extent, Node, bounds_columns, columns_are_bounded, points_of }

pub type Index {
  // The profile in each slot.
  pub readonly order: List<Size>,
  // For each axis, every slot's coordinate. A leaf is searched much faster here than in its Points,
  // whose lists are scattered in memory.
  columns: List<List<Int>>,
  tolerances: List<Tolerance>,
  root: Node,
}
  claim @columns.size == @tolerances.size
    and every column in @columns { column.size == @order.size }
  claim @root.run.from == 0 and @root.run.to == @order.size and bounds_columns(@root, @columns)

pub fn Index.new(profiles: [Profile], measure_tolerances: [Tolerance]) -> Index {
  proved require every profile in profiles {
    profile.traits.measures.size == measure_tolerances.size
  }

  claim is_ordering(result.order, profiles.size)
  claim every a in 0..profiles.size {
    every b in 0..profiles.size {
      result.are_near(a, b) == is_match(
        profiles[result.order[a]].traits,
        profiles[result.order[b]].traits,
        measure_tolerances,
      )
    }
  }

  var tolerances: List<Tolerance> = [0], points = points_of(profiles)
  tolerances.extend(measure_tolerances)
  spec unarranged = points

  root = tree.build(edit points, tolerances)
  columns = List.filled_by(tolerances.size, axis => points.map(point => point.coordinates[axis]))
  proof columns_are_bounded(root, points, columns)
  order = points.map(point => point.profile)
  proof permutation_map(points, unarranged, point => Int(point.profile))
  prove unarranged.map(point => Int(point.profile)) == range_list(0, profiles.size)
  prove order.map(each => Int(each)) == points.map(point => Int(point.profile))
  Index { order, columns, tolerances, root }
}

// Of the slots that are at risk, the result has just those that match the one in `slot`. It may
// have others that aren't at risk. The runs are in order, and don't overlap.
pub fn Index.matches(self, slot: Size, at_risk: Tally) -> List<Run> {
  require slot < @order.size
  proved require at_risk.counts.size == @order.size
  claim are_ordered(result, @order.size)
  claim every other in 0..@order.size {
    if at_risk.counts[other] > 0 { is_in_a_run(result, other) == @are_near(other, slot) }
  }

  var runs = List<Run>()
  @search(@root, @columns.map(column => column[slot]), at_risk, edit runs)
  runs
}

// Adds the node's slots that are at risk and within tolerance of `center`.
fn Index.search(self, node: Node, center: [Int], at_risk: Tally, edit runs: List<Run>) {
  proved require bounds_columns(node, @columns) and node.run.to <= @order.size
  proved require center.size == @tolerances.size and are_ordered(runs, node.run.from)
  proved require at_risk.counts.size == @order.size
  claim are_ordered(runs, node.run.to)
  claim @adds_matches(old runs, runs, node.run, center, at_risk.counts)
  decreases node.levels

  match overlap(node.extents, center, @tolerances) {
    :outside => {}
    :inside => add_run(edit runs, node.run)
    // Without this, each case would pay for all the subjects that have left or are yet to come.
    :partial if at_risk.is_zero_between(node.run.from, node.run.to) => {}
    :partial => if node.children is some(children) {
      @search(children.left, center, at_risk, edit runs)
      @search(children.right, center, at_risk, edit runs)
    } else {
      @search_leaf(node.run, center, at_risk, edit runs)
    }
  }
}

fn Index.search_leaf(self, leaf: Run, center: [Int], at_risk: Tally, edit runs: List<Run>) {
  proved require leaf.from <= leaf.to <= @order.size and at_risk.counts.size == @order.size
  proved require center.size == @tolerances.size and are_ordered(runs, leaf.from)
  claim are_ordered(runs, leaf.to)
  claim @adds_matches(old runs, runs, leaf, center, at_risk.counts)

  counts = @counts_within(leaf, center, at_risk)
  for slot in leaf.from..leaf.to {
    if counts[slot - leaf.from] > 0 { add_run(edit runs, Run { from: slot, to: slot + 1 }) }
  }
}

// Returns the run's counts, with 0 for each slot that isn't within tolerance of `center`.
fn Index.counts_within(self, run: Run, center: [Int], at_risk: Tally) -> List<Int> {
  proved require run.from <= run.to <= @order.size and at_risk.counts.size == @order.size
  proved require center.size == @tolerances.size
  claim result.size == run.size()
  claim every slot in run.from..run.to {
    result[slot - run.from] == if @is_within(slot, center) { at_risk.counts[slot] } else { 0 }
  }

  var counts = copy at_risk.counts[run.from..run.to]
  for axis, tolerance in @tolerances {
    invariant every slot in run.from..run.to {
      is_near = every done in 0..axis {
        -@tolerances[done] <= @columns[done][slot] - center[done] <= @tolerances[done]
      }

      counts[slot - run.from] == if is_near { at_risk.counts[slot] } else { 0 }
    }

    clear_distant(edit counts, @columns[axis][run.from..run.to], center[axis], tolerance)
  }

  counts
}

// Sets each count to 0 if its coordinate is too far from `center`. Whether it is can't be
// predicted, so this takes no branch on it.
simd fn clear_distant(edit counts: [Int], coordinates: [Int], center: Int, tolerance: Tolerance) {
  require coordinates.size == counts.size
  claim every at, coordinate in coordinates {
    counts[at] == if -tolerance <= coordinate - center <= tolerance { (old counts)[at] } else { 0 }
  }

  // No coordinate is beyond an Int's range, so stopping the bounds there changes no answer.
  (low, high) = (center.saturating_sub(tolerance), center.saturating_add(tolerance))
  for at, coordinate in coordinates {
    counts[at] = if (low <= coordinate) & (coordinate <= high) { counts[at] } else { 0 }
  }
}

type Overlap = outside | partial | inside

fn overlap(extents: [Extent], center: [Int], tolerances: [Tolerance]) -> Overlap {
  require center.size == extents.size and tolerances.size == extents.size
  claim if result is :outside {
    any axis, extent in extents {
      extent.high < center[axis] - tolerances[axis] or extent.low > center[axis] + tolerances[axis]
    }
  }

  claim if result is :inside {
    every axis, extent in extents {
      extent.low >= center[axis] - tolerances[axis]
        and extent.high <= center[axis] + tolerances[axis]
    }
  }

  var is_inside = true
  for axis, extent in extents {
    low = i128(center[axis]) - tolerances[axis]
    high = i128(center[axis]) + tolerances[axis]
    if extent.high < low or extent.low > high { return :outside }
    if extent.low < low or extent.high > high { is_inside = false }
  }

  if is_inside { :inside } else { :partial }
}

// The claims above are written in these terms.

// Whether `order` has each number below `size` exactly once.
pub spec fn is_ordering(order: [Size], size: Int) -> Bool {
  order.size == size and is_permutation(order.map(each => Int(each)), range_list(0, size))
}

pub spec fn Index.are_near(self, a: Int, b: Int) -> Bool {
  every axis, tolerance in @tolerances {
    0 <= a < @order.size
      and 0 <= b < @order.size
      and -tolerance <= @columns[axis][a] - @columns[axis][b] <= tolerance
  }
}

spec fn Index.is_within(self, slot: Int, center: [Int]) -> Bool {
  every axis, tolerance in @tolerances {
    axis < center.size
      and 0 <= slot < @order.size
      and -tolerance <= @columns[axis][slot] - center[axis] <= tolerance
  }
}

// Whether, of the slots at risk, `after` has those of `before` and the matches in `run`.
spec fn Index.adds_matches(
  self,
  before: [Run],
  after: [Run],
  run: Run,
  center: [Int],
  counts: [Int],
) -> Bool {
  every slot, count in counts {
    if count > 0 {
      is_in_a_run(after, slot)
        == (is_in_a_run(before, slot) or (run.from <= slot < run.to and @is_within(slot, center)))
    }
  }
}
