// Finds the profiles that match a case's, without looking at each of them.
//
// The profiles are lined up in the order of a k-d tree's leaves, where a profile's place is called
// its slot. Similar profiles end up side by side, so a case's matches are a few runs of slots.

part matching_proofs

import ./profile { Profile }
import ./rules { is_match }
import ./study { Tolerance }
import ./tally { Tally }

const leaf_size = 32
const max_slots = Size.largest()

// A cut beside a tie may take only a few points off a node, and each level sorts the rest again. So
// a branch gets only this many of those cuts. It's a trade between the times to build and to
// search, and leaves room for a cut on each of dozens of measures.
const max_cuts_beside_ties = 64

// This many cuts in the middle bring the longest possible list, of 2^48 points, down to leaves.
const max_cuts_in_the_middle = 48

// The limit on the tree's depth, which keeps its recursions from running out of stack.
const max_levels = max_cuts_beside_ties + max_cuts_in_the_middle
type Levels = Int where 0 <= it <= max_levels

// How to cut a node in two.
type Cutting =
  // Make the sides equal, even if that goes through a tie.
  | in_the_middle
  // Keep a large tie together, however uneven that makes the sides. This holds the number of such
  // cuts that the branch has left, after which it's cut in the middle.
  | beside_ties(Size)

// The slots `from..to`.
pub data Run { from: Size, to: Size }

pub type Index {
  // The profile in each slot.
  pub readonly order: List<Size>,
  // For each axis, every slot's coordinate. A leaf is searched much faster here than in its Points,
  // whose lists are scattered in memory.
  columns: List<List<Int>>,
  tolerances: List<Tolerance>,
  root: Node,
}
  claim @columns.size == @tolerances.size
    and every column in @columns { column.size == @order.size }
  claim @root.run.from == 0 and @root.run.to == @order.size and bounds_columns(@root, @columns)

// The first coordinate is a number that stands for the profile's labels, and has a tolerance of 0.
// The others are its measures.
data Point { profile: Size, coordinates: List<Int> }

// `extents` bounds the coordinates of the points in `run`, on each axis.
type Node { run: Run, extents: List<Extent>, levels: Levels, children: Box<Children>? }
  // This limits the depth of a search.
  where if children is some(both) { both.left.levels < levels and both.right.levels < levels }

data Children { left: Node, right: Node }
data Extent { low: Int, high: Int }

fn Run.size(self) -> Int { @to - @from }

pub fn Index.new(profiles: [Profile], measure_tolerances: [Tolerance]) -> Index {
  proved require every profile in profiles {
    profile.traits.measures.size == measure_tolerances.size
  }

  claim is_ordering(result.order, profiles.size)
  claim every a in 0..profiles.size {
    every b in 0..profiles.size {
      result.are_near(a, b) == is_match(
        profiles[result.order[a]].traits,
        profiles[result.order[b]].traits,
        measure_tolerances,
      )
    }
  }

  var tolerances: List<Tolerance> = [0], points = points_of(profiles)
  tolerances.extend(measure_tolerances)
  spec unarranged = points

  root =
    arrange(edit points, 0, tolerances, Cutting.at_the_root(measure_tolerances.size), max_levels)
  columns = List.filled_by(tolerances.size, axis => points.map(point => point.coordinates[axis]))
  proof columns_are_bounded(root, points, columns)
  order = points.map(point => point.profile)
  proof permutation_map(points, unarranged, point => Int(point.profile))
  prove unarranged.map(point => Int(point.profile)) == range_list(0, profiles.size)
  prove order.map(each => Int(each)) == points.map(point => Int(point.profile))
  Index { order, columns, tolerances, root }
}

// Of the slots that are at risk, the result has just those that match the one in `slot`. It may
// have others that aren't at risk. The runs are in order, and don't overlap.
pub fn Index.matches(self, slot: Size, at_risk: Tally) -> List<Run> {
  require slot < @order.size
  proved require at_risk.counts.size == @order.size
  claim are_ordered(result, @order.size)
  claim every other in 0..@order.size {
    if at_risk.counts[other] > 0 { covers(result, other) == @are_near(other, slot) }
  }

  var runs = List<Run>()
  @search(@root, @columns.map(column => column[slot]), at_risk, edit runs)
  runs
}

fn points_of(profiles: [Profile]) -> List<Point> {
  claim result.size == profiles.size
  claim every i, point in result { point.profile == i and stands_for(point, profiles) }

  var first_with_labels = Map<List<Text>, Size>(), points = List<Point>()
  for position, profile in profiles {
    invariant points.size == position
    invariant every labels, first in first_with_labels { first == first_with(profiles, labels) }
    invariant every i in 0..position { first_with_labels.has(profiles[i].traits.labels) }

    var coordinates: List<Int> = [first_with_labels.get_or_insert(profile.traits.labels, position)]
    coordinates.extend(profile.traits.measures)
    points.push(Point { profile: position, coordinates })
  }

  points
}

// The tree's order decides which controls a seed draws. With at most one measure, ties cost
// nothing, and users rely on that order to repeat their studies.
fn Cutting.at_the_root(measure_count: Size) -> Cutting {
  if measure_count <= 1 { :in_the_middle } else { :beside_ties(max_cuts_beside_ties) }
}

// Returns how to cut the children of a node that was cut this way.
fn Cutting.next(self) -> Cutting {
  if self is :beside_ties(cuts_left) and cuts_left > 1 {
    :beside_ties(cuts_left - 1)
  } else {
    :in_the_middle
  }
}

// Puts the points in the tree's order, and returns a tree with at most `levels` levels below its
// root. Their slots begin at `from`.
fn arrange(
  edit points: [Point],
  from: Size,
  tolerances: [Tolerance],
  cutting: Cutting,
  levels: Levels,
) -> Node {
  proved require from + points.size <= max_slots
  proved require every point in points { point.coordinates.size == tolerances.size }
  decreases levels
  claim is_permutation(points, old points)
  claim result.levels == levels
  claim result.run.from == from and bounds_points(result, points, tolerances.size)

  run = Run { from, to: from + points.size }
  extents = List.filled_by(tolerances.size, axis => extent_of(points, axis))
  axis = widest_axis(extents, tolerances) else return Node { run, extents, levels, children: none }

  // If the cuts below will start to go through ties, first put like points side by side. Later
  // sorts are stable.
  next = cutting.next()
  if cutting is :beside_ties(_) and next is :in_the_middle {
    points.sort_with((a, b) => a.coordinates < b.coordinates)
  }

  // Leaves are sorted too, so that matches on a single measure are never scattered.
  points.sort_by_int(point => point.coordinates[axis])
  if points.size <= leaf_size or levels == 0 {
    return Node { run, extents, levels, children: none }
  }

  cut = match cutting {
    :in_the_middle => points.size / 2
    :beside_ties(_) => cut_beside_ties(points, axis, tolerances[axis])
  }

  // allow(deep-input): The levels are limited.
  left = arrange(edit points[..cut], from, tolerances, next, levels - 1)
  right = arrange(edit points[cut..], from + cut, tolerances, next, levels - 1)
  Node { run, extents, levels, children: Box.of(Children { left, right }) }
}

// Returns a cut near the middle of points that are sorted on this axis, and aren't all the same on
// it. A cut through a tie would leave its value on both sides, so a search could rule out neither.
fn cut_beside_ties(points: [Point], axis: Size, tolerance: Tolerance) -> Size {
  proved require points.size > 0 and every point in points { axis < point.coordinates.size }
  claim result <= points.size

  // Cutting a small tie costs less than uneven leaves would.
  ties = near_the_median(points, axis, 0)
  if ties.size() <= leaf_size { return points.size / 2 }

  // If most points have the median's value then so do most cases, which take all that's near it.
  near = near_the_median(points, axis, tolerance)
  whole = if ties.size() > points.size / 2 and near.size() < points.size { near } else { ties }
  if whole.from >= points.size - whole.to { whole.from } else { whole.to }
}

// Returns the positions of the sorted points that are within `distance` of their median.
fn near_the_median(points: [Point], axis: Size, distance: Tolerance) -> Run {
  proved require points.size > 0 and every point in points { axis < point.coordinates.size }

  median = i128(points[points.size / 2].coordinates[axis])
  Run {
    from: points.partition_point(point => point.coordinates[axis] < median - distance),
    to: points.partition_point(point => point.coordinates[axis] <= median + distance),
  }
}

fn extent_of(points: [Point], axis: Size) -> Extent {
  proved require every point in points { axis < point.coordinates.size }
  claim every point in points {
    axis < point.coordinates.size and result.low <= point.coordinates[axis] <= result.high
  }

  var low = Int.max_value(), high = Int.min_value()
  for point in points {
    low = min(low, point.coordinates[axis])
    high = max(high, point.coordinates[axis])
  }

  Extent { low, high }
}

// Returns the axis that spans the most tolerances, or none if the points are all the same. A
// tolerance of 0 gives an infinite width, so exact traits are split first. Only speed depends on
// this choice.
fn widest_axis(extents: [Extent], tolerances: [Tolerance]) -> Size? {
  proved require extents.size == tolerances.size
  claim if result is some(axis) { axis < extents.size }

  var widest: Size? = none, greatest = 0.0
  for axis, extent in extents {
    if extent.low >= extent.high { continue }
    width = F64(i128(extent.high) - extent.low) / F64(tolerances[axis])
    if width > greatest { (widest, greatest) = (axis, width) }
  }

  widest
}

// Adds the node's slots that are at risk and within tolerance of `center`.
fn Index.search(self, node: Node, center: [Int], at_risk: Tally, edit runs: List<Run>) {
  proved require bounds_columns(node, @columns) and node.run.to <= @order.size
  proved require center.size == @tolerances.size and are_ordered(runs, node.run.from)
  proved require at_risk.counts.size == @order.size
  claim are_ordered(runs, node.run.to)
  claim @adds_matches(old runs, runs, node.run, center, at_risk.counts)
  decreases node.levels

  match overlap(node.extents, center, @tolerances) {
    :outside => {}
    :inside => add_run(edit runs, node.run)
    // Without this, each case would pay for all the subjects that have left or are yet to come.
    :partial if at_risk.is_zero_between(node.run.from, node.run.to) => {}
    :partial => if node.children is some(children) {
      @search(children.left, center, at_risk, edit runs)
      @search(children.right, center, at_risk, edit runs)
    } else {
      @search_leaf(node.run, center, at_risk, edit runs)
    }
  }
}

fn Index.search_leaf(self, leaf: Run, center: [Int], at_risk: Tally, edit runs: List<Run>) {
  proved require leaf.from <= leaf.to <= @order.size and at_risk.counts.size == @order.size
  proved require center.size == @tolerances.size and are_ordered(runs, leaf.from)
  claim are_ordered(runs, leaf.to)
  claim @adds_matches(old runs, runs, leaf, center, at_risk.counts)

  counts = @counts_within(leaf, center, at_risk)
  for slot in leaf.from..leaf.to {
    if counts[slot - leaf.from] > 0 { add_run(edit runs, Run { from: slot, to: slot + 1 }) }
  }
}

// Returns the run's counts, with 0 for each slot that isn't within tolerance of `center`.
fn Index.counts_within(self, run: Run, center: [Int], at_risk: Tally) -> List<Int> {
  proved require run.from <= run.to <= @order.size and at_risk.counts.size == @order.size
  proved require center.size == @tolerances.size
  claim result.size == run.size()
  claim every slot in run.from..run.to {
    result[slot - run.from] == if @is_within(slot, center) { at_risk.counts[slot] } else { 0 }
  }

  var counts = copy at_risk.counts[run.from..run.to]
  for axis, tolerance in @tolerances {
    invariant every slot in run.from..run.to {
      is_near = every done in 0..axis {
        -@tolerances[done] <= @columns[done][slot] - center[done] <= @tolerances[done]
      }

      counts[slot - run.from] == if is_near { at_risk.counts[slot] } else { 0 }
    }

    clear_distant(edit counts, @columns[axis][run.from..run.to], center[axis], tolerance)
  }

  counts
}

// Sets each count to 0 if its coordinate is too far from `center`. Whether it is can't be
// predicted, so this takes no branch on it.
simd fn clear_distant(edit counts: [Int], coordinates: [Int], center: Int, tolerance: Tolerance) {
  require coordinates.size == counts.size
  claim every at, coordinate in coordinates {
    counts[at] == if -tolerance <= coordinate - center <= tolerance { (old counts)[at] } else { 0 }
  }

  // No coordinate is beyond an Int's range, so stopping the bounds there changes no answer.
  (low, high) = (center.saturating_sub(tolerance), center.saturating_add(tolerance))
  for at, coordinate in coordinates {
    counts[at] = if (low <= coordinate) & (coordinate <= high) { counts[at] } else { 0 }
  }
}

type Overlap = outside | partial | inside

fn overlap(extents: [Extent], center: [Int], tolerances: [Tolerance]) -> Overlap {
  require center.size == extents.size and tolerances.size == extents.size
  claim if result is :outside {
    any axis, extent in extents {
      extent.high < center[axis] - tolerances[axis] or extent.low > center[axis] + tolerances[axis]
    }
  }

  claim if result is :inside {
    every axis, extent in extents {
      extent.low >= center[axis] - tolerances[axis]
        and extent.high <= center[axis] + tolerances[axis]
    }
  }

  var is_inside = true
  for axis, extent in extents {
    low = i128(center[axis]) - tolerances[axis]
    high = i128(center[axis]) + tolerances[axis]
    if extent.high < low or extent.low > high { return :outside }
    if extent.low < low or extent.high > high { is_inside = false }
  }

  if is_inside { :inside } else { :partial }
}

fn add_run(edit runs: List<Run>, run: Run) {
  proved require are_ordered(runs, run.from) and run.from <= run.to
  claim are_ordered(runs, run.to)
  claim every slot: Int {
    covers(runs, slot) == (covers(old runs, slot) or run.from <= slot < run.to)
  }

  if edit runs.last() is some(last) and last.to == run.from {
    last.to = run.to
  } else {
    runs.push(run)
  }
}

// The claims above are written in these terms.

// Whether `order` has each number below `size` exactly once.
pub spec fn is_ordering(order: [Size], size: Int) -> Bool {
  order.size == size and is_permutation(order.map(each => Int(each)), range_list(0, size))
}

pub spec fn covers(runs: [Run], slot: Int) -> Bool {
  any run in runs { run.from <= slot < run.to }
}

// Whether the runs are in order, don't overlap, and end by `limit`.
pub spec fn are_ordered(runs: [Run], limit: Int) -> Bool {
  (every run in runs { run.from <= run.to <= limit }) and every i in 0..runs.size {
    every j in 0..i { runs[j].to <= runs[i].from }
  }
}

pub spec fn Index.are_near(self, a: Int, b: Int) -> Bool {
  every axis, tolerance in @tolerances {
    0 <= a < @order.size
      and 0 <= b < @order.size
      and -tolerance <= @columns[axis][a] - @columns[axis][b] <= tolerance
  }
}
