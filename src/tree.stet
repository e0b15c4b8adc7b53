// Builds a k-d tree of profiles, which puts similar ones side by side. matching.stet searches it.

part tree_proofs

import ./profile { Profile }
import ./runs { Run }
import ./study { Tolerance }

const leaf_size = 32
const max_slots = Size.largest()

// A cut beside a tie may take only a few points off a node, and each level sorts the rest again. So
// a branch gets only this many of those cuts. It's a trade between the times to build and to
// search, and leaves room for a cut on each of dozens of measures.
const max_cuts_beside_ties = 64

// This many cuts in the middle bring the longest possible list, of 2^48 points, down to leaves.
const max_cuts_in_the_middle = 48

// The limit on the tree's depth, which keeps its recursions from running out of stack.
const max_levels = max_cuts_beside_ties + max_cuts_in_the_middle
type Levels = Int where 0 <= it <= max_levels

// How to cut a node in two.
type Cutting =
  // Make the sides equal, even if that goes through a tie.
  | in_the_middle
  // Keep a large tie together, however uneven that makes the sides. This holds the number of such
  // cuts that the branch has left, after which it's cut in the middle.
  | beside_ties(Size)

// The first coordinate is a number that stands for the profile's labels, and has a tolerance of 0.
// The others are its measures.
pub data Point { profile: Size, coordinates: List<Int> }

// `extents` bounds the coordinates of the points in `run`, on each axis.
pub type Node {
  pub readonly run: Run,
  pub readonly extents: List<Extent>,
  pub readonly levels: Levels,
  pub readonly children: Box<Children>?,
}
  // This limits the depth of a search.
  where if children is some(both) { both.left.levels < levels and both.right.levels < levels }

pub data Children { left: Node, right: Node }
pub data Extent { low: Int, high: Int }

pub fn points_of(profiles: [Profile]) -> List<Point> {
  claim result.size == profiles.size
  claim every i, point in result { point.profile == i and stands_for(point, profiles) }

  var first_with_labels = Map<List<Text>, Size>(), points = List<Point>()
  for position, profile in profiles {
    invariant points.size == position
    invariant every labels, first in first_with_labels { first == first_with(profiles, labels) }
    invariant every i in 0..position { first_with_labels.has(profiles[i].traits.labels) }

    var coordinates: List<Int> = [first_with_labels.get_or_insert(profile.traits.labels, position)]
    coordinates.extend(profile.traits.measures)
    points.push(Point { profile: position, coordinates })
  }

  points
}

// Puts the points in the order of the tree's leaves, and returns its root.
pub fn build(edit points: [Point], tolerances: [Tolerance]) -> Node {
  proved require every point in points { point.coordinates.size == tolerances.size }
  claim is_permutation(points, old points)
  claim result.run.from == 0 and bounds_points(result, points, tolerances.size)

  // The tree's order decides which controls a seed draws. With at most one measure, ties cost
  // nothing, and users rely on that order to repeat their studies.
  measure_count = tolerances.size - 1
  cutting: Cutting = if measure_count <= 1 {
    :in_the_middle
  } else {
    :beside_ties(max_cuts_beside_ties)
  }

  arrange(edit points, 0, tolerances, cutting, max_levels)
}

// Puts the points in the tree's order, and returns a tree with at most `levels` levels below its
// root. Their slots begin at `from`.
fn arrange(
  edit points: [Point],
  from: Size,
  tolerances: [Tolerance],
  cutting: Cutting,
  levels: Levels,
) -> Node {
  proved require from + points.size <= max_slots
  proved require every point in points { point.coordinates.size == tolerances.size }
  decreases levels
  claim is_permutation(points, old points)
  claim result.levels == levels
  claim result.run.from == from and bounds_points(result, points, tolerances.size)

  run = Run { from, to: from + points.size }
  extents = List.filled_by(tolerances.size, axis => extent_of(points, axis))
  axis = widest_axis(extents, tolerances) else return Node { run, extents, levels, children: none }

  // If the cuts below will start to go through ties, first put like points side by side. Later
  // sorts are stable.
  next = cutting.next()
  if cutting is :beside_ties(_) and next is :in_the_middle {
    points.sort_with((a, b) => a.coordinates < b.coordinates)
  }

  // Leaves are sorted too, so that matches on a single measure are never scattered.
  points.sort_by_int(point => point.coordinates[axis])
  prove is_permutation(points, old points)
  if points.size <= leaf_size or levels == 0 {
    return Node { run, extents, levels, children: none }
  }

  cut = match cutting {
    :in_the_middle => points.size / 2
    :beside_ties(_) => cut_beside_ties(points, axis, tolerances[axis])
  }

  // allow(deep-input): The levels are limited.
  left = arrange(edit points[..cut], from, tolerances, next, levels - 1)
  right = arrange(edit points[cut..], from + cut, tolerances, next, levels - 1)
  Node { run, extents, levels, children: Box.of(Children { left, right }) }
}

// Returns how to cut the children of a node that was cut this way.
fn Cutting.next(self) -> Cutting {
  if self is :beside_ties(cuts_left) and cuts_left > 1 {
    :beside_ties(cuts_left - 1)
  } else {
    :in_the_middle
  }
}

// Returns a cut near the middle of points that are sorted on this axis, and aren't all the same on
// it. A cut through a tie would leave its value on both sides, so a search could rule out neither.
fn cut_beside_ties(points: [Point], axis: Size, tolerance: Tolerance) -> Size {
  proved require points.size > 0 and every point in points { axis < point.coordinates.size }
  claim result <= points.size

  // Cutting a small tie costs less than uneven leaves would.
  ties = near_the_median(points, axis, 0)
  if ties.size() <= leaf_size { return points.size / 2 }

  // If most points have the median's value then so do most cases, which take all that's near it.
  near = near_the_median(points, axis, tolerance)
  whole = if ties.size() > points.size / 2 and near.size() < points.size { near } else { ties }
  if whole.from >= points.size - whole.to { whole.from } else { whole.to }
}

// Returns the positions of the sorted points that are within `distance` of their median.
fn near_the_median(points: [Point], axis: Size, distance: Tolerance) -> Run {
  proved require points.size > 0 and every point in points { axis < point.coordinates.size }

  median = i128(points[points.size / 2].coordinates[axis])
  Run {
    from: points.partition_point(point => point.coordinates[axis] < median - distance),
    to: points.partition_point(point => point.coordinates[axis] <= median + distance),
  }
}

fn extent_of(points: [Point], axis: Size) -> Extent {
  proved require every point in points { axis < point.coordinates.size }
  claim every point in points {
    axis < point.coordinates.size and result.low <= point.coordinates[axis] <= result.high
  }

  var low = Int.max_value(), high = Int.min_value()
  for point in points {
    low = min(low, point.coordinates[axis])
    high = max(high, point.coordinates[axis])
  }

  Extent { low, high }
}

// Returns the axis that spans the most tolerances, or none if the points are all the same. A
// tolerance of 0 gives an infinite width, so exact traits are split first. Only speed depends on
// this choice.
fn widest_axis(extents: [Extent], tolerances: [Tolerance]) -> Size? {
  proved require extents.size == tolerances.size
  claim if result is some(axis) { axis < extents.size }

  var widest: Size? = none, greatest = 0.0
  for axis, extent in extents {
    if extent.low >= extent.high { continue }
    width = F64(i128(extent.high) - extent.low) / F64(tolerances[axis])
    if width > greatest { (widest, greatest) = (axis, width) }
  }

  widest
}
