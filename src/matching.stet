// Finds the subjects that match a case, without looking at each of them.
//
// The subjects are lined up in the order of a k-d tree's leaves, where a subject's place is called
// its slot. Similar subjects end up side by side, so a case's matches are a few runs of slots.

import ./study { Subject, Tolerance }

const leaf_size = 32

// The slots `from..to`.
pub data Run { from: Size, to: Size }

pub type Index {
  // The subject in each slot.
  pub readonly order: List<Size>,
  // For each axis, every slot's coordinate. A leaf is searched much faster here than in its Points,
  // whose lists are scattered in memory.
  columns: List<List<Int>>,
  tolerances: List<Tolerance>,
  root: Node,
}

// The first coordinate is a number that stands for the subject's labels, and has a tolerance of 0.
// The others are its measures.
data Point { subject: Size, coordinates: List<Int> }

// `extents` bounds the coordinates of the points in `run`, on each axis.
type Node { run: Run, extents: List<Extent>, halves: Box<Halves>? }
data Halves { left: Node, right: Node }
data Extent { low: Int, high: Int }

// Each subject must have a measure for each tolerance.
pub fn Index.new(subjects: [Subject], measure_tolerances: [Tolerance]) -> Index {
  var tolerances: List<Tolerance> = [0], points = points_of(subjects)
  tolerances.extend(measure_tolerances)
  root = arrange(edit points, 0, tolerances)
  columns = List.filled_by(tolerances.size, axis => points.map(point => point.coordinates[axis]))
  Index { order: points.map(point => point.subject), columns, tolerances, root }
}

// Returns the slots of all the subjects that match the one in `slot`, including its own. The runs
// are in order, and don't overlap.
pub fn Index.matches(self, slot: Size) -> List<Run> {
  var runs = List<Run>()
  @search(@root, @columns.map(column => column[slot]), edit runs)
  runs
}

fn points_of(subjects: [Subject]) -> List<Point> {
  var first_with_labels = Map<List<Text>, Size>(), points = List<Point>()
  for position, subject in subjects {
    var coordinates: List<Int> = [first_with_labels.get_or_insert(subject.labels, position)]
    coordinates.extend(subject.measures)
    points.push(Point { subject: position, coordinates })
  }

  points
}

// Puts the points in the tree's order, and returns the tree. Their slots begin at `from`.
fn arrange(edit points: [Point], from: Size, tolerances: [Tolerance]) -> Node {
  decreases points.size

  run = Run { from, to: from + points.size }
  extents = List.filled_by(tolerances.size, axis => extent_of(points, axis))
  axis = widest_axis(extents, tolerances) else return Node { run, extents, halves: none }

  // Leaves are sorted too, so that matches on a single measure are never scattered.
  points.sort_by_int(point => point.coordinates[axis])
  if points.size <= leaf_size { return Node { run, extents, halves: none } }

  middle = points.size / 2

  // allow(deep-input): Each level halves the points.
  left = arrange(edit points[..middle], from, tolerances)
  right = arrange(edit points[middle..], from + middle, tolerances)
  Node { run, extents, halves: Box.of(Halves { left, right }) }
}

fn extent_of(points: [Point], axis: Size) -> Extent {
  var low = Int.max_value(), high = Int.min_value()
  for point in points {
    low = min(low, point.coordinates[axis])
    high = max(high, point.coordinates[axis])
  }

  Extent { low, high }
}

// Returns the axis that spans the most tolerances, or none if the points are all the same. A
// tolerance of 0 gives an infinite width, so exact traits are split first. Only speed depends on
// this choice.
fn widest_axis(extents: [Extent], tolerances: [Tolerance]) -> Size? {
  var widest: Size? = none, greatest = 0.0
  for axis, extent in extents {
    if extent.low >= extent.high { continue }
    width = F64(i128(extent.high) - extent.low) / F64(tolerances[axis])
    if width > greatest { (widest, greatest) = (axis, width) }
  }

  widest
}

// Adds the node's slots whose points are within tolerance of `center`.
fn Index.search(self, node: Node, center: [Int], edit runs: List<Run>) {
  match overlap(node.extents, center, @tolerances) {
    :outside => {}
    :inside => add_run(edit runs, node.run)
    :partial => if node.halves is some(halves) {
      @search(halves.left, center, edit runs)
      @search(halves.right, center, edit runs)
    } else {
      for slot in node.run.from..node.run.to {
        if @is_near(slot, center) { add_run(edit runs, Run { from: slot, to: slot + 1 }) }
      }
    }
  }
}

type Overlap = outside | partial | inside

fn overlap(extents: [Extent], center: [Int], tolerances: [Tolerance]) -> Overlap {
  var is_inside = true
  for axis, extent in extents {
    low = i128(center[axis]) - tolerances[axis]
    high = i128(center[axis]) + tolerances[axis]
    if extent.high < low or extent.low > high { return :outside }
    if extent.low < low or extent.high > high { is_inside = false }
  }

  if is_inside { :inside } else { :partial }
}

fn Index.is_near(self, slot: Size, center: [Int]) -> Bool {
  for axis, tolerance in @tolerances {
    if (i128(@columns[axis][slot]) - center[axis]).abs() > tolerance { return false }
  }

  true
}

fn add_run(edit runs: List<Run>, run: Run) {
  if edit runs.last() is some(last) and last.to == run.from {
    last.to = run.to
  } else {
    runs.push(run)
  }
}
