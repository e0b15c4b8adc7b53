// What makes the k-d tree sound.

part of tree

spec fn first_with(profiles: [Profile], labels: [Text]) -> Int {
  profiles.find_where(profile => profile.traits.labels == labels) else -1
}

spec fn stands_for(point: Point, profiles: [Profile]) -> Bool {
  point.profile < profiles.size
    and point.coordinates
      == [first_with(profiles, profiles[point.profile].traits.labels)]
        + profiles[point.profile].traits.measures
}

spec fn is_split(run: Run, children: Children) -> Bool {
  (left, right) = (children.left.run, children.right.run)
  left.from == run.from
    and left.to == right.from
    and right.to == run.to
    and run.from <= left.to <= run.to
}

spec fn are_within(points: [Point], extents: [Extent]) -> Bool {
  every point in points {
    every axis, extent in extents {
      axis < point.coordinates.size and extent.low <= point.coordinates[axis] <= extent.high
    }
  }
}

// Whether the node and those below it have true extents. `points` has just the node's own.
spec fn bounds_points(node: Node, points: [Point], axis_count: Int) -> Bool {
  if node.run.to != node.run.from + points.size or node.extents.size != axis_count { return false }
  is_bounded = are_within(points, node.extents)

  children = node.children else return is_bounded
  middle = children.left.run.to - node.run.from
  is_bounded
    and is_split(node.run, children.value)
    and bounds_points(children.left, points[..middle], axis_count)
    and bounds_points(children.right, points[middle..], axis_count)
}

// The same, for the columns of all the points.
pub spec fn bounds_columns(node: Node, columns: [List<Int>]) -> Bool {
  if node.run.from > node.run.to or node.extents.size != columns.size { return false }
  is_bounded = every axis, extent in node.extents {
    node.run.to <= columns[axis].size and every slot in node.run.from..node.run.to {
      extent.low <= columns[axis][slot] <= extent.high
    }
  }

  children = node.children else return is_bounded
  is_bounded
    and is_split(node.run, children.value)
    and bounds_columns(children.left, columns)
    and bounds_columns(children.right, columns)
}

pub proof fn columns_are_bounded(node: Node, points: [Point], columns: [List<Int>]) {
  require node.run.from <= node.run.to <= points.size
  require bounds_points(node, points[node.run.from..node.run.to], columns.size)
  require every axis, column in columns {
    column.size == points.size
      and every slot, point in points { point.coordinates.get(axis) == column[slot] }
  }

  claim bounds_columns(node, columns)

  if node.children is some(children) {
    columns_are_bounded(children.left, points, columns)
    columns_are_bounded(children.right, points, columns)
  }
}
