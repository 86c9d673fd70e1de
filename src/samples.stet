// Checks the coordinates, the mask and the arrows that a caller gives, and cleans up the arrows.

import vectors { vec2 }
import ./field { Cell }
import ./patch { Vec, rounding }
import ./refusals {
  Axis, FieldError, dwarfs, fits, has_right_size, is_bad_coordinate, is_bad_period, is_blocked,
  is_good_axis, size_of,
}
import ./shape { Shape }

// No smaller arrow is taken for a fill value, so a real flow may fade at any rate.
const least_fill_value = 1e9

// If the last gap is over this many times the gap to the seam, the last sample is taken to repeat
// the first. The sliver of a cell between the two would hide the stops on the seam.
const most_gap_ratio = 1_000.0

// Where the obstacles are. A list goes row by row, and true means blocked. It has an item for each
// cell, or one for each sample, which then blocks every cell that the sample is a corner of.
pub type Mask = clear | cells(List<Bool>) | samples(List<Bool>)

internal spec fn rises(axis: [F64]) -> Bool {
  every later in 0..axis.size {
    every at in 0..later { axis[at] < axis[later] }
  }
}

// The sides of the cells are the caller's coordinates, and then the seam if there is one.
internal spec fn are_sides_of(sides: [F64], axis: [F64], period: F64?) -> Bool {
  length = period else return identical(sides, axis)
  axis.size >= 1 and identical(sides, axis + [axis[0] + length])
}

// Each component of an arrow is read as it is, or as zero if it's tiny beside a neighbor's.
internal spec fn is_read_as(arrows: [Vec], shape: Shape, at: Int, reading: Vec) -> Bool {
  arrow = arrows.get(at) else return false
  (identical(reading.x, arrow.x)
      or (reading.x == 0.0 and any near, other in arrows {
        shape.is_beside(at, near) and arrow.x.abs() <= 1e-10 * other.x.abs()
      }))
    and (identical(reading.y, arrow.y)
      or (reading.y == 0.0 and any near, other in arrows {
        shape.is_beside(at, near) and arrow.y.abs() <= 1e-10 * other.y.abs()
      }))
}

internal fn check_axis(axis: Axis, coordinates: [F64]) fails FieldError {
  claim succeeds == is_good_axis(coordinates)
  claim if succeeds { coordinates.size >= 2 and rises(coordinates) }
  claim if fails FieldError(reason) {
    (reason == :too_few_samples(axis) and coordinates.size < 2)
      or (reason is :bad_coordinate(named, at)
        and named == axis
        and is_bad_coordinate(coordinates, at))
  }

  if coordinates.size < 2 { fail :too_few_samples(axis) }
  for at, coordinate in coordinates {
    is_rising = at == 0 or coordinates[at - 1] < coordinate
    if not is_rising or not (coordinate - coordinates[0]).is_finite() {
      fail :bad_coordinate(axis, at)
    }
  }
}

internal fn with_seam(axis: Axis, coordinates: [F64], period: F64?) -> List<F64> fails FieldError {
  proved require is_good_axis(coordinates) and rises(coordinates)
  claim fails == is_bad_period(coordinates, period)
  claim if fails FieldError(reason) { reason == :bad_period(axis) }
  claim if succeeds { are_sides_of(result, coordinates, period) and rises(result) }
  claim if succeeds { (result[result.size - 1] - result[0]).is_finite() }

  length = period else return coordinates
  (last, seam) = (coordinates[coordinates.size - 1], coordinates[0] + length)
  if not (last < seam) or not (seam - coordinates[0]).is_finite() { fail :bad_period(axis) }
  if most_gap_ratio * (seam - last) < last - coordinates[coordinates.size - 2] {
    fail :bad_period(axis)
  }

  coordinates + [seam]
}

internal fn masked_cells(mask: Mask, shape: Shape) -> List<Bool> fails FieldError {
  proved require shape.is_usable()
  claim succeeds == has_right_size(mask, shape)
  claim if fails FieldError(reason) {
    reason is :wrong_mask_size(needed) and fits(mask, shape, needed)
  }

  claim if succeeds { result.size == shape.columns() * shape.rows() }
  claim if succeeds {
    every row in 0..shape.rows() {
      every column in 0..shape.columns() {
        result[row * shape.columns() + column] == is_blocked(mask, shape, Cell { column, row })
      }
    }
  }

  columns = shape.columns()
  (count, samples) = (columns * shape.rows(), shape.width * shape.height)
  match mask {
    :clear => List.filled(count, false)
    :cells(blocked) => {
      if blocked.size != count { fail :wrong_mask_size(count) }
      blocked
    }
    :samples(blocked) => {
      if blocked.size != samples { fail :wrong_mask_size(samples) }
      List.filled_by(
        count,
        cell => shape.corners(cell % columns, cell / columns).any(at => blocked[at]),
      )
    }
  }
}

// Copies the arrows that open cells need, and leaves the others at zero.
internal fn used_arrows(arrows: [Vec], masked: [Bool], shape: Shape) -> List<Vec> fails FieldError {
  proved require shape.is_usable()
  require arrows.size == shape.width * shape.height, masked.size == shape.columns() * shape.rows()
  claim if succeeds { result.size == arrows.size }
  claim if succeeds { is_partial_copy(arrows, result) }
  claim if succeeds {
    every at, arrow in result {
      identical(arrow, vec2(0.0, 0.0)) or is_open_corner(masked, shape, at)
    }
  }

  claim if succeeds {
    every row in 0..shape.rows() {
      every column in 0..shape.columns() {
        masked[row * shape.columns() + column] or has_corners(arrows, result, shape, column, row)
      }
    }
  }

  claim if fails FieldError(reason) {
    reason is :arrow_not_finite(at)
      and 0 <= at < arrows.size
      and not arrows[at].is_finite()
      and is_open_corner(masked, shape, at)
  }

  columns = shape.columns()
  var used = List.filled(arrows.size, vec2(0.0, 0.0))
  for row in 0..shape.rows() {
    for column in 0..columns {
      invariant every j in 0..row {
        every i in 0..columns {
          masked[j * columns + i] or has_corners(arrows, used, shape, i, j)
        }
      }

      invariant every i in 0..column {
        masked[row * columns + i] or has_corners(arrows, used, shape, i, row)
      }

      if masked[row * columns + column] { continue }
      [a, b, c, d] = shape.corners(column, row)
      for at in [a, b, c, d] {
        if not arrows[at].is_finite() { fail :arrow_not_finite(at) }
        used[at] = arrows[at]
      }
    }
  }

  used
}

spec fn is_open_corner(masked: [Bool], shape: Shape, at: Int) -> Bool {
  any row in 0..shape.rows() {
    any column in 0..shape.columns() {
      masked.get(row * shape.columns() + column) == false and shape.is_corner(column, row, at)
    }
  }
}

// Each arrow is finite, and is either the one that was given or zero.
spec fn is_partial_copy(arrows: [Vec], used: [Vec]) -> Bool {
  used.size == arrows.size and every at, arrow in used {
    arrow.is_finite() and (identical(arrow, arrows[at]) or identical(arrow, vec2(0.0, 0.0)))
  }
}

// The four arrows of a cell have been copied.
spec fn has_corners(arrows: [Vec], used: [Vec], shape: Shape, column: Int, row: Int) -> Bool {
  is_copied(arrows, used, shape.sample_at(column, row))
    and is_copied(arrows, used, shape.sample_at(column + 1, row))
    and is_copied(arrows, used, shape.sample_at(column, row + 1))
    and is_copied(arrows, used, shape.sample_at(column + 1, row + 1))
}

spec fn is_copied(arrows: [Vec], used: [Vec], at: Int) -> Bool {
  identical(used.get(at), arrows.get(at))
}

// Returns the first huge arrow that would have a moving neighbor taken for rounding error, and so
// for calm water.
internal fn first_fill_value(used: [Vec], shape: Shape) -> Int? {
  require used.size == shape.width * shape.height
  proved require shape.is_usable() and every arrow in used { arrow.is_finite() }
  claim if result is some(at) { 0 <= at < used.size and dwarfs_a_neighbor(used, shape, at) }
  claim every at in 0..(result else used.size) { not dwarfs_a_neighbor(used, shape, at) }

  // An importer proves this function again, and the steps save it a long search.
  for at, arrow in used {
    invariant every earlier in 0..at { not dwarfs_a_neighbor(used, shape, earlier) }

    size = arrow.max_abs_component()
    prove size == size_of(arrow)
    if size < least_fill_value { continue }
    around = shape.around(at)
    for index, near in around {
      invariant every other in around[..index] { not dwarfs(arrow, used[other]) }

      beside = used[near].max_abs_component()
      prove beside == size_of(used[near])
      prove dwarfs(arrow, used[near]) == (0.0 < beside <= rounding * size)
      if 0.0 < beside <= rounding * size { return at }
    }
  }

  none
}

spec fn dwarfs_a_neighbor(used: [Vec], shape: Shape, at: Int) -> Bool {
  any near, other in used { shape.is_beside(at, near) and dwarfs(used[at], other) }
}

// Sets each component to zero if it's only rounding error beside its neighbors, as sin(pi) is.
// Otherwise that error would decide whether a stop on the grid's edge is inside the grid.
internal fn without_rounding_error(arrows: [Vec], shape: Shape) -> List<Vec> {
  require arrows.size == shape.width * shape.height
  proved require shape.is_usable()
  claim result.size == arrows.size
  claim every at, arrow in result { is_read_as(arrows, shape, at, arrow) }

  var cleaned = copy arrows
  for at, edit arrow in cleaned {
    var largest = vec2(0.0, 0.0)
    for near in shape.around(at) {
      invariant are_sizes_beside(arrows, shape, at, largest)

      largest = largest.max(arrows[near].abs())
    }

    if arrow.x.abs() <= rounding * largest.x { arrow.x = 0.0 }
    if arrow.y.abs() <= rounding * largest.y { arrow.y = 0.0 }
  }

  cleaned
}

// Each size that's a number above zero is that of the same component of an arrow beside this
// position.
spec fn are_sizes_beside(arrows: [Vec], shape: Shape, at: Int, sizes: Vec) -> Bool {
  (sizes.x == 0.0 or sizes.x.is_nan() or any near, other in arrows {
    shape.is_beside(at, near) and identical(sizes.x, other.x.abs())
  })
    and (sizes.y == 0.0 or sizes.y.is_nan() or any near, other in arrows {
      shape.is_beside(at, near) and identical(sizes.y, other.y.abs())
    })
}
