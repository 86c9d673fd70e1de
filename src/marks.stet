// Remembers where lines have been drawn, as marks along them, so that new lines can keep their
// distance. Every position and length here is in spacings, from the grid's first corner.
//
// A mark is only a gate across its line. `cover` marks a dividing curve once it's finished, and a
// Pen (pen.stet) marks a streamline as it's followed.

import vectors { vec2 }
import ./field { Wrap }
import ./gate { Gate }
import ./patch { Vec }

// `cover` bounds the marks in a square spacing, but only to a few hundred, and every search near
// them would read them all. So a tile that has this many passes any more to its quarters, and a
// search skips those that are too far off. Without that, test/spacings.stet is up to a fifth
// slower.
const full_tile = 32

// Marks at the very same point can't be parted, so a tile that's this many halvings down keeps all.
const most_halvings = 24

// A tile lists marks that are in its square. Its four quarters are in a row from that position.
type Tile { marks: List<Size> = [], quarters: Int? = none }

spec fn Tile.points_below(self, mark_count: Int, tile_count: Int) -> Bool {
  (every index in @marks { 0 <= index < mark_count })
    and (@quarters is not some(first) or 0 <= first <= tile_count - 4)
}

// The marks are in the order they were made. The tiles begin with one for each square spacing.
pub type Marks {
  pub readonly all: List<Gate>,
  pub readonly wrap: Wrap,
  tiles: List<Tile>,
  columns: Int,
  rows: Int,
} where columns >= 1 and rows >= 1 and tiles.size >= columns * rows
  claim every tile in @tiles { tile.points_below(@all.size, @tiles.size) }

type Circle { center: Vec, radius: F64 }

fn Circle.has(self, at: Vec) -> Bool { (at - @center).length_squared() < @radius * @radius }

type Square { low: Vec, side: F64 }

fn Square.of_tile(column: Int, row: Int) -> Square {
  Square { low: vec2(F64(column), F64(row)), side: 1.0 }
}

// The quarters are numbered from 0 to 3, row by row.
fn Square.quarter(self, number: Int) -> Square {
  side = @side / 2.0
  Square { low: @low + vec2(F64(number % 2), F64(number / 2)) * side, side }
}

fn Square.quarter_at(self, at: Vec) -> Int {
  middle = @low + vec2(@side, @side) / 2.0
  Int(at.x >= middle.x) + 2 * Int(at.y >= middle.y)
}

fn Square.nearest_to(self, at: Vec) -> Vec { at.max(@low).min(@low + vec2(@side, @side)) }

// No max_area lets a grid cover more square spacings than this, or be more spacings across.
pub const most_spacings = 1e17

pub spec fn is_in_range(at: Vec) -> Bool {
  0.0 <= at.x <= most_spacings and 0.0 <= at.y <= most_spacings
}

pub spec fn can_be_tiled(extent: Vec) -> Bool {
  is_in_range(extent) and max(extent.x, 1.0) * max(extent.y, 1.0) <= most_spacings
}

pub fn Marks.new(extent: Vec, wrap: Wrap = Wrap {}) -> Marks {
  proved require can_be_tiled(extent)

  columns = Int(extent.x) + 1
  rows = Int(extent.y) + 1
  Marks { all: [], wrap, tiles: List.filled(columns * rows, Tile {}), columns, rows }
}

// A search may reach past the grid, where the nearest tile stands in.
fn Marks.column_of(self, x: F64) -> Int { x.to_int_clamped(0, @columns - 1) }
fn Marks.row_of(self, y: F64) -> Int { y.to_int_clamped(0, @rows - 1) }

pub fn Marks.square_count(self) -> Size { @columns * @rows }

// A mark may be beyond a seam, and is then found at the same place on the grid.
pub fn Marks.add(edit self, mark: Gate) {
  at = @wrap.within_a_lap(mark.at)
  (column, row) = (@column_of(at.x), @row_of(at.y))
  var tile = row * @columns + column, square = Square.of_tile(column, row)
  for _ in 0..most_halvings {
    if @tiles[tile].marks.size < full_tile { break }
    number = square.quarter_at(at)
    tile = @quarters_of(tile) + number
    square = square.quarter(number)
  }

  @tiles[tile].marks.push(@all.size)
  @all.push(mark)
}

// Returns the position of a tile's first quarter, and makes the four if they aren't there yet.
fn Marks.quarters_of(edit self, tile: Int) -> Int {
  require 0 <= tile < @tiles.size

  if @tiles[tile].quarters is some(first) { return first }
  added = @tiles.size
  @tiles.grow_by(4, Tile {})
  @tiles[tile].quarters = added
  added
}

// Says whether any mark within the radius passes the test, which is given its position in `all`
// too.
pub fn Marks.any_within(self, near: Vec, radius: F64, test: fn(Size, Gate) -> Bool) -> Bool {
  if not @wrap.has_seams() {
    circle = Circle { center: near, radius }
    return @any_near(circle, (index, mark) => circle.has(mark.at) and test(index, mark))
  }

  // A circle that reaches over a seam is also searched from beyond the grid's other side.
  center = @wrap.within_a_lap(near)
  across = @wrap.past_seams(center, radius)
  for j in 0..=Int(across.y != 0.0) {
    for i in 0..=Int(across.x != 0.0) {
      circle = Circle { center: center + across * vec2(F64(i), F64(j)), radius }
      is_found = @any_near(circle, (index, mark) => {
        circle.has(@wrap.within_a_lap(mark.at)) and test(index, mark)
      })

      if is_found { return true }
    }
  }

  false
}

// Says whether any mark passes the test, in the tiles that a circle touches.
fn Marks.any_near(self, circle: Circle, test: fn(Size, Gate) -> Bool) -> Bool {
  Circle { center, radius } = circle
  var waiting = List<(Int, Square)>()
  for row in @row_of(center.y - radius)..=@row_of(center.y + radius) {
    for column in @column_of(center.x - radius)..=@column_of(center.x + radius) {
      tile = row * @columns + column
      if @look_in(tile, Square.of_tile(column, row), circle, test, edit waiting) { return true }
    }
  }

  // No tile waits twice, so this gets to them all.
  for _ in 0..@tiles.size {
    invariant @has_tiles(waiting)

    (tile, square) = waiting.pop() else break
    if @look_in(tile, square, circle, test, edit waiting) { return true }
  }

  false
}

spec fn Marks.has_tiles(self, waiting: [(Int, Square)]) -> Bool {
  every item in waiting { 0 <= item.0 < @tiles.size }
}

// Searches a tile's own marks, and leaves its quarters waiting.
fn Marks.look_in(
  self,
  tile: Int,
  square: Square,
  circle: Circle,
  test: fn(Size, Gate) -> Bool,
  edit waiting: List<(Int, Square)>,
) -> Bool {
  require 0 <= tile < @tiles.size
  claim if @has_tiles(old waiting) { @has_tiles(waiting) }

  if not circle.has(square.nearest_to(circle.center)) { return false }
  for index in @tiles[tile].marks {
    if test(index, @all[index]) { return true }
  }

  if @tiles[tile].quarters is some(first) {
    for number in 0..4 { waiting.push((first + number, square.quarter(number))) }
  }

  false
}

// A path is covered if points this far apart along each of its segments have a mark this near. Then
// whatever keeps half a spacing from the marks keeps 0.43 of one from the path.
const cover_interval = 0.25
const cover_radius = 0.05

// Marks a path wherever it isn't covered already. Dividing curves run together lap after lap, so
// this makes their marks grow with the area that they take up, and not with their length.
pub fn Marks.cover(edit self, path: [Vec]) {
  var latest: Vec? = none
  for end in 1..path.size {
    (from, to) = (path[end - 1], path[end])
    length = (to - from).length()
    if length == 0.0 { continue }
    count = (length / cover_interval).ceil().to_int_clamped(1)
    for index in Int(latest is not none)..=count {
      circle = Circle { center: from.mix(to, F64(index) / F64(count)), radius: cover_radius }
      if latest is some(at) and circle.has(at) { continue }
      latest = @mark_near(Gate { at: circle.center, heading: (to - from) / length })
    }
  }
}

// Returns where there's a mark that covers a gate, after adding one there if there's none.
fn Marks.mark_near(edit self, gate: Gate) -> Vec {
  var at = gate.at
  is_marked = @any_within(gate.at, cover_radius, (_, mark) => {
    at = mark.at
    true
  })

  if not is_marked { @add(gate) }
  at
}
