// Fills the field with evenly spaced streamlines, after Jobard and Lefer: each new line starts one
// spacing to the side of a line that's there already, and ends when it comes within half of one.

import math { pi }
import vectors { vec2 }
import ./field { Cell, Field, Wrap }
import ./gate { Gate, closing_share }
import ./lines { Line }
import ./marks { Marks, can_be_tiled, is_in_range }
import ./patch { Vec }
import ./pen { Pen }
import ./rules {
  a_cell_touches_its_points, a_line_is_in_open_cells, could_end, either_side_will_do,
  has_possible_endings, is_in_open_cell, is_sound,
}
import ./scale { Scale, cell_is_in_range, points_are_in_range }
import ./speck { Speck, Way }
import ./targets { Targets }
import ./trails { Plan, Trail, Verdict }

// These are in spacings. A seed is set one spacing from a line, so its clearance is a little less.
const seed_clearance = 0.99
const line_clearance = 0.5
const longest_step = 0.2
const widest_closing_gap = 0.05

// A line has made a lap since a mark if it has turned this far. A mere bend can pass a gate too.
const lap_angle = 1.5 * pi

// So has one that has gone this share of the way around a grid that wraps.
const lap_share = 0.75

// Streamlines go much closer to a stop than separatrices need to, as they show the flow around it.
const disc_share = 0.01

type Layout {
  scale: Scale,
  max_steps: Int,
  marks: Marks,
  streamlines: List<Line> = [],

  // The marks before this position have been tried for seeds on both sides.
  seeded: Size = 0,

  // How many more lines there could be room for. Each leaves a mark at its seed, and a square
  // spacing holds at most four seeds that are clear of each other. So this never turns a line away,
  // and shows that spreading comes to an end.
  room: Size,
}

spec fn Layout.is_sound(self, field: Field, targets: Targets) -> Bool {
  every line in @streamlines {
    is_sound(field, targets.stops, line) and has_possible_endings(targets.stops, @max_steps, line)
  }
}

pub fn fill(
  field: Field,
  targets: Targets,
  separatrices: [Line],
  spacing: F64,
  max_steps: Int,
) -> List<Line> {
  proved require spacing > 0.0 and can_be_tiled(field.extent() / spacing)
  proved require every line in separatrices { is_sound(field, targets.stops, line) }
  claim every line in result { is_sound(field, targets.stops, line) }
  claim every line in result { has_possible_endings(targets.stops, max_steps, line) }

  // An importer proves this function again, and the invariants save it a long search.
  extent = field.extent()
  scale = Scale(field, spacing)
  marks = Marks(extent / scale.spacing, field.wrap().in_units_of(scale.spacing))
  var layout = Layout { scale, max_steps, room: 4 * marks.square_count(), marks }
  for line in separatrices {
    invariant layout.scale.suits(field) and layout.streamlines.is_empty()

    proof a_line_is_in_open_cells(field, line.points)
    layout.mark_separatrix(field, line)
  }

  layout.spread(field, targets)

  // Lines end beside the first seed, and any odd gap is opposite it. Neither should be at a seam.
  quarter_lap = field.wrap().offset_of(vec2(0.25, 0.25))
  layout.grow_from(field, targets, field.origin() + extent / 2.0 - quarter_lap)

  // Spreading sideways doesn't get past a wide obstacle, or into every pocket.
  for row in 0..field.ys.size - 1 {
    invariant layout.scale.suits(field) and layout.is_sound(field, targets)

    for column in 0..field.xs.size - 1 {
      invariant layout.scale.suits(field) and layout.is_sound(field, targets)

      layout.fill_cell(field, targets, Cell { column, row })
    }
  }

  take layout.streamlines
}

fn Layout.mark_separatrix(edit self, field: Field, line: Line) {
  proved require @scale.suits(field)
  proved require every point in line.points { is_in_open_cell(field, point) }
  claim before Marks.cover(_, path) {
    every point in path { is_in_range(point) }
  }

  proof points_are_in_range(@scale, field)
  for piece in line.pieces(field) { @marks.cover(piece.map(point => @scale.to_marks(point))) }
}

// Tries seeds all over a cell, at most half a spacing apart.
fn Layout.fill_cell(edit self, field: Field, targets: Targets, cell: Cell) {
  proved require @scale.suits(field)
  claim if (old self).is_sound(field, targets) { @is_sound(field, targets) }

  if not field.is_open(cell) { return }

  proof cell_is_in_range(@scale, field, cell)
  counts = (field.cell_size(cell) / @scale.spacing).map(size => (2.0 * size).floor() + 1.0)
  for j in 0..Int(counts.y) {
    for i in 0..Int(counts.x) {
      @grow_from(field, targets, field.point_in(cell, (vec2(F64(i), F64(j)) + 0.5) / counts))
    }
  }
}

fn Layout.grow_from(edit self, field: Field, targets: Targets, seed: Vec) {
  proved require @scale.suits(field)
  claim if (old self).is_sound(field, targets) { @is_sound(field, targets) }

  @try_seed(field, targets, seed)
  @spread(field, targets)
}

// Tries a seed on each side of every mark, including those of the lines that this adds.
fn Layout.spread(edit self, field: Field, targets: Targets) {
  proved require @scale.suits(field)
  claim terminates
  claim if (old self).is_sound(field, targets) { @is_sound(field, targets) }

  while @seeded < @marks.all.size {
    decreases (@room, max(@marks.all.size - @seeded, 0))

    Gate { at, heading } = @marks.all[@seeded]
    @seeded += 1
    side = vec2(-heading.y, heading.x)
    @try_seed(field, targets, field.wrapped(@scale.to_field(at + side)))
    @try_seed(field, targets, field.wrapped(@scale.to_field(at - side)))
  }
}

// Adds the streamline through a point, if there's room for it and the water there moves.
fn Layout.try_seed(edit self, field: Field, targets: Targets, seed: Vec) {
  proved require @scale.suits(field)
  claim @room < old @room or (@room == old @room and @marks.all.size <= (old @marks).all.size)
  claim if (old self).is_sound(field, targets) { @is_sound(field, targets) }

  if @room == 0 { return }
  if @marks.any_within(@scale.to_marks(seed), seed_clearance, (_, _) => true) { return }
  start = Speck.at(field, seed) else return
  if targets.is_at_a_stop(start, disc_share) { return }

  earlier_marks = @marks.all.size
  var pen = Pen(@marks, @scale.to_marks(start.point))
  ahead = @trace_half(field, targets, edit pen, start, :downstream)
  line = if ahead.ending is :closed {
    Line { points: ahead.points, upstream: :closed, downstream: :closed }
  } else {
    pen.turn_back()
    behind = @trace_half(field, targets, edit pen, start, :upstream)
    trails.of_halves(behind, ahead, proof_only(field), proof_only(targets.stops))
  }

  // A line that's too short to leave a mark is only a dot, which later lines wouldn't keep clear
  // of.
  if @marks.all.size <= earlier_marks { return }
  @room -= 1
  if line.points.size >= 2 { @streamlines.push(line) }
}

fn Layout.trace_half(
  edit self,
  field: Field,
  targets: Targets,
  edit pen: Pen,
  start: Speck,
  way: Way,
) -> Trail {
  proved require start.is_afloat(field) and @scale.suits(field)

  // The pen is never sent off to infinity, so the count of marks for a move always fits an Int.
  claim before Pen.draw_to(_, _, to) { is_in_range(to) }
  claim result.is_sound(field, targets.stops, start.point)
  claim could_end(targets.stops, @max_steps, result.points.size, way, result.ending)
  claim way is :downstream or result.ending is not :closed
  claim identical(@streamlines, old @streamlines)

  scale = @scale
  plan = Plan { way, longest_step: longest_step * scale.spacing, max_steps: @max_steps, disc_share }
  proof points_are_in_range(scale, field)
  trail = trails.follow(
    field,
    targets,
    [start.point],
    start,
    plan,
    move => {
      prove is_in_open_cell(field, move.to)
      to = scale.to_marks(move.to)
      pen.carry_near(scale.to_marks(move.from), @marks.wrap)
      verdict = judge(@marks, pen, pen.unrolled(to), way)
      if verdict is :go_on { pen.draw_to(edit @marks, to) }
      verdict
    },
    (_, _, _) => true,
  )

  prove is_in_open_cell(field, trail.points[trail.points.size - 1]) by {
    a_cell_touches_its_points(field, start.cell, start.point)
    either_side_will_do(field, start.point, trail.points[0])
    if trail.points.size >= 2 { a_line_is_in_open_cells(field, trail.points) }
  }

  // The line may have been joined to a stop or to its own start.
  end = scale.to_marks(trail.points[trail.points.size - 1])
  pen.carry_near(end, @marks.wrap)
  pen.draw_to(edit @marks, end)
  pen.lift(edit @marks)
  trail
}

// Decides whether a line may take a step from its pen's tip. Any other line that's near crowds it.
// Its own marks only do when it passes them again after a lap.
fn judge(marks: Marks, pen: Pen, to: Vec, way: Way) -> Verdict {
  (wrap, from) = (marks.wrap, pen.tip.at)
  is_crowded = marks.any_within(to, line_clearance, (index, mark) => {
    earlier = pen.progress_at(index) else return true
    has_made_a_lap(pen.progress.turned - earlier.turned, to - mark.at, wrap)
      and passes(facing(mark, way), from, to, wrap)
  })

  if not is_crowded { return :go_on }
  closes = marks.any_within(to, line_clearance, (index, mark) => {
    pen.progress_at(index) is some(earlier)
      and earlier.along == 0.0
      and has_made_a_lap(pen.progress.turned - earlier.turned, to - mark.at, wrap)
      and facing(mark, way).gap(from, to, vec2(1.0, 1.0), wrap) is some(gap)
      and gap <= min(widest_closing_gap, closing_share * pen.progress.along)
  })

  if closes { :closed } else { :crowded }
}

fn has_made_a_lap(turn: F64, trip: Vec, wrap: Wrap) -> Bool {
  turn.abs() >= lap_angle or wrap.is_around(trip, lap_share)
}

fn passes(gate: Gate, from: Vec, to: Vec, wrap: Wrap) -> Bool {
  if gate.gap(from, to, vec2(1.0, 1.0), wrap) is not none { return true }

  // A line that winds steeply around a narrow grid is beyond the gate before it has made its lap.
  wrap.is_around(to - gate.at, lap_share)
    and wrap.shortest(to - gate.at).dot(gate.heading) >= 0.0
    and (to - from).dot(gate.heading) > 0.0
}

fn facing(mark: Gate, way: Way) -> Gate { Gate { ..mark, heading: mark.heading * way.sign } }
