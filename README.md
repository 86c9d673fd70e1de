# flowskeleton

This Stet package finds the structure of a wind or a current that's sampled on a grid, so that you can read it or draw it. You give it an arrow for each sample, a mask for any obstacles, and a spacing for the lines.

Think of a *speck*, which is a bit of dust that drifts with the flow. The package returns:
- The *stops* are the points where the flow is still. Specks leave a *source*, run into a *sink*, and circle a *swirl*. At a *saddle* the flow comes in from two opposite sides and goes out by the other two, as where two currents collide.
- The *dividing curves*, or *separatrices*, are the paths that run straight into a saddle or out of it. Specks on the two sides of one go different ways.
- The *connections* say which stops those curves join.
- The *streamlines* are evenly spaced paths of specks, which fill the rest of the picture.

Start with the two examples below. Before you rely on an answer, read the [limits](#limits), and [what's proved](#whats-proved) and [what's only tested](#whats-only-tested).

## A first program
Make a project, and add the package to it:

```sh
stet new wells tool empty
cd wells
stet add PATH/TO/THIS/FOLDER local/flowskeleton
```

Save this as src/main.stet, and run it with `stet run`. It prints the lines that are shown below it. `evenly(first, last, count)` returns that many evenly spaced coordinates, `Field.new` checks the grid, and `analyze` does the work.

```stet
import local/flowskeleton { Field }
import vectors { vec2 }

fn main() {
  // A marble that rolls between two hollows, with position along x and speed along y.
  xs = flowskeleton.evenly(-2.0, 2.0, 41)
  ys = flowskeleton.evenly(-2.0, 2.0, 41)
  arrows = ys.flat_map(y => xs.map(x => vec2(y, x - x * x * x - 0.4 * y)))

  skeleton = flowskeleton.analyze(Field.new(xs, ys, arrows), spacing: 0.2)
  for stop in skeleton.stops { Console.print("{stop.kind} at x = {stop.at.x.to_fixed(1)}") }
  for link in skeleton.connections { Console.print("stop {link.from} feeds stop {link.to}") }
}
```
```
swirl(clockwise, inward) at x = -1.0
saddle at x = 0.0
swirl(clockwise, inward) at x = 1.0
stop 1 feeds stop 0
stop 1 feeds stop 2
```

The saddle is the hump between the hollows. A marble that starts there rolls into one hollow or the other, and rocks until it comes to rest.

## Drawing a picture
Each line has a list of `points` to join up. Draw both the streamlines and the dividing curves, since the streamlines leave room for those. This program draws a wind around the globe as an SVG picture. Save it as src/main.stet, and run `stet run > wind.svg`.

```stet
import local/flowskeleton { Field, Line }
import vectors { vec2 }

fn path_of(field: Field, line: Line) -> Text {
  // Each piece is a stroke of its own, so none goes across the map.
  strokes = line.pieces(field).map(piece => piece.map(p => "{p.x},{-p.y}").join(" "))
  strokes.map(stroke => "M{stroke}").join("")
}

fn main() {
  // Longitude 360 is left out, since it's longitude 0 again. So are the poles.
  longitudes = flowskeleton.evenly(0.0, 359.0, 360)
  latitudes = flowskeleton.evenly(-80.0, 80.0, 161)
  arrows = latitudes.flat_map(lat => longitudes.map(lon => {
    (x, y) = (lon.to_radians(), lat.to_radians())
    (east, north) = (-10.0 * (4.0 * y).cos(), 6.0 * (3.0 * x + y).sin())
    vec2(east / y.cos(), north)  // A degree of longitude is shorter toward the poles.
  }))

  field = Field.new(longitudes, latitudes, arrows, x_period: 360.0)
  skeleton = flowskeleton.analyze(field, spacing: 4.0)
  Console.print("<svg xmlns='http://www.w3.org/2000/svg' viewBox='0 -80 360 160' fill='none'>")
  for (lines, color) in [(skeleton.streamlines, "skyblue"), (skeleton.separatrices, "navy")] {
    // A thinned line looks the same, with a fraction of the points.
    path = lines.map(line => path_of(field, line.thinned(field, 0.05))).join("")
    Console.print("<path d='{path}' stroke='{color}' stroke-width='0.3'/>")
  }

  Console.print("</svg>")
}
```

The `x_period` makes the grid [wrap around](#grids-that-wrap-around). The place where its two sides meet is the *seam*, and `pieces` splits a line there. `thinned` [leaves out points](#thinning-a-line-for-drawing) that a picture doesn't need. If your grid doesn't wrap, leave out the period, and the rest works as it is.

For a picture with an obstacle and labeled stops, see demo/main.stet, which draws a current around an island. In this folder, build it with `stet build demo/main.stet -o tmp/demo`, and run `tmp/demo > tmp/flow.svg`.

## What goes in
`Field.new(xs, ys, arrows, mask, x_period, y_period)` checks a grid, and fails with a `FieldError` that says what's wrong. The last three can be left out.
- `xs` and `ys` have to rise, and needn't be even. A *cell* is the rectangle between four neighboring samples.
- The arrow at `(xs[i], ys[j])` is `arrows[j * xs.size + i]`. Arrows are in the coordinates' own units, so convert a wind on a grid of degrees to degrees first.
- The mask is `:clear` (the default), `:cells(flags)` or `:samples(flags)`, row by row, where true means blocked. A blocked sample masks the cells around it, and a cell that isn't masked is *open*. An arrow that only masked cells touch may be NaN.
- Mask every *fill value*, which is a huge number that a file holds in place of a missing sample. The grid is refused if [one is noticed](#fill-values) that isn't masked.
- Between samples the flow is blended bilinearly, and everything below is about that blend. `field.velocity_at(point)` returns it.

`analyze(field, spacing, options)` returns a `Skeleton`, or fails with a `SettingError` if the spacing or an option is out of range. The spacing is the distance between streamlines, in the coordinates' own units. To change an option, pass a value such as `flowskeleton.Options { reach: 0.01 }`.

| Option | Default | Meaning |
|-|-|-|
| `tolerance` | 0.01 | A stop is undetermined if a change to its slopes of this share of the steepest one could make it borderline. Raise it for noisy data. |
| `reach` | 0.1 | A dividing curve has to come this near to a stop, in cells, to end there. There's more to the rule, both [at a saddle](#when-two-saddles-are-joined) and [at any other stop](#when-a-curve-ends-at-a-stop-other-than-a-saddle). |
| `max_steps` | 100,000 | A line is given up after this many steps in one direction. A step is at most one cell. |
| `max_area` | 2,000,000 | The grid may cover at most this many square spacings. Each takes about half a kilobyte. |

## What comes out
| Field of `Skeleton` | What it holds |
|-|-|
| `stops` | Each has its place, `at`, and its `kind`, which is `source`, `sink`, `saddle`, `swirl(turn, drift)` or `undetermined`. A swirl turns `clockwise` or `counterclockwise`, as seen with y upward. Its drift is `inward`, `outward`, or `undetermined` for an eddy that's too near to closed circles to say. |
| `calm_cells` | In these cells the flow stops along a whole curve or everywhere, as at a wall or in still water. No stop is reported in one or on its border. |
| `separatrices` | Two dividing curves leave each saddle and two arrive, or fewer beside a mask or the edge. One that joins two saddles is listed once. No other kind of stop has curves of its own, though a saddle's may end there. |
| `connections` | There's one for each dividing curve that has a stop at both ends. Its `from`, `to` and `separatrix` are positions in the lists above. |
| `streamlines` | Each starts one spacing from another line, and ends about half a spacing from one, if nothing else ends it first. They keep clear of the dividing curves too. |

A `Line` has its `points` in the order of the flow, and says why it ended `upstream` and `downstream`:

| Ending | The line |
|-|-|
| `stop(i)` | ends exactly at `stops[i]` |
| `edge` | reached the edge of the grid, which a seam isn't |
| `obstacle` | reached a masked cell |
| `stalled` | is where the flow has all but died out, or [where currents meet](#where-currents-meet) |
| `crowded` | came too near to another line, or to its own last lap |
| `closed` | came back to its first point |
| `cycle` | had settled into a loop |
| `step_limit` | was given up after `max_steps` |

## Limits
The rules that these mention are [given in full below](#the-rules-in-full), and [Speed](#speed) says which fields take a long time.

### Stops
- **Axes with unlike units can make a plain saddle undetermined.** The tolerance compares slopes along x with slopes along y. So the flow `(y, 200 * x)` has an undetermined stop and no dividing curves. Scale the axes to match, or lower the tolerance, to 0.001 in that case.
- **A stop under the mask has no curves, so flow past an obstacle may have none.** Such a flow stops on the obstacle's surface, which the masked cells may cover. Flow past a cylinder has its two saddles on a grid of 121 samples each way, and none on a grid of 120.
- **Rounded samples can turn a calm line into a row of stops.** A wave that's still along a whole line has calm cells there. Saved as 32-bit floats, it has undetermined stops along that line instead.
- **Some fill values aren't noticed.** Samples can't always settle what's a fill value, so a small one such as -9999 passes, and so does one with only zeros beside it. If a real flow is refused, scale it down.

### Connections
If a connection matters to you, see whether it's still there at a smaller reach. But keep the reach above the miss that rounding causes (see below), and above about 1e-8. Below that, a speck stalls before it's near enough to a sink to be caught.
- **A slow spiral can end as `cycle`, and lose its connection.** A dividing curve counts as a loop once a lap misses its start by under 0.2% of its length, and by no more than the reach. A smaller reach lets it wind on to its stop.
- **A thin cell shrinks the reach of a stop beside it.** The reach is measured in the least width and the least height among the stop's cell and its neighbors. So one extra column can take a connection away. A stop on a border goes by just one of its cells, so a grid and its mirror image can differ in this.
- **Samples can't always settle whether a near miss is a connection.** Two curves that miss each other by less than the reach are joined even if the real flow doesn't join them, and a real connection is left out if sampling breaks it by more than that at either end.
- **A saddle magnifies rounding.** An exact connection that's L cells long can seem to miss by up to `L * 1e-14^(1 / (1 + r))` cells, and may be lost if that's more than the reach. Here r is how many times as fast the second saddle pushes water out as it draws it in, or the first draws it in as it pushes it out, whichever is more, and at least 1. That's for a smooth flow that's much the same at both ends. The miss is wider if neighboring samples differ greatly, if the flow spreads out along the way, or if one saddle is far more lopsided than the other.

  | The widest miss, in cells | L = 100 | L = 1,000 | L = 10,000 |
  |-|-|-|-|
  | r = 1, as in a flow that doesn't spread | 0.00001 | 0.0001 | 0.001 |
  | r = 2, as in Hill's vortex | 0.002 | 0.02 | 0.2 |
  | r = 3 | 0.03 | 0.3 | 3 |

- **A curve can't get past a saddle that it runs all but exactly into.** If that saddle doesn't agree, the curve ends there as `stalled`, and has no connection to it or to any stop beyond. Rounding can't settle which side it would pass on.
- **A connection is lost if its curve ends first for another reason,** such as `max_steps`. Where currents meet, a real flow that's faint enough is taken for rounding, so a connection along a meeting is lost if it takes over 10,000 steps.
- **No speck is followed forever.** One that has gone around an eddy, or come very near an undetermined stop, counts as caught by that stop even if it would circle for good or leave later. One that settles into a loop around other stops, or is still drifting after 100,000 steps (or `max_steps`, if that's more), counts as not caught.

### Lines
- **A shear in a channel one cell wide can be bare at a spacing over two cells.** If the water runs opposite ways along the two sides, every line is then tried from the middle, where it's still. Use a finer spacing.
- **A line can creep until it's given up.** That happens where currents meet in a cell that's far thinner across the meeting than along it.
- **A thinned line follows the flow and keeps its spacing only to within its distance.** So choose a distance that's well under the spacing. A loop that's narrower than the distance may become all but a dot.
- **A thinned line can pass on the other side of a small obstacle.** It never enters one, but may change sides of one that's within the distance.

### Seams
- **A grid that wraps is a cylinder or a torus, and not a sphere.** Arrows and spacing are still in the coordinates' own units, so lines that are evenly spaced on the map are closer on the ground toward the poles. No line crosses a pole, and one that gets to the first or last latitude ends at the edge.
- **The cell at the seam can't be a sliver.** If it's under a thousandth as wide as the one before it, it's taken for a repeated sample, and the grid is refused. Start such a grid at another column or row.

## The rules in full

### Fill values
A fill value that the mask misses is refused as `fill_value(i)` if its size is 1e9 or more, and an arrow beside it, diagonals included, has a size that's above zero and at most 1e-10 of that. A size is that of an arrow's larger component, and only the arrows that open cells need are looked at. `i` is the first such arrow in the list, and any other reason comes before this one.

### Grids that wrap around
Give a global wind an `x_period`, and a periodic simulation a `y_period` too. By default neither axis wraps. What follows for x holds for y too.
- The first column of samples comes again at the first x plus the period. That line and the first x are one place, the seam. It has to be finite, and above the last x by at least a thousandth of the gap between the last two, or the grid is refused as `bad_period(axis)`. Only reasons about coordinates come before that one.
- So a last column that repeats the first is refused, even if rounding leaves it just short of the seam.
- There's one more column of cells, from the last x to the seam. It's numbered last, and a mask of cells has items for it. `field.xs` ends with the seam, so that it gives the sides of every cell.
- Masks, fill values, rounding error, stops, reach and spacing all work across the seam, and `max_area` counts the whole period. `velocity_at` takes any finite x.
- A stop's x is at least the first x, and below the seam. A line's points may be on the seam too.
- Where a line crosses, it has a point on one side and then the same place on the other, which is called a *jump*. It may also jump to end at its stop's listed coordinates, or at its own first point. One that runs exactly along the seam may be on either side.
- `line.pieces(field)` splits a line at its jumps, in the order of the flow. A piece of one point is left out.
- Going right around the grid is a lap, so a line can end that way as `closed`, `crowded` or `cycle`, and a saddle can be joined to itself. That lap doesn't go around any stop.
- The stops, calm cells, dividing curves and connections don't depend on where the seam is, apart from order, rounding and whole periods. The streamlines may.

### Thinning a line for drawing
A line has far more points than a picture needs. `line.thinned(field, distance)` returns a copy with fewer. The distance is in the coordinates' own units. It has to be finite and above 0, or the call fails with `ThinningError.bad_distance`.
- The copy has the same endings. Its points are some of the original's, unmoved and in order, with the first and the last. A line of two points or fewer comes back as it is.
- Each point that's left out is within the distance of the stroke that replaces it, and not just of its extension. Exactly the distance counts as within.
- Both points of each jump stay, and no new stroke joins a place to itself, even across a seam. So the copy has as many pieces, each with the same two ends.
- No new stroke enters a masked cell, or passes between two that meet. So a line may keep more points beside an obstacle.
- It has nearly the fewest points possible, though a line that wobbles by almost the distance may keep many more.

### When two saddles are joined
- A saddle has four *arms*, which are the two ways straight out of it and the two ways straight in. Each arm belongs to one listed curve at most.
- A curve joins two saddles, or a saddle to itself, only if both ends agree. The leaving arm, followed downstream, comes within reach of the second saddle, and the arm that it arrives along, followed upstream, comes within reach of the first, along that leaving arm. It's listed once.
- A curve that passes within reach of a saddle without that agreement goes on, and ends for its own reason.

### When a curve ends at a stop other than a saddle
- A dividing curve that comes within reach of such a stop ends there only if the stop catches it. A stop's reach goes at most halfway to the next stop.
- It's caught if a speck that drifts on from there comes within a hundredth of that stop's reach, or goes right around that stop and no other. It has to do so before it gets ten times that reach away, and before it leaves the open cells or the flow dies out. The same goes upstream.
- A curve that's caught is drawn straight to the stop from where it came within reach, with no extra laps.
- A curve that isn't caught goes on, and ends for its own reason. It may be caught later, by that stop or another.
- If a curve would be joined to a saddle before it's caught, it's joined to that saddle, by the rule above.

### Where currents meet
Where water closes in on a line from the sides, rounding leaves a faint flow along that line, which a speck would creep along almost forever. So a line ends there as `stalled`.
- Currents meet at a point if the water there closes in, and in the time that it takes to, a speck would move less than a thousandth of its cell's shorter side, and its velocity would change by less than a thousandth. That time is one over the rate at which an area of water shrinks. Upstream, the same goes for water that spreads out.
- So slow water that isn't closing in gets its lines. Nor is it a meeting where a speck is simply slowing toward a stop, though it can be beside a stop that has next to no slope one way.
- A streamline ends at once. A dividing curve may first creep for 10,000 steps in all, in case it gets through or comes to a stop. If it stalls, it's drawn only to where it came to that meeting.

## Speed
A smooth grid of 2,000 by 2,000 with 500 lines across it takes about three seconds. Each saddle adds to that: pure noise on a grid of 500 by 500 takes about seven, however wide the spacing. A speck only creeps toward some undetermined stops, so a field with thousands of those can take a few times as long.

These quarter-degree globes were measured on one core of a machine where that smooth grid takes four seconds. The last two are in slow/eddies.stet.

| Globe | Spacing | Points in the dividing curves | Time | Memory |
|-|-|-|-|-|
| A smooth wind, whose curves soon end at sinks | 0.5 | 0.3 million | 3.5 s | 0.3 GB |
| Eddies in a drift, with 1,015 saddles | 1 | 19 million | 16 s | 0.45 GB |
| Smaller eddies, with 2,576 saddles | 1 | 71 million | 60 s | 1.5 GB |

The cost grows with the points in the dividing curves, at just under a second and about 20 MB for each million. A saddle has four curves, and a curve has at least one point for each cell that it crosses. Where the flow hardly spreads, nothing catches a curve, so most go around an eddy or the whole globe a few times before they end as a `cycle`. So more saddles, a finer grid and less spreading all add to it, and a wider spacing saves little.

With no edge to end it, a dividing curve may wind around a grid until it's given up. If both axes wrap, a steady drift with hardly any spreading does that to many curves. A thousand of those take minutes and gigabytes, so lower `max_steps` there.

Thinning a line of 100,000 points takes a few hundredths of a second. If the field has a mask, each new stroke also takes time for the cells that it crosses, so 50,000 strokes of 500 cells each take one or two tenths of a second.

## What's proved
Stet's prover has shown that these hold for every grid and every setting. The claims are on `analyze`, `Field.new` and a line's methods, and in proved.stet.

No proof says that any stop is found, that any line is drawn, or that thinning leaves any point out. Those are only tested.

**Every call gets an answer**
- Nothing panics and every loop ends, unless memory runs out. How much time and memory a call takes isn't proved.
- A grid or a setting is refused just when it's bad, and the reason given is true. Periods and fill values come in their stated order among the reasons, and the first fill value is the one named.
- The streamlines come to an end because at most four are allowed for each square spacing. That no more could fit is only argued in a comment.
- A program that says `must not panic` can't call `analyze` yet, since the prover doesn't carry this proof over to it. One that says `must only panic explicitly` can.

**The field**
- It has the caller's coordinates, with any seam after them, and the caller's mask.
- It keeps the arrows that open cells need, except that a component that's under 1e-10 of a neighbor's may be read as zero. That a fill value under the mask never counts as such a neighbor is only tested.
- What `velocity_at` returns is only tested, both the blend and that it repeats.

**Stops**
- Each is in an open cell or on its border, and none is in a calm cell or on its border. A seam is a border of the cells on both sides.
- No two are at the same place, and one on a seam is listed on its first side.
- Each stop that's found in a cell is reported, unless it touches a calm cell. Finding them, and telling which cells are calm, are only tested.
- No kind is a guess: it's clear of the borderlines by more than the tolerance, in every open cell that touches the stop. If all of those cells plainly show the same kind, the stop has it. That the formulas for slopes and borderlines match the textbook's is only tested.

**Lines**

These are about the lines as `analyze` returns them.
- No line enters a masked cell or leaves the grid. Each segment lies within one open cell, borders included, or else is a jump at the border of one.
- A line that says it ended at a stop, the edge or an obstacle ends exactly there, and a seam is never an edge. A closed line ends at its first point, and one that was given up has more than `max_steps` points. The rest of each reason, such as that the flow really crosses the edge or that a `cycle` is a loop, is only tested.
- A line's pieces have just its segments that aren't jumps, so each of their strokes is within one open cell. They're in order, and each begins and ends at a jump or an end of the line. That the points within a piece are in order is only tested.
- No line ends downstream at a source or an outward swirl, nor upstream at a sink or an inward one.

**Dividing curves and connections**

These are about a speck as the package moves and measures it. Its steps, the directions of the arms, which arm it's on, the size of a stop's reach and what a lap goes around are only tested.
- Each curve sets out along an arm of a saddle, and no arm belongs to two curves. So at most two leave a saddle and at most two arrive, at any reach and beside any mask.
- Each connection's curve runs from its first stop to its second, and each curve between two stops has a connection. The last stretch is drawn straight, and nothing proves that a speck would go all the way.
- A curve ends at a stop other than a saddle only if a speck that sets out along its arm comes within reach of that stop, and is caught from there. That a curve does end where it's caught, and that a saddle comes first, are only tested.
- Both ends agree on each connection between saddles: a speck that sets out along either arm comes within reach of the other saddle, along the other arm. That the drawn curve comes in along the agreed arm of its second saddle is only tested.

**Thinned lines**

These hold for any line and any distance.
- Thinning is refused just when the distance is bad.
- The copy has the same endings, and some of the original's points, in order, with the first and the last. A line of two points or fewer is unchanged.
- Each point that's left out is within the distance of the stroke that replaces it. The formula for that distance is only tested.
- Both points of each jump stay, and no new stroke joins a place to itself, though its ends may be very close. The copy has as many pieces as the original, each with the same two ends.
- No new stroke enters a masked cell. The formula for which cells a stroke crosses is only tested. So is the rule that none slips between two masked cells, or between one and the edge.

## What's checked on every call
The package checks that the flow stops at each stop. Each component has to be at most 1e-8 of its largest size in that cell, at a place that rounds to the stop's coordinates. It's proved that every reported stop has passed this check. A cell with a zero that fails it is listed as calm.

## What's only tested
Tests show these on chosen and on random inputs, and no proof covers them. Several compare the package with Runge-Kutta, which is a slow and standard way to follow a speck.
- A program that imports the package can be proved, with no `must` line or with `must only panic explicitly`. test/importers.sh proves each example above as a project of its own, and slow/releases.sh releases them. A project's first proof takes about a minute.
- Every stop is found, rounding doesn't split one into two near points, and a cell is calm just when the flow stops along a curve of it. Random fields are compared with a plain search, and stops are planted on and around borders.
- The kinds match the textbook's test, by trace and determinant.
- Lines follow the flow as a Runge-Kutta speck does, and each saddle gets all of its curves.
- A curve ends at a stop just when a Runge-Kutta speck is caught there, wherever it comes within reach.
- The arms are the real flow's, the ends of a connection agree in that flow too, and no clear connection is missing. These are compared with a Runge-Kutta model of the arms.
- An exact connection is found at any reach that's above the miss given for rounding. That's tried on mirror-image saddles, with r up to 3.
- A line ends at the edge or an obstacle only where the flow leads into no open cell, and none passes between two masked cells that meet at a corner.
- A line that says `crowded`, `cycle` or `closed` was about to come within half a spacing of a line, or to finish a lap. A Runge-Kutta speck drifts on from its end to see. Where a line says `stalled`, the water is still or currents meet, and a last stretch to a stop is within reach.
- A wave costs about the same when its samples are rounded, to 32-bit floats or to four or more decimal places.
- It doesn't matter where a seam is. Random grids are analyzed again from another column and row. The checks of lines, arms, catching and spacing are also run on grids that wrap.
- A thinned line has few points, and comes quickly. On random fields, the lines have at most about a quarter more in all than the fewest that a plain search finds.
- A streamline keeps 0.43 of a spacing from the lines that were there first, or a third where it's joined to its own start. Apart from the limits above, moving water is within one and a half spacings of some line.
