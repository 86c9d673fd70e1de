# flowskeleton

Finds the structure of a wind or a current that's sampled on a grid: the points where it stops, the curves that divide it, and evenly spaced streamlines for the rest.

Add it to a Stet project with `stet add PATH/TO/THIS/FOLDER local/flowskeleton`, and then:

```stet
import local/flowskeleton { Field }
import vectors { vec2 }

fn main() {
  // A marble that rolls between two hollows, with position along x and speed along y.
  xs = flowskeleton.evenly(-2.0, 2.0, 41)
  ys = flowskeleton.evenly(-2.0, 2.0, 41)
  arrows = ys.flat_map(y => xs.map(x => vec2(y, x - x * x * x - 0.4 * y)))

  skeleton = flowskeleton.analyze(Field.new(xs, ys, arrows), spacing: 0.2)
  for stop in skeleton.stops { Console.print("{stop.kind} at x = {stop.at.x.to_fixed(1)}") }
  for link in skeleton.connections { Console.print("stop {link.from} feeds stop {link.to}") }
}
```
```
swirl(clockwise, inward) at x = -1.0
saddle at x = 0.0
swirl(clockwise, inward) at x = 1.0
stop 1 feeds stop 0
stop 1 feeds stop 2
```

demo/main.stet draws a current around an island, and prints it as an SVG picture. Build it with `stet build demo/main.stet -o tmp/demo`, and run `tmp/demo > tmp/flow.svg`.

## What goes in
`Field.new(xs, ys, arrows, mask)` checks a grid, and fails with a `FieldError` that says what's wrong.
- `xs` and `ys` have to rise, and needn't be even. The arrow at `(xs[i], ys[j])` is `arrows[j * xs.size + i]`. Arrows are in the coordinates' own units, so convert a wind on a grid of degrees to degrees first.
- The mask is `:clear` (the default), `:cells(flags)` or `:samples(flags)`, row by row, where true means blocked. A blocked sample masks the cells around it. An arrow that only masked cells touch may be NaN.
- Between samples the flow is blended bilinearly, and everything below is about that blend. `field.velocity_at(point)` returns it.

`analyze(field, spacing, options)` fails with a `SettingError` if the spacing or an option is out of range.

| Option | Default | Meaning |
|-|-|-|
| `tolerance` | 0.01 | How close to borderline is too close, as a share of a stop's steepest slope. Raise it for noisy data. |
| `reach` | 0.1 | How near, in cells, a dividing curve has to come to a stop to end there. Between saddles, both ends have to come this near (see below). |
| `max_steps` | 100,000 | The steps after which a line is given up, in each direction. A step is at most one cell. |
| `max_area` | 2,000,000 | The largest grid, in square spacings. Each takes about half a kilobyte. |

## What comes out
| Field of `Skeleton` | What it holds |
|-|-|
| `stops` | Each point where the flow stops, with its kind: `source`, `sink`, `saddle`, `swirl(turn, drift)` or `undetermined`. A swirl's drift is `inward`, `outward`, or `undetermined` for an eddy that's too near to closed circles to say. |
| `calm_cells` | The cells where the flow stops along a whole curve or everywhere. No stop is reported in one or on its border. |
| `separatrices` | The dividing curves: two that leave each saddle and two that arrive, or fewer beside a mask or the edge. One that joins two saddles is listed once. |
| `connections` | `from`, `to` and `separatrix`, as positions in those lists, for each dividing curve that has a stop at both ends. |
| `streamlines` | Lines that start one spacing from another line, and end within about half of one. They keep clear of the separatrices too, so draw both. |

A `Line` has its `points` in the order of the flow, and says why it ended `upstream` and `downstream`:

| Ending | The line |
|-|-|
| `stop(i)` | ends exactly at `stops[i]` |
| `edge` | reached the edge of the grid |
| `obstacle` | reached a masked cell |
| `stalled` | is where the flow has all but died out |
| `crowded` | came too near to another line, or to its own last lap |
| `closed` | came back to its first point |
| `cycle` | had settled into a loop |
| `step_limit` | was given up after `max_steps` |

### When two saddles are joined
- A saddle has four arms, two leaving and two arriving. Each arm belongs to one listed curve at most.
- A curve joins two saddles, or a saddle to itself, only if both ends agree. The leaving arm, followed downstream, comes within reach of the second saddle, and the arm that it arrives along, followed upstream, comes within reach of the first, along that leaving arm. It's listed once.
- A curve that passes within reach of a saddle without that agreement goes on, and ends for its own reason.

This rule has a limit: samples can't always settle whether a near miss is a connection. Two arms that miss each other by less than the reach are joined even if the real flow doesn't join them, and a real connection is left out if sampling breaks it by more than that at either end. If a connection matters to you, see whether it's still there at a smaller reach.

### Speed
A smooth grid of 2,000 by 2,000 with 500 lines across it takes about three seconds.

## What's proved
For every call that returns:
- No line enters a masked cell or leaves the grid. Each segment lies within one cell that the caller's mask leaves open, though it may touch that cell's border.
- A line that says it ended at a stop, the edge or an obstacle ends exactly there, and a closed one ends at its first point.
- No two stops are at the same point, and dropping the repeats loses none.
- At most two dividing curves leave a saddle, and at most two arrive, at any reach and beside any mask.
- Each connection's curve runs from its first stop to its second, and each curve between two stops has a connection.

## What's only tested
- That every stop is found, and that rounding doesn't split one into two near points. Random fields are compared with a plain search, and stops are planted on and around borders.
- The kinds, against the textbook's test. Two rules in this are proved: slopes within the margin of a borderline give no kind or no drift, and merging two cells' answers keeps a saddle or a drift only if both give it. Working out the slopes and the margin, and asking every cell, are only tested.
- That lines follow the flow (against Runge-Kutta), that each saddle gets all of its curves, and that each arm belongs to just one.
- That both ends agree on a connection between saddles, and that no clear one is missing, against a Runge-Kutta model of the arms. One rule in this is proved: two arms are paired only if each was found to meet the other, and no arm is paired twice. Finding which arms meet is only tested.
- The endings `stalled`, `crowded`, `cycle` and `step_limit`.
- The spacing: no streamline comes within a third of a spacing of another line, and moving water is within one and a half of some line.
- That every call ends without a panic. Indexes and sums are checked at run time.
