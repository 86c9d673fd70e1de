# Reviews

## 2027-01-09, at a57bbba
Tried through a built caller, with checks written apart from the package:
- 5,000 small random grids, most of whole numbers so that ties are common, with uneven axes, masks and seams. Stops were compared with exact fractions, and thinned strokes with the mask in exact arithmetic. Also arms, endings, bare water, the reversed flow and a moved seam.
- 3,000 smooth flows on a torus, with both seams moved.
- Textbook flows on four sizes of grid, grids far from the origin, and scales from 1e-200 to 1e200.
- Quarter-degree globes: smooth, full of eddies, rounded to whole numbers, and with land as a mask or as zeros.
- Thinning against the fewest points, and spirals of 100,000 points around an obstacle on a grid of 2,000 by 2,000, which took at most 0.4 s.
- Both examples in README.md, from a new project.

These found no wrong stop or connection, and no thinned line that's too far off or in a masked cell.

### Bugs
**1. A quarter-degree globe with many eddies takes minutes and gigabytes.**
- Input: longitudes 0 to 359.75 and latitudes -80 to 80, both by 0.25, with `x_period: 360.0`, no mask, a spacing of 1 and the default options. Each arrow is (1, 0) plus, for k from 1 to 8, `(-b, a) / hypot(a, b) * cos(radians(a * lon + b * lat) + k * k)`, where `a = n * k` and `b = 8 * n * cos(2 * k)`. That's a drift with eddies a few degrees across and no spreading, like a geostrophic wind or current.
- Right: an answer in seconds. README.md says that a quarter-degree globe takes from one to ten, and warns of minutes and gigabytes only where both axes wrap.
- Seen:

| n | Saddles | Time | Memory | Points in the dividing curves |
|-|-|-|-|-|
| 5 | 1,015 | 25 s | 2 GB | 19 million |
| 8 | 2,576 | 85 s | 6 GB | 71 million |
| 15 | about 9,000 | stopped by hand at 165 s | 14 GB and growing | |

At n = 5 and 8 no curve was given up, so this isn't the case that README.md describes. At n = 15 it still takes 33 s and 2.7 GB with `max_steps: 2_000`, and 51 s and 4.9 GB with no period. With about a quarter of it masked as land, it takes 10 s.

**2. A shear in a channel that's one cell wide gets no lines at all.** This one is minor.
- Input: x is 0, 1, …, 100 and y is 0, 1. The arrows are (-1, 0) on the lower row and (1, 0) on the upper. The spacing is 3.
- Right: a streamline along the channel. The water moves everywhere but on y = 0.5, and rule 6 in NOTES.md says that moving water isn't left bare. README.md puts all of it within one and a half spacings of a line.
- Seen: 100 calm cells, no streamlines and no dividing curves. A channel 10 long gets one line at a spacing of 2, and none at 2.1.

### For the owner to decide
Each of these is within the written rules, but could hurt a user.
- **A repeated last column that rounds to just under the period hides the stops on the seam.** Take x = `i * (tau / 75)` for i from 0 to 75, with a period of tau, y from -3 to 3 in 31 samples, and arrows `(y, sin(x) - 0.3 * y)`. The last x is one rounding short of tau, so the grid isn't refused. The saddle, its four curves and both connections are lost, and two calm cells are the only sign. Without the last column they're all there.
- **A slow spiral is called a `cycle`, and its connection is lost.** On 41 by 41 samples from -2 to 2, take `(y, x - x^3 - y * (0.005 + 0.5 * exp(-30 * ((abs(x) - 1)^2 + y^2))))`. It has friction everywhere, and so no loop. Both leaving curves end as `cycle`, and there are no connections. At a reach of 0.001 they reach the two swirls. Only NOTES.md gives the 0.2% rule.
- **A near miss is joined.** On that grid, `(1 - x^2, x * y + 0.0001)` has a connection that the flow hasn't got. It goes at a reach of 0.01, as README.md says.
- **A plain saddle is undetermined if the axes have unlike units.** On that grid, `(y, 200 * x)` has no dividing curves at the default tolerance. A pendulum's angle and speed can be like that.
- **Some common fill values pass without a word.** In a wind of (5, 3) on 5 by 5 samples, a middle arrow of (-9999, -9999) bends the lines around it. In a wind of (-5, -3), one of (1e9, 1e9) is accepted too, and gives a million points and ten `step_limit` endings.
- **A drift on a torus is slow even on a small grid.** One of 128 by 128 with 108 saddles took 26 s and 1.8 GB. README.md warns of this.
- **A real streamline can keep 15 times the points that it needs.** With x from 0 to 360 and y from -10 to 10, both by 0.25, arrows `(1, 0.05 * cos(x + 1))` and a spacing of 4, a line thinned at 0.06 keeps 62 points where 4 would do. The ticket asks for near the fewest, and README.md warns of lines that wobble.
- **A thinned loop can be all but a dot.** A closed circle of radius 1 in 1,025 steps, thinned at 5, becomes a stroke 0.006 long and back. In 360 steps it keeps a stroke 1.6 long. It takes a distance that's wider than the loop.
- **A thinned line can change sides of a small obstacle.** With x and y both 0, 1, 1.9, 2.1, 3, 4 and the middle cell masked, (0, 1.85), (1.9, 2.15), (2.1, 2.15), (4, 1.85) passes above it. Thinned at 0.4, it passes below. Only NOTES.md says so.

## 2027-01-09, at eb457e1
A second look, where the review above didn't go. Tried through a built caller:
- Shipping a program that imports the package, with and without a `must` line.
- Flows with an exact connection, on grids of up to 2,000 across, and at smaller reaches.
- Samples that were saved as 32-bit floats, or with a few decimal places.
- 3,000 small random grids with uneven axes, masks and various options, each also mirrored, transposed, and with every cell cut in four. No stop moved, though the cut grid was only compared where no cell was calm. On five, cutting changed a kind, at a stop that's a swirl on just one side of a border. On eight, a curve ended differently at `max_steps: 20_000`. I reran five of those at the default, and three then agreed. The other two have a stop one cell from a very thin one (see the last list).
- Twelve textbook flows, looked at as pictures, some on stretched and logarithmic grids.
- Noise at extreme tolerances and reaches, the largest area in three shapes (at most 13 s and 2 GB), and thinning lines that were given up. These were fine.

### Bugs
**1. A program that calls `analyze` can't be released.**
- Input: make a project with `stet new DIR tool`, and empty its src/ and test/. Add the package as README.md says, make README.md's first example its src/main.stet, and run `stet release`.
- Right: a release. SPEC.md asks for a package that other programs import. README.md rules out only a caller that says `must not panic`, and says that one with `must only panic explicitly` can call `analyze`.
- Seen: `stet run` prints the right answer, but `stet release` and `stet prove` both fail, with no `must` line and with `must only panic explicitly`:

```
deps/local.flowskeleton/src/streamlines.stet:121: not proved: it needs a `proved require` to give an answer here, and that leads to `Field.origin`, which is ordinary code that may panic or never return
The release wasn't built.
```

A caller that only uses `Field.new` is proved. `stet prove deps` passes, but the release still fails after it. The package's own gate passes too, so it doesn't show this.

**2. Exact connections between saddles are lost on a fine grid, at the default options.**
- Input: Hill's vortex, with x and y both `i / 200` for i from -400 to 400, and a spacing of 0.1. With `r = hypot(x, y)`, an arrow is `(1.5 * (r^2 + y^2 - 1), -1.5 * x * y)` where r is under 1, and elsewhere `(1 - (2 * x^2 - y^2) / (2 * r^5), -1.5 * x * y / r^5)`.
- Right: three connections between the saddles at (-1, 0) and (1, 0), one along the axis and one around each side. The samples are exactly symmetric about x = 0, so in the blend, a curve that leaves one saddle and crosses that line runs into the other. A Runge-Kutta speck in the same blend comes within 0.002 cells, and the reach is 0.1. README.md leaves a real connection out only if sampling breaks it by more than the reach, and here it doesn't break it at all.
- Seen: only the one along the axis. Each of the other two is listed as two curves that pass the far saddle and go on to the `edge`, so the vortex has no closed boundary. Nothing warns of it, and `evenly` axes lose them too.

| Samples each way | Connections | Those four curves miss by | And end as |
|-|-|-|-|
| 41 or 401 | 3 | | |
| 601 | 1 | 0.10 cells | `cycle` |
| 801 | 1 | 0.15 cells | `edge` |
| 1,001 | 1 | 0.17 cells | `edge` |

README.md's advice to see whether a connection is still there at a smaller reach misleads for the same reason. At 0.01, this vortex loses both even on 41 by 41 samples. At 0.001, the pendulum `(y, -sin(x))` loses both of its own, with 200 columns in a period of tau, and 201 rows from -3 to 3.

**3. Where currents meet along a line, a small grid takes most of a minute and gigabytes.**
- Input: x and y are both 0, 1, …, 199, with no mask or period, a spacing of 2 and the default options. Each arrow is `(0.8, 0.6) * sin(0.12 * x + 0.09 * y)`, rounded to 32-bit floats, as a file would hold it. That's a plain wave, with about seven crests.
- Right: about the same lines as without the rounding, in about the same time. README.md gives three seconds for a smooth grid with a hundred times as many samples. NOTES.md lets a line be given up where currents meet in a sliver of a cell, but these cells are square.
- Seen:

| Samples | Time | Memory | Points in the streamlines | Lines given up |
|-|-|-|-|-|
| not rounded | 0.09 s | 20 MB | 101,000 | none of 1,067 |
| 32-bit floats | 37 s | 3.4 GB | 93 million | 808 of 1,054 |
| six decimal places | 31 s | 3.1 GB | 84 million | 673 of 1,052 |
| 32-bit floats, at a spacing of 1 | 71 s | 6.8 GB | 185 million | 1,615 of 2,139 |

This isn't bug 1 of the review above, since there's no saddle and no dividing curve. It needs no stop either: `(1e-7, sin(0.15 * y))` on the same grid takes 38 s and 3.7 GB. With `max_steps: 2_000`, the wave takes under a second.

### For the owner to decide
- **Rounding turns a calm line into a row of stops.** The wave in bug 3 has 2,640 calm cells and one stop. As 32-bit floats it has no calm cell, and 1,028 undetermined stops.
- **Flow past a masked obstacle may have no dividing curve.** Take the textbook flow past a cylinder of radius 1, from -3 to 3, with the cells around each sample inside it masked. With 121 samples each way it has two saddles and their two curves. With 120 or 400 it has none, since the stops are under the mask.
- **One thin cell shrinks the reach of a stop beside it, and no page says so.** On 41 by 41 samples from -2 to 2, `(1 - x^2, x * y + 0.0001)` has a connection. An extra column at x = 0.899 takes it away, but one at 1.101, as far to the saddle's other side, doesn't. So a grid and its mirror image can have different connections.
