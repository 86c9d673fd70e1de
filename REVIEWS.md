# Reviews

## 2027-01-09, at a57bbba
Tried through a built caller, with checks written apart from the package:
- 5,000 small random grids, most of whole numbers so that ties are common, with uneven axes, masks and seams. Stops were compared with exact fractions, and thinned strokes with the mask in exact arithmetic. Also arms, endings, bare water, the reversed flow and a moved seam.
- 3,000 smooth flows on a torus, with both seams moved.
- Textbook flows on four sizes of grid, grids far from the origin, and scales from 1e-200 to 1e200.
- Quarter-degree globes: smooth, full of eddies, rounded to whole numbers, and with land as a mask or as zeros.
- Thinning against the fewest points, and spirals of 100,000 points around an obstacle on a grid of 2,000 by 2,000, which took at most 0.4 s.
- Both examples in README.md, from a new project.

These found no wrong stop or connection, and no thinned line that's too far off or in a masked cell.

### Bugs
**1. A quarter-degree globe with many eddies takes minutes and gigabytes.**
- Input: longitudes 0 to 359.75 and latitudes -80 to 80, both by 0.25, with `x_period: 360.0`, no mask, a spacing of 1 and the default options. Each arrow is (1, 0) plus, for k from 1 to 8, `(-b, a) / hypot(a, b) * cos(radians(a * lon + b * lat) + k * k)`, where `a = n * k` and `b = 8 * n * cos(2 * k)`. That's a drift with eddies a few degrees across and no spreading, like a geostrophic wind or current.
- Right: an answer in seconds. README.md says that a quarter-degree globe takes from one to ten, and warns of minutes and gigabytes only where both axes wrap.
- Seen:

| n | Saddles | Time | Memory | Points in the dividing curves |
|-|-|-|-|-|
| 5 | 1,015 | 25 s | 2 GB | 19 million |
| 8 | 2,576 | 85 s | 6 GB | 71 million |
| 15 | about 9,000 | stopped by hand at 165 s | 14 GB and growing | |

At n = 5 and 8 no curve was given up, so this isn't the case that README.md describes. At n = 15 it still takes 33 s and 2.7 GB with `max_steps: 2_000`, and 51 s and 4.9 GB with no period. With about a quarter of it masked as land, it takes 10 s.

**2. A shear in a channel that's one cell wide gets no lines at all.** This one is minor.
- Input: x is 0, 1, …, 100 and y is 0, 1. The arrows are (-1, 0) on the lower row and (1, 0) on the upper. The spacing is 3.
- Right: a streamline along the channel. The water moves everywhere but on y = 0.5, and rule 6 in NOTES.md says that moving water isn't left bare. README.md puts all of it within one and a half spacings of a line.
- Seen: 100 calm cells, no streamlines and no dividing curves. A channel 10 long gets one line at a spacing of 2, and none at 2.1.

### For the owner to decide
Each of these is within the written rules, but could hurt a user.
- **A repeated last column that rounds to just under the period hides the stops on the seam.** Take x = `i * (tau / 75)` for i from 0 to 75, with a period of tau, y from -3 to 3 in 31 samples, and arrows `(y, sin(x) - 0.3 * y)`. The last x is one rounding short of tau, so the grid isn't refused. The saddle, its four curves and both connections are lost, and two calm cells are the only sign. Without the last column they're all there.
- **A slow spiral is called a `cycle`, and its connection is lost.** On 41 by 41 samples from -2 to 2, take `(y, x - x^3 - y * (0.005 + 0.5 * exp(-30 * ((abs(x) - 1)^2 + y^2))))`. It has friction everywhere, and so no loop. Both leaving curves end as `cycle`, and there are no connections. At a reach of 0.001 they reach the two swirls. Only NOTES.md gives the 0.2% rule.
- **A near miss is joined.** On that grid, `(1 - x^2, x * y + 0.0001)` has a connection that the flow hasn't got. It goes at a reach of 0.01, as README.md says.
- **A plain saddle is undetermined if the axes have unlike units.** On that grid, `(y, 200 * x)` has no dividing curves at the default tolerance. A pendulum's angle and speed can be like that.
- **Some common fill values pass without a word.** In a wind of (5, 3) on 5 by 5 samples, a middle arrow of (-9999, -9999) bends the lines around it. In a wind of (-5, -3), one of (1e9, 1e9) is accepted too, and gives a million points and ten `step_limit` endings.
- **A drift on a torus is slow even on a small grid.** One of 128 by 128 with 108 saddles took 26 s and 1.8 GB. README.md warns of this.
- **A real streamline can keep 15 times the points that it needs.** With x from 0 to 360 and y from -10 to 10, both by 0.25, arrows `(1, 0.05 * cos(x + 1))` and a spacing of 4, a line thinned at 0.06 keeps 62 points where 4 would do. The ticket asks for near the fewest, and README.md warns of lines that wobble.
- **A thinned loop can be all but a dot.** A closed circle of radius 1 in 1,025 steps, thinned at 5, becomes a stroke 0.006 long and back. In 360 steps it keeps a stroke 1.6 long. It takes a distance that's wider than the loop.
- **A thinned line can change sides of a small obstacle.** With x and y both 0, 1, 1.9, 2.1, 3, 4 and the middle cell masked, (0, 1.85), (1.9, 2.15), (2.1, 2.15), (4, 1.85) passes above it. Thinned at 0.4, it passes below. Only NOTES.md says so.
