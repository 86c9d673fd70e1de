# Notes

## Open questions about the spec
None.

## Rules that must always hold
1. Each place where the flow stops is reported once, even on a cell's border or corner or on a seam, and no other place is reported.
2. No line enters a masked cell, on either side of a seam, or leaves the grid. Thinning never makes one do so.
3. Every line says why it ended, at both ends, and the reason is true. A seam isn't an edge, so no line ends at one for that reason.
4. A point that's too close to a borderline case is labeled undetermined, and never guessed.
5. Lines go where a drifting speck would go, and a connection really joins its two points. A dividing curve ends at a stop other than a saddle only if that stop catches it, by the rule in README.md. A thinned line follows the flow only to within its distance.
6. Streamlines are evenly spaced: they neither bunch up nor leave moving water bare, at a seam or anywhere else. Thinned ones keep their spacing only to within their distance.
7. A grid, a setting or a distance to thin by is refused just when it's bad, and the reason given is true. A good one always gets an answer. A grid with a fill value that the mask misses is bad, by the rule in README.md.
8. Exactly two dividing curves leave each saddle and two arrive, or fewer beside a mask or the edge, and never more, at any reach.
9. A connection between saddles is one that both of its ends agree on. Within the limits in README.md, two saddles are joined just when both ends agree in the blended flow, however fine the grid.
10. It doesn't matter where a seam is. If the same samples and mask start at another column or row, and the cell at the seam isn't refused as too thin, the stops, kinds, calm cells, dividing curves and connections are the same, apart from order, rounding and whole periods.
11. No point of a line is farther than the distance from its thinned copy, apart from rounding.
12. A thinned copy has as many pieces as the original, each with the same two ends.
13. A program that uses the package as README.md shows can be released.

## Other rules
- A pure eddy is a swirl whose drift is undetermined, and isn't an undetermined stop.
- The border between a sink and an inward swirl isn't a borderline case: a sink that barely turns is still a sink. The same goes for sources.
- Where the flow stops along a whole curve or area, as at a wall or in still water, those cells are listed as calm, and no stop is reported.
- At a stop, each component of the flow is at most 1e-8 of its largest size in that cell. A cell that's so nearly calm that its stop can't be placed that well is listed as calm.
- A mask may be given for cells or for samples. A masked sample masks every cell that it's a corner of.
- A component of an arrow that's under 1e-10 of the same component in a neighboring sample is read as zero, so that sin(pi) doesn't move a stop off the grid's edge.
- A stop on a border is judged from every open cell that touches it, and keeps only what they agree on. It's hidden only if all of those cells are masked.
- A swirl has a drift only if the middle of its cell shows the same one.
- Clockwise is as seen with y upward.
- Only saddles get dividing curves. An undetermined stop gets none, though curves may end at it.
- At an obstacle's corner, the three open cells can each give a saddle an arm that runs the same way. The last in order of y and then of x gets no curve. At a seam, the last column or row counts as the lower one.
- An arm has no curve if it leaves the open cells within its first stride. That's a hundredth of its saddle's reach, and at least a millionth of a cell.
- An arm that agrees with several others is joined to the first that it comes to, unless that one's own curve is joined before it gets back this far.
- A line has stalled only where the flow is under 1e-10 of its cell's fastest, or where currents meet by the rule in README.md. One that's caught in a sliver of a cell, with fast water along it, is given up after max_steps. A grid that's nothing but such a sliver may be left bare.
- The steps that a dividing curve creeps where currents meet count toward max_steps, so with few of those it's given up there. A speck that shows whether a curve is caught doesn't stall there at all.
- A line never ends downstream at a source or an outward swirl, nor upstream at a sink or an inward one. Its last stretch to a stop is straight.
- A streamline ends at a stop once it's within a hundredth of that stop's reach.
- A lap that goes around another stop too, even a saddle, doesn't catch a curve, but a later lap may. If two stops would both catch a curve, it ends at the one whose reach it came within first.
- The steps that show a curve to be caught don't count toward max_steps. Those that take it on to a saddle do.
- A line has closed or settled into a loop when a lap misses its start by under 0.2% of its length. It also has to be within the reach for a dividing curve, or 5% of a spacing for a streamline. A dividing curve's lap and miss are both measured in cells.
- A line that runs exactly along the edge or the side of a masked cell goes on. It only ends there if the flow crosses it.
- No line passes between two masked cells that meet at a corner. One that comes within about 1e-8 of a cell of a corner goes through it, and so past a single masked cell there.
- A streamline may turn back close beside itself. It only crowds itself after three quarters of a turn, or three quarters of the way around a grid that wraps.
- The dividing curves don't depend on the spacing, and may run close together.
- An axis with a period still needs two samples, and its seam has to be a finite distance from its first coordinate, as any coordinate does. If both periods are bad, the one for x is named.
- On a grid that wraps, a distance is measured the shorter way around. So on a grid of very few cells, a speck may go right around it and still be caught.
- A speck that gets a whole period away from a stop has gone around the grid, and its turn around that stop is counted afresh from there.
- A jump isn't a step, and doesn't count toward max_steps. A line that crosses both seams where they meet has one jump.
- Streamlines may differ when a seam is moved.
- A new stroke of a thinned line may end on a masked cell's border, or run along it if the cells on its other side are all open. It doesn't graze a masked cell's corner at a slant, since rounding can't tell that from cutting it, and doesn't touch a place where two masked cells meet only at a corner.
- A thinned line may pass on the other side of an obstacle that's within the distance.
- A line that's made by hand keeps its points where it's in a masked cell, and any point that isn't finite. Off the grid it's thinned as if nothing were masked and nothing wrapped.
- A piece whose points are all the same keeps them all, since any new stroke would join a place to itself.
