# Notes

## Rules that must always hold
1. Each place where the flow stops is reported once, even on a cell's border or corner or on a seam, and no other place is reported.
2. A point that's too close to a borderline case is labeled undetermined, and never guessed.
3. Lines go where a drifting speck would go. None enters a masked cell, on either side of a seam, or leaves the grid, even once it's thinned.
4. Every line says why it ended, at both ends, and the reason is true. A seam isn't an edge, so no line ends at one for that reason.
5. Exactly two dividing curves leave each saddle and two arrive, or fewer beside a mask or the edge, and never more, at any reach.
6. A connection really joins its two stops. Between saddles, both of its ends agree on it, and within the limits in README.md, two saddles are joined whenever both ends agree in the blended flow, however fine the grid. Any other stop has to catch the curve, by the rule in README.md.
7. Streamlines are evenly spaced. They don't bunch up, and within the limits in README.md they leave no moving water bare, at a seam or anywhere else.
8. A thinned copy has as many pieces as the original, each with the same two ends. No point of the original is farther from it than the distance, apart from rounding, so it follows the flow and keeps its spacing to within that distance.
9. It doesn't matter where a seam is. If the same samples and mask start at another column or row, and the cell at the seam isn't refused as too thin, the stops, kinds, calm cells, dividing curves and connections are the same, apart from order, rounding and whole periods.
10. A grid, a setting or a distance to thin by is refused just when it's bad, and the reason given is true. A good one always gets an answer. A grid with a fill value that the mask misses is bad, by the rule in README.md.
11. A program that uses the package as README.md shows can be released.

## Other rules

### Grids
- A component of an arrow that's under 1e-10 of the same component in a neighboring sample is read as zero, so that sin(pi) doesn't move a stop off the grid's edge.
- An axis with a period still needs two samples, and its seam has to be a finite distance from its first coordinate, as any coordinate does. If both periods are bad, the one for x is named.
- On a grid that wraps, a distance is measured the shorter way around. So on a grid of very few cells, a speck may go right around it and still be caught.

### Stops
- The border between a sink and an inward swirl isn't a borderline case: a sink that barely turns is still a sink. The same goes for sources.
- A stop on a border keeps only what all of the open cells that touch it agree on, and is hidden only if they're all masked. A swirl has a drift only if the middle of its cell shows the same one.

### Dividing curves
- The dividing curves don't depend on the spacing, and may run close together.
- An arm has no curve if it leaves the open cells within its first stride. That's a hundredth of its saddle's reach, and at least a millionth of a cell.
- At an obstacle's corner, the three open cells can each give a saddle an arm that runs the same way. The last in order of y and then of x gets no curve. At a seam, the last column or row counts as the lower one.
- An arm that agrees with several others is joined to the first that it comes to, unless that one's own curve is joined before it gets back this far.
- A lap that goes around another stop too, even a saddle, doesn't catch a curve, but a later lap may. A speck that gets a whole period away from a stop has gone around the grid, and its turn around that stop is counted afresh from there.
- If two stops would both catch a curve, it ends at the one whose reach it came within first.

### How lines end
- A streamline ends at a stop once it's within a hundredth of that stop's reach, and its last stretch is straight.
- A line has stalled only where the flow is under 1e-10 of its cell's fastest, or where currents meet. A speck that shows whether a curve is caught doesn't stall where they meet.
- A line that's held in a sliver of a cell, with fast water along it, is given up after max_steps. A grid that's nothing but such a sliver may be left bare.
- The steps that a dividing curve creeps where currents meet count toward max_steps, and so do those that take it on to a saddle. The steps that show it to be caught don't, and nor does any line's jump. A line that crosses both seams where they meet has one jump.
- A streamline has closed or settled into a loop when a lap misses its start by under 0.2% of its length, and by under 5% of a spacing. A dividing curve's lap and miss are both measured in cells.
- A streamline may turn back close beside itself. It only crowds itself after three quarters of a turn, or three quarters of the way around a grid that wraps.
- A line that runs exactly along the edge or the side of a masked cell goes on, and only ends there if the flow crosses it. One that comes within about 1e-8 of a cell of a corner goes through it, and so past a single masked cell there.

### Thinning
- A new stroke may end on a masked cell's border, or run along it if the cells on its other side are all open. It doesn't graze a masked cell's corner at a slant, since rounding can't tell that from cutting it, and doesn't touch a place where two masked cells meet only at a corner.
- A line that's made by hand keeps its points where it's in a masked cell, and any point that isn't finite. Off the grid it's thinned as if nothing were masked and nothing wrapped.
- A piece whose points are all the same keeps them all, since any new stroke would join a place to itself.
