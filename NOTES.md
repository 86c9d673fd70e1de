# Notes

## Open questions about the spec
- **Is a pure eddy a swirl, or a borderline case?** Both. Its slopes clearly turn, so it's a swirl, and they don't say whether it winds in or out, so its drift is undetermined. Labeling the whole point undetermined would hide nearly every eddy in a wind or a current.
- **Is the border between a sink and an inward swirl a borderline case?** Not here. The plainest sink, with arrows straight at a point, lies exactly on it, and a sink that barely turns is still a sink. The same goes for sources.
- **What if the flow stops along a whole curve or area,** as at a wall or in still water? There is no single point to report, so those cells are listed as calm.
- **Does the mask cover cells or samples?** The spec says "masked cell". Either may be given, and a masked sample masks every cell that it's a corner of.

## Rules that must always hold
1. Each place where the flow stops is reported once, even on a cell's border or corner, and no other place is reported.
2. No line enters a masked cell or leaves the grid.
3. Every line says why it ended, at both ends, and the reason is true.
4. A point that's too close to a borderline case is labeled undetermined, and never guessed.
5. Lines go where a drifting speck would go, and a connection is a line that really joins its two points.
6. Streamlines are evenly spaced: they neither bunch up nor leave moving water bare.
7. A bad grid or setting is refused with its reason, and a good one always gets an answer.

## Other rules
- A component of an arrow that's under 1e-10 of the same component in a neighboring sample is read as zero, so that sin(pi) doesn't move a stop off the grid's edge.
- A stop on a border is judged from every open cell that touches it, and keeps only what they agree on. It's hidden only if all of those cells are masked.
- A swirl has a drift only if the middle of its cell shows the same one.
- Clockwise is as seen with y upward.
- Only saddles get dividing curves. An undetermined stop gets none, though curves may end at it.
- At an obstacle's corner, the three open cells can each give a saddle an arm that runs the same way. The last in order of y and then of x gets no curve.
- A line never ends downstream at a source or an outward swirl, nor upstream at a sink or an inward one. Its last stretch to a stop is straight.
- A stop's reach goes at most halfway to the next stop. A streamline has to come a hundred times closer than a dividing curve does.
- A line has closed or settled into a loop when a lap misses its start by under 0.2% of its length. It also has to be within the reach for a dividing curve, or 5% of a spacing for a streamline.
- No line passes between two masked cells that meet at a corner.
- A streamline may turn back close beside itself. It only crowds itself after three quarters of a turn.
- The dividing curves don't depend on the spacing, and may run close together.
