# Notes

## Rules that must always hold
1. My dot is drawn at exactly the position that I gave it.
2. No two dots overlap by more than my tolerance times the scale, plus a billionth of the width, whatever their categories, priorities and sizes.
3. No dot is withheld until the dots have shrunk as far as I allow, and all of them shrink by the same factor. They shrink only if they don't fit, and none is withheld if they all fit at their smallest. This comes before a least width, so a band may be narrower than I asked.
4. Each of my observations is drawn once or counted once, in its own category.
5. No dot is farther from its swarm's center line than it has to be, and none is withheld if its band has a place for it beside the markers' lane. Only drawn dots of its own priority or higher count as in its way.
6. A swarm stays in its own band, the bands stay in my width, and a busier category never gets a narrower band. Swarms that are measured are compared by need. One that's too large to measure is busier than any of those, and of two such, the one with the larger crowd is the busier.
7. An outline has all of its swarm's dots inside it, and a marker covers no dot and no other marker.
8. An observation that's alone, and no wider than its band, is drawn, however low its priority.
9. A category whose smallest dot fits beside markers of half their full size has at least one dot drawn.
10. Only the order of the priorities within a category matters, so equal ones are the same as none.
11. A least width that's in range never makes the call fail, and changes nothing if the bands are all wide enough already.
12. I can add the package to a new project, or over an earlier version, by the one command in README.md, and it passes at the first try.
13. Whatever the sizes of my dots, priorities take at most ten times as long as none. There are two exceptions:
    - The priorities make dots shrink that would fit at full size with none.
    - The smallest dots go first, and either that draws far more dots side by side, or the radii span 15 or more powers of ten.

## Other rules
README.md gives the rest, and explains the terms.

### Placing dots
- Dots of equal priority are placed in order of their low edges on the value axis, larger ones first in a tie. So the picture doesn't depend on the order of a category's observations, apart from which of two identical ones is withheld.
- If both sides are as near, a dot goes to the side on which the swarm is narrower, or else to the high side.
- Lengths that differ by less than one part in ten billion count as equal. That goes for a place that a dot fits exactly, for ties between the sides, for a line that touches a dot and for a gap of just a marker's diameter.
- The billionth of the width that's allowed for rounding has no upper limit. So in a width of 1e18, ties of radius 5 are all drawn in one place.

### Sharing the width
- A dot that's too large ever to be drawn still counts toward its category's need. In a width of 100, one of radius 5,000 can take 74 for a band with no dots in it.
- In an overcrowded plot, a category that doesn't fit in an equal share gets at least half of one, and the rest of the width goes by what such categories lack. A least width is applied after that.
- A swarm that's wider than the whole plot is measured up to about 20,000 / (the number of observations) times the width. Past that, it's too large to measure, even if it's the shrunken tolerance or the priorities that spread it so far.
- For a crowd, the dots are taken at their smallest, less the tolerance at that size, whatever their priorities. One that the line only touches doesn't count.
- The crowd of a swarm that's too large to measure stands in for its need. If any such crowd is below the most that's measured, they're all raised by the same amount, so that none is.
- Equal crowds get equal bands. Crowds are told apart only up to rounding, so beside one that's 1e16 times as large, two others may get equal bands.
- The bands are first worked out as they would be with no least width. One that's then short of it by under a trillionth of the room is wide enough.
- When dots shrink further for a least width, the bands stay as they are. Should that make a narrower band's swarm the busier, rule 6 comes first, and the width is shared afresh at the new scale, still with the least width.
- Where rule 3 holds a least width back, the dots are at full size if they fit so, and otherwise at their smallest. The width is shared at that scale, and the widest bands are the first to give what they can spare.
- An empty category has no dots and no outline, and its band has no width unless there's some to spare or a least width.

### Markers and their lane
- A lane runs along the whole value axis, even where it has no marker.
- The smallest dot, which markers shrink for, counts even if it's alone or has radius 0, and whatever its priority.
- An observation's position alone decides which marker counts it.
- To be alone, a dot has to be clear of the withheld dots of its category as well as the drawn ones. They're all taken at the layout's scale, and the marker's diameter is that of its own band.
- A dot that's alone moves nothing else by reaching into the lane. The lane stays even if no marker is then left. The outline follows the dot into the lane, so it may pass under a marker.

### Input
- A priority of -0 equals one of 0.
- `min_scale` may be as small as any number above 0, even if the dots can't then be seen.
- Categories are the same only if their names are the same bytes. One that's listed twice gets one band.
- A radius may be 0. The width has to be at least 1e-100, because lengths are squared.
