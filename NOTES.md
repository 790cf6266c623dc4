# Notes

## Open questions
- **Who states the tolerance?** SPEC.md doesn't say. Here the caller may, and it's 0 otherwise. The package adds a billionth of the width for rounding, and returns the sum.
- **How far may dots shrink?** Without a floor nothing would ever overflow. The caller sets one, and it's half size otherwise.
- **What makes a category busy?** Here it's the width that its swarm needs, and not its number of observations. A thousand dots in single file need one dot's width. A swarm's *need* is the width that it spreads over when nothing confines it, and swarms *fit* in a width if their needs add up to no more. A lopsided swarm may squeeze into less than its need, but that isn't promised.
- **May a busier category get just an equal band?** Here it does when both swarms are too large to measure and their needs can't be told apart (see below). Measuring them would take time that's quadratic in their size, and a guess could break rule 6.

## Rules that must always hold
1. My dot is drawn at exactly the position that I gave it.
2. No two dots overlap by more than the stated tolerance, even in different categories.
3. No dot is withheld until the dots have shrunk as far as I allow, and all of them shrink by the same factor. They shrink only if they don't fit, and none is withheld if they all fit at their smallest.
4. Each of my observations is drawn once or counted once, in its own category.
5. No dot is farther from its swarm's center line than it has to be, and none is withheld if its band has a place for it beside the markers' lane.
6. A swarm stays in its own band, the bands stay in my width, and a busier category never gets a narrower band.
7. An outline has all of its swarm's dots inside it, and a marker covers no dot and no other marker.

## Other rules
- Dots are placed in order of their low edges on the value axis, larger ones first in a tie, and each takes the nearest place that's still free. So the picture doesn't depend on the order of a category's observations, though which of two identical ones is withheld does: the later one.
- If both sides are as near, a dot goes to the side on which the swarm is narrower, or else to the high side.
- A place that a dot fits exactly is free. For that, and for ties between the sides, lengths that differ by less than one part in ten billion count as equal.
- The scale is within half a percent of one that didn't fit. The packing is greedy, so a larger scale may happen to fit too, and isn't looked for.
- In an overcrowded plot, a category that fits in an equal share of the width keeps all of its dots. Each other one gets at least half of an equal share, and the rest goes by what they lack.
- A swarm that's wider than the whole plot is measured only if that's cheap, which is up to about 20,000 / (the number of observations) times the width. Past that, its need is only known to within a factor of about 2 to 4, or more if its radii vary. Categories whose needs can't be told apart, directly or by way of others, get equal bands.
- A band that its swarm can't squeeze into gives up a lane on its high side to markers. Markers shrink so that the lane is at most half of the band, and dots stay out of it along the whole axis.
- A dot that's too large for its band is withheld like any other.
- A radius may be 0. An empty category has no dots and no outline, and its band has no width unless there's some to spare.
- Categories are the same only if their names are the same bytes. One that's listed twice gets one band.
- The width has to be at least 1e-100, and no number may be beyond 1e100, because lengths are squared.
