# Notes

## Open questions
- Does the second exception to rule 15 cover every plot whose smallest dots go first? README.md gave it for plots that then draw far more dots side by side. But if the radii are spread evenly over 15 or more powers of ten, that order can take up to 16 times as long and draw no more. For now that's counted as part of the exception, and README.md says so.

## Rules that must always hold
1. My dot is drawn at exactly the position that I gave it.
2. No two dots overlap by more than my tolerance times the scale, plus a billionth of the width, whatever their categories, priorities and sizes.
3. No dot is withheld until the dots have shrunk as far as I allow, and all of them shrink by the same factor. They shrink only if they don't fit, and none is withheld if they all fit at their smallest.
4. Each of my observations is drawn once or counted once, in its own category.
5. No dot is farther from its swarm's center line than it has to be, and none is withheld if its band has a place for it beside the markers' lane. Only drawn dots of its own priority or higher count as in its way.
6. A swarm stays in its own band, the bands stay in my width, and a busier category never gets a narrower band. Swarms that are measured are compared by need. One that's too large to measure is busier than any of those, and of two such, the one with the larger crowd is the busier.
7. An outline has all of its swarm's dots inside it, and a marker covers no dot and no other marker.
8. An observation that's alone, and no wider than its band, is drawn, however low its priority.
9. Only the order of the priorities within a category matters. If they're all equal, the layout is exactly what it is with none.
10. I can add the package to a new project, or over an earlier version, by the one command in README.md, and it passes at the first try.
11. A plot whose bands are all wide enough already is laid out exactly as it is with no least width.
12. A least width that's in range never makes the call fail.
13. A least width never shrinks or withholds dots that fit. Rule 3 comes first, so a band may be narrower than I asked.
14. A category whose smallest dot fits beside markers of half their full size has at least one dot drawn.
15. Whatever the sizes of my dots, priorities take at most ten times as long as none. README.md gives the two exceptions: priorities that make the dots shrink, and putting the smallest first.

## Other rules
- The caller states the tolerance, which is 0 otherwise. The package adds a billionth of the width for rounding, even in a vast width. So in a width of 1e18, ties of radius 5 are all drawn in one place.
- Dots shrink to half size unless the caller says otherwise. There's no limit on how small, even if they can't be seen and many ties then take quadratic time.
- A swarm's need, and not its number of observations, makes it busy, if it can be measured. Its *need* is the width that it spreads over when it's placed in order of priority and nothing confines it, so a thousand dots in single file need one dot's width.
- Swarms *fit* in a width if their needs add up to no more. A lopsided swarm may squeeze into less than its need, but that isn't promised.
- A dot that's too large ever to be drawn still counts toward its category's need. In a width of 100, one of radius 5,000 takes 74 for a band with no dots in it.
- A priority is from -1e100 to 1e100, and -0 equals 0.
- A category's dots are placed from the highest priority down. Equal ones go in order of their low edges on the value axis, larger ones first in a tie. Each takes the nearest place that's still free. So the picture doesn't depend on the order of a category's observations, though which of two identical ones is withheld does: the later one.
- If both sides are as near, a dot goes to the side on which the swarm is narrower, or else to the high side.
- A place that a dot fits exactly is free. For that, for ties between the sides, for a line that touches a dot and for a gap of just a marker's diameter, lengths that differ by less than one part in ten billion count as equal.
- The scale is within half a percent of one that didn't fit, in the width or in the bands that a least width leaves. The packing is greedy, so a larger scale may happen to fit too, and isn't looked for.
- In an overcrowded plot, a category that fits in an equal share of the width keeps all of its dots. Each other one gets at least half of an equal share, and the rest goes by what they lack. A least width is applied after that.
- A swarm that's wider than the whole plot is measured only if that's cheap, which is up to about 20,000 / (the number of observations) times the width. Past that, it's too large to measure, even if it's the shrunken tolerance or the priorities that spread it so far. That limit and the crowds take no account of priority.
- A swarm's *crowd* is the greatest sum of the diameters of its dots that one line across the value axis passes through. The dots are taken at their smallest, less the tolerance at that size, and one that the line only touches doesn't count.
- Of two swarms that are too large to measure, the one with the larger crowd gets a strictly wider band, unless no width is left after the quiet categories and the floors, or a least width brings them level. Equal crowds get equal bands. Both hold up to rounding, so beside a crowd that's 1e16 times as large, two others may get equal bands.
- Such a swarm's crowd stands in for its need when the width is shared. If any of their crowds is below the most that's measured, they're all raised by the same amount, so that none is.
- The *least width* of a band is from 0 to 1e100, and is cut to an equal share of the width less the gaps. The bands are worked out as they are without it. Narrower ones are then widened to exactly that, and the widest give up what it takes, coming down to one level. A band that's short by under a trillionth of the width less the gaps is wide enough.
- If dots that have shrunk don't fit in those bands, they shrink further and the bands stay. Should that make a narrower band's swarm the busier, rule 6 comes first, and the width is shared afresh at the new scale, still with the least width.
- Where rule 3 forbids the shrinking or withholding that those bands would take, the dots are at full size if they fit so, and otherwise at their smallest. The width is shared at that scale, and each band gives only what its swarm doesn't need, the widest first. If that's too little, the least width is cut to the most that it allows.
- A band that its swarm can't squeeze into gives up a lane on its high side to markers. Dots of any priority stay out of it along the whole axis, unless they're alone.
- A marker's *full size* is `marker_radius`, or a quarter of its band's width if that's less. If that leaves no room for the category's smallest dot, at the layout's scale, the band's markers shrink until that dot fits exactly. If they'd have to go below half of their full size, they stay at full size. The smallest dot counts even if it's alone or has radius 0, and whatever its priority.
- A marker lists its observations from the highest priority down, and equal ones by position and then as given. Priority has no say in which marker an observation goes to.
- An observation is *alone* if, along the value axis, the clear gap between its dot and each other dot of its category, drawn or withheld, is at least the diameter of that band's markers. The dots are taken at the layout's scale. It may reach into the lane, and sits as near to the center line as the band allows.
- Nothing else moves for a dot that's alone. The bands, the lane, the center line and the other dots are where they'd be if it had to keep out of the lane, even if no marker is then left. The outline follows it into the lane, so may pass under a marker.
- A dot that's too large for its band is withheld like any other.
- A radius may be 0. An empty category has no dots and no outline, and its band has no width unless there's some to spare or a least width.
- Categories are the same only if their names are the same bytes. One that's listed twice gets one band.
- The width has to be at least 1e-100, and no number may be beyond 1e100, because lengths are squared.
