# Reviews

## 2027-01-07, at dbab943
One bug, which is in the time taken. No layout broke a rule in NOTES.md.

### What was tried
- 30,000 random plots, through a caller and a checker that share no code with the tests. They had ties, grids, outliers, mixed and zero radii, tolerances, empty categories, positions near 1.7e9 and four kinds of priority, and each was laid out with and without its least width. The checker looked at counts, bands and their order, nearest free places, dots that are alone, markers and outlines. No call panicked.
- 120,000 calls on tiny plots, changing only the least width or `min_scale`. No plot that fit at a `min_scale` of 0.6 had a dot withheld at 0.5.
- About 50 plots of 10,000 to a million observations, most of them timed with and without priorities.
- `slow/add.sh` passes, and the demo prints well-formed SVG.

### Bug: priorities take about 30 times as long when the dots are of two very different sizes
**Input.** The width is 1,200, with default options and 1,000,000 observations in one category. Observation i is at position 800 × i / 1,000,000. Its radius is 40 if i mod 5 is below 3, and otherwise 0.2. Its priority is (7,919 × i) mod 1,000,000, so no two are equal.

**Right answer.** It takes at most ten times as long as with no priorities, as NOTES.md says. Neither of the exceptions there and in README.md applies. The scale is 0.5 both ways, all 400,000 small dots are drawn both ways, and no more sit side by side: the busiest of 39 sampled lines crosses 133 dots with priorities, and 149 with none.

**What it did.** Three runs took 67, 81 and 85 s with priorities, and 1.9, 3.0 and 3.0 s with none.

For a quicker case, use 100,000 for each 1,000,000, with radii of 100 and 0.1. That took 1.7 to 1.9 s against 0.14 s. With only one large dot in five, the million took 9 times as long, and with one in a hundred, 3 times.

### For the owner to decide
These follow the rules as they're written, but could hurt a user. The radius is 5, positions are 0 and options are the defaults, unless given.

1. **A band is often narrower than `min_band_width`,** though the ticket says that it goes for every plot. This is the open question in NOTES.md, and it isn't rare: it happened in 2,846 of the 11,732 random plots that had a band to widen. In a width of 120 with a least width of 40, take one observation in b. With 8, 11, 12, 23 and 24 in a, b is 40, 10, 40, 5 and 40 wide, so its name comes and goes as the data grows. An empty category beside the 11 and the one gets no width at all.
2. **A least width can also withhold dots that were all drawn without it,** if a swarm had squeezed into less than its need. In a width of 20, a has radii 10 and 5 at position 5 and radius 5 at position 10, and b has one observation. All four are drawn. With a least width of 10, one is withheld. So whether names or dots win turns on a need that the caller can't see.
3. **One more observation can cost a category most of its dots.** In a width of 200, beside 1,000 ties, a category of 20 ties gets a band of 100, and all are drawn. With 21 it gets 51, and 6 are drawn.
4. **The markers' lane can leave a plot with no dots,** though every band has room for one. In a width of 100, ten categories of two ties are all drawn. With eleven, none is: each band is 9.1 wide and a dot is 5. Priority doesn't help, and the markers are at most 4.5 across, which is too small to hold a count.
5. **Very small dots are slow,** with no priorities. In a width of 1,200, a million observations of radius 0.5, spread normally with a deviation of 150, take 46 to 51 s, where radius 4 takes 2 to 4 s. And 100,000 categories, each with one observation of radius 0.005, take 15 to 19 s.

## 2027-01-07, at 85bead1
One more bug, again in the time taken. No layout broke a rule that was checked.

### What was tried
- 60,000 random plots at the edges of the ranges, through a new caller and checker. They had units from 1e-98 to 1e95, positions out to 1.7e18 units, radii that differ by 14 powers of ten, -0 and the smallest floats, dots that all but touch, tolerances larger than the dots, gaps that leave almost no room, and extreme values of `min_scale`, `marker_radius` and `min_band_width`. The checker looked at counts, that dots keep to their bands and the bands fill the width, nearest free places, dots that are alone, markers and outlines. No call panicked.
- The package built into a caller for JavaScript, and for WebAssembly. Both gave exactly the native layouts for 5,005 plots, of up to 500,000 observations.
- About 1,400 plots of 100,000 observations, timed with and without priorities, over ten shapes of data, ten mixes of radii and five orders of priority. Only those that were sparse along a long axis took over ten times as long.
- 720 plots of up to 400 observations, in just under the width that they need at half size. None had a dot withheld at a `min_scale` of 0.5 and all drawn at 0.55 or 0.6.
- `stet release` passes.

### Bug: with a few large dots along a long axis, priorities take about 20 times as long for the same layout
**Input.** The width is 400, with default options and 1,000,000 observations in one category. Observation i is at position 300 × i, and its priority is (7,919 × i) mod 1,000,000, so no two are equal. Its radius is 2, except that observation 4,000 × k has radius 4 × 2^(k mod 7). So 250 dots are larger, from 4 to 256.

**Right answer.** It takes at most ten times as long as with no priorities, "even if a few dots are far larger than the rest", as NOTES.md says. Neither exception applies, since the priorities change nothing: the two layouts are identical, with a scale of 0.7795 and every dot on the center line.

**What it did.** Four runs took 14.3 to 14.8 s with priorities, and 0.62 to 0.76 s with none. With every radius 2, priorities took under 4 times as long.

For a quicker case, use 100,000 for each 1,000,000, and 400 for 4,000. That took 1.3 s against 0.05 s. With the million at positions 10 × i, it took 15 to 18 s against 0.7 to 0.9 s, though the scales then differ a little. In a width of 1,200, where nothing shrinks, it took 9 times as long.

Unlike the last review's bug, this needs only one large dot in 4,000, and no crowding. So try both inputs on any fix.

### For the owner to decide
These follow the rules as they're written, but could mislead a reader. The options are the defaults, and there are no priorities unless given.

1. **The commonest value can have no dot.** In a width of 200, with radius 5, take 40 observations at position 0 and 1,000 at position 2. All 36 dots are at 0, and the one marker, at position 1, doesn't say where its 1,004 are. If the 1,000 are at -2, all 36 dots are theirs, so the picture turns on which way the axis runs. With 100 at each whole number from 0 to 19, only 0, 5, 10 and 15 have dots, which looks like four clusters in even data, and the outline ends at 17.5. Random priorities gave the 1,000 at position 2 either 35 or 36 of the dots, but README.md warns only that the last of *tied* observations are withheld.
2. **An overcrowded plot misstates the mix of sizes.** In a width of 600, take 100,000 observations, with i at 800 × i / 100,000 and radii of 2 and 6 in turn. Half are large, but only 14% of the dots are. With priorities of (7,919 × i) mod 100,000, it's 31%. README.md mentions this only under fair samples, and not how far it goes.
