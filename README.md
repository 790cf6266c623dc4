# swarm
This Stet package lays out swarm plots. A swarm plot shows every observation as a dot of its own, so that clusters and outliers are visible at once. Each dot keeps its position on the value axis, and moves sideways just far enough to clear the others.

You give each observation's position, radius and category, and the total width. You get back the dots, an outline around each category, and markers that count any dots there was no room for. You can draw them with whatever you like.

## Laying out a plot
Add this folder to your project with `stet add DIR plots/swarm`. That proves part of the package on your machine, which takes a minute or two on four cores. Then put this in src/main.stet, and run it with `stet run`.

```stet
import plots/swarm { Observation, Options }

fn main() {
  var observations = List.filled(30, Observation { position: 120.0, radius: 5.0, category: "bus" })
  observations.push(Observation { position: 300.0, radius: 5.0, category: "bus" })
  observations.push(Observation { position: 80.0, radius: 5.0, category: "train" })

  layout = swarm.lay_out(observations, 100.0, Options { gap: 10.0 })
  Console.print("dots are scaled by {layout.scale}")
  for group in layout.swarms {
    Console.print("{group.category}: {group.dots.size} dots, from {group.band.low} to {group.band.high}")
    for marker in group.markers {
      Console.print("  +{marker.count()} at x = {marker.across}, y = {marker.position}")
    }
  }
}
```
```text
dots are scaled by 0.5
bus: 14 dots, from 0 to 85
  +17 at x = 75, y = 120
train: 1 dots, from 95 to 100
```
Each category's dots form a *swarm*, which gets its own strip of the width, called its *band*. Here the 30 buses at 120 don't fit side by side even at half size, so 13 of them are drawn and a marker counts the other 17.

Positions, radii and the width share one unit, so turn your values into pixels first. A `position` is along the value axis, and `across` is sideways, from 0 to the width. Either can be your x. Draw each dot and each marker at its own `radius`, which is already scaled. **Do draw the markers,** or a crowded plot will hide data.

| A swarm's field | What it holds |
|-|-|
| `category`, `band`, `center_line` | These are its name, its band, and the line that it spreads out from. |
| `dots` | Each has a center, a radius and the index of its `observation`. They're in the order that you gave. |
| `outline` | This is a polygon around the dots. |
| `markers` | These are circles beside the swarm. Each has a `count()`, and lists the indexes of the `observations` that it stands for, from the highest [priority](#priorities) down. |

| Option | Default | What it does |
|-|-|-|
| `categories` | none | These get the first bands, in order, even if they're empty. Others follow in order of first appearance. |
| `gap` | 0 | This much space is left between bands. |
| `min_band_width` | 0 | Narrower bands are widened to this, to leave [room for labels](#room-for-labels). |
| `min_scale` | 0.5 | Dots may shrink to this fraction of their size. At 1, they never do. |
| `tolerance` | 0 | Two dots may overlap this deeply at full size. Keep it well below their smallest radius. It shrinks with them, so `layout.tolerance` is this times the scale, plus a billionth of the width for rounding. |
| `marker_radius` | 10 | Markers are this size, or smaller in a [narrow band](#markers-and-outliers). |

`lay_out` fails with a `Problem` if a number is NaN, beyond 1e100 or outside its range, as a negative radius is, or if the gaps take up the whole width.

For a larger example, demo/main.stet draws a whole plot as SVG, at three widths, with three labeled dots that stay in view. Build it with `stet build demo/main.stet -o tmp/demo`, and run `tmp/demo > tmp/demo.svg`.

## How the width is shared
A swarm's *need* is the width that it spreads over when nothing confines it. One category is *busier* than another if it needs more, whatever its number of observations: a thousand dots in single file need only one dot's width. The *room* is your width less the gaps, and the swarms *fit* if their needs add up to no more than the room. An *equal share* is the room divided by the number of categories.

1. If the swarms fit, each band is as wide as its swarm needs, plus an equal part of the spare width.
2. If they don't fit, all the dots shrink together, down to `min_scale`.
3. If they still don't fit, the plot is *overcrowded*. A category that needs no more than an equal share keeps all of its dots, and busier categories still get wider bands. The dots that have no place are *withheld*, and markers beside the swarm count them.

**When dots are withheld, the ones that are left can mislead,** in two ways:
- With no priorities, lower positions crowd out nearby higher ones. In a width of 200, with a radius of 5, 40 observations at position 0 get all 36 dots, and 1,000 at position 2 get none. Evenly spread whole numbers can look like a few clusters.
- Small dots crowd out large ones. In a width of 600, with 100,000 observations spread evenly from 0 to 800 and radii of 2 and 6 in turn, half are large, but only 14% of the dots are.

[Random priorities](#priorities) mend the first, and only part of the second: about 30% of those dots are then large.

### Markers and outliers
A lopsided swarm can sometimes squeeze into less than it needs, though that isn't promised. If a swarm can't squeeze into its band, a strip along the band's high side is set aside for the markers. That's their *lane*, and it's one marker wide.

The only dots that may enter the lane are outliers, which we call *alone*. A dot is alone if, along the value axis, it's at least a marker's diameter clear of every other in its category. Such a dot is always drawn, unless it's wider than its whole band.

At full size, a marker's radius is `marker_radius`, or a quarter of the band's width if that's less. If that would leave no room beside the lane for the category's smallest dot, at the layout's scale, that band's markers shrink until the dot fits exactly.

**Markers shrink to half of their full size at most,** so that you can still see them. If that isn't enough, they stay at full size, and the band shows only the dots that are alone. Take *ties*, which are observations at one position. In a band of 20, ties that are up to 15 across get one dot, and larger ones get none.

### Very large swarms
From a few thousand observations up, it may take too long to measure the need of a swarm that's wider than the whole plot. It then counts as busier than any that's measured. Two such swarms are compared by their *crowds*. A swarm's crowd is the greatest sum of diameters that one line across the value axis passes through.

A crowd isn't the width that a swarm needs, so **two swarms with near needs may come out in the other order.** Two rows that barely meet are one crowd, though they need little more width than one of them.

## Room for labels
A band can be as narrow as its swarm. To write each category's name under its band, set `min_band_width` to the width of the longest name. This is the *least width*, and it may be from 0 to 1e100. With `min_band_width: 20.0` in the example above, train's band is from 80 to 100, and bus has 11 dots, from 0 to 70.

Any narrower band is widened to exactly that, even if its category is empty. The widest band gives up what this takes, and the next widest joins in once they're level. If you ask for more than an equal share, you get an equal share. A plot whose bands are all wide enough doesn't change.

The widest swarms may not fit in what's left. Dots that had to shrink anyway then shrink further, and a plot that's overcrowded anyway withholds more. **That can hide dots that were all drawn before,** if a swarm had only just squeezed into a band that's narrower than it needs.

**A band can still be narrower than you asked,** because dots that fit at full size never shrink, and none is withheld if they all fit at `min_scale`. Each band then gives only what its swarm doesn't need, and the narrow ones are widened as far as that goes. So in a width of 120, beside 11 ties of radius 5, a band is 10 wide whatever you ask. Check `band.width()` if a name mustn't overflow.

## Priorities
An observation may have a `priority`, from -1e100 to 1e100, which is otherwise 0. A category's dots are placed from the highest priority down, so only the order within a category matters. In its band and beside any lane, a dot leaves the center line, or is withheld, only for dots of its own priority or higher. Set priorities before you call `lay_out`, as in these three fragments.

**To keep a few observations in view,** raise theirs above the rest. Here `chosen` is a list of their indexes.
```stet
for index in chosen { observations[index].priority = 1.0 }
```
**To put the largest dots in the middle,** use the radius.
```stet
for edit each in observations { each.priority = each.radius }
```
**To get a fair sample,** use random numbers. Otherwise lower positions are drawn first, and of observations that are tied, the ones that you listed last are withheld. A fixed seed gives the same picture each time. It's fair among dots of one size and position, since small dots and those in sparse places still find room more often.
```stet
var rng = random.new(1)  // This needs `import random`.
for edit each in observations { each.priority = rng.float() }
```
**Priorities can change the bands and the scale.** A swarm needs the width that it spreads over in that order, which is often more than with none. So its band can change, the dots of every category can shrink, and more can be withheld.

**Even the highest priority is withheld** if its dot is too wide for the part of its band beside the markers' lane, or if others of the same priority leave it no place there. Priority doesn't open the lane. Only a dot that's alone may use it, and that's drawn however low its priority is, unless it's wider than the whole band.

## How long it takes
The time grows with the number of observations times the number of dots that sit side by side. These times are for what `stet build` makes.

- In a width of 1,200, at a radius of 4, ten thousand observations take under 0.1 s, and a million take 1 to 4 s.
- Smaller dots take longer, since more are drawn. A million of radius 0.5 can take 50 s.
- Ties take much longer if `min_scale` is so small that thousands fit in one row. At a `min_scale` of 0.001, 100,000 observations of five values take over 30 s.
- A least width can double the time, if it makes the dots shrink further.

With a priority for every observation, most large plots take one to four times as long as with none, whatever the sizes of the dots. Putting the smallest dots first tends to be the slowest order, and took up to 9 times as long with log-normal radii. Priorities take at most ten times as long, with two exceptions:

- **The priorities make dots shrink that would fit at full size with none.** The plot is then packed about ten times to find its scale. Those that we timed took 4 to 16 times as long.
- **The smallest dots go first, and either that draws far more dots side by side, or the radii span 15 or more powers of ten.** That order can draw hundreds of times as many. With 100,000 ties of mixed sizes, it took 4 times as long, 30 times with a tolerance as large as a typical radius, and 130 times with radii over 15 powers of ten. Where no more were drawn, radii that were spread evenly over 15 or more powers of ten took up to 16 times as long.

In a development build, as from `stet run`, these ratios can be up to three times as high.

## What's proved
These hold for every call, or for every layout that's returned. The proofs take Stet's standard library as given, and suppose that memory doesn't run out.
- Every dot has exactly its observation's position, and its observation's radius times the layout's one `scale`.
- That scale is from `min_scale` to 1, and it's `min_scale` if anything is withheld.
- There's one swarm for each category that's listed or in the data, and no other. Its dots and markers' counts add up to its number of observations. Each observation is drawn once or counted once, in its own category and no other.
- An observation that's alone, and no wider than its band, is never withheld. Working out the markers' size and the gap between two dots is only tested, and so is this rule for markers of radius 0.
- A marker never lists an observation after one of lower priority.
- The call fails with a `Problem` if a number, such as a priority or a least width, is out of range. It never does if they're in range and the gaps leave some of the width.
- The call comes to an end, and nothing in it can panic but the overlap check below.

The next three hold whatever the least width. A swarm can sometimes squeeze into less than it needs, so a plot may have all of its dots drawn and still not fit.
- If the swarms fit at full size, no dot shrinks or is withheld.
- If they fit at `min_scale`, no dot is withheld.
- A category that needs no more than an equal share at `min_scale` keeps all of its dots.

The last two are proved **only for a plot that withholds dots,** and only of the step that works out the bands' widths. That the bands you get back have those widths, and fill your width, is only tested.
- No band is narrower than `min_band_width`, or than an equal share if that's less, up to rounding.
- A busier category's band is no narrower than a quieter one's. That it's wider is only tested.

**How much width a swarm needs is taken on trust** in these proofs. It's only tested that dots are packed tightly, that the packing gives up only for want of room, and that a crowd is counted correctly.

## What's checked on every call
No two dots overlap by more than `layout.tolerance`, which is proved to be your tolerance times the scale plus a billionth of the width. The call would panic if two did. It's proved that a layout passes only if every pair of centers is far enough apart, by a distance formula that's written separately from the check's and worked out in floats. That the packing always passes, and that the check raises no false alarm, are only tested. So a valid call isn't proved to return.

## What's only tested
- A busier category's finished band is no narrower, up to rounding, whether or not dots are withheld. Of two swarms that are too large to measure, the larger crowd gets a strictly wider one if there's width to share and a least width doesn't bring them level.
- Narrow bands are widened to exactly `min_band_width`, and the widest give way, unless that would cost dots that fit or leave a busier category a narrower band. One is left narrower only if no wider band has width to spare. A plot whose bands are all wide enough doesn't change.
- A dot is at the nearest free place in its band, even one that it fits exactly, and is withheld only if there's none. Dots of lower priority never count as in its way. The lane that holds a band's markers doesn't count as free, except to a dot that's alone.
- Priorities that are equal within each category change nothing, and otherwise only their order matters. A marker lists equal ones by position and then as given.
- A `Problem` names the number that's out of range, and its observation.
- Markers have the size that's given [above](#markers-and-outliers), and a category whose smallest dot fits beside markers of half size has at least one dot.
- A dot that's alone is as near to the center line as its band allows, and no other dot enters the lane.
- Dots that shrink are within half a percent of a size that doesn't fit, in the width or in the bands that a least width leaves. Now and then a larger size would fit too, and isn't found.
- Swarms stay in their bands, as near the middle as they can be beside any lane, and the bands fill the width.
- An outline contains its dots and stays in its band.
- A marker covers the positions that it counts, and overlaps no dot or other marker.
- Priorities take at most ten times as long as none, apart from the [two exceptions](#how-long-it-takes).
