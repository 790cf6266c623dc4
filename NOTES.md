# Notes

## Open questions
- **Who states the tolerance?** SPEC.md doesn't say. Here the caller may, and it's 0 otherwise. The package adds a billionth of the width for rounding, and returns the sum.
- **How far may dots shrink?** Without a floor nothing would ever overflow. The caller sets one, and it's half size otherwise.
- **What makes a category busy?** Here it's the width that its swarm needs, and not its number of observations. A thousand dots in single file need one dot's width.

## Rules that must always hold
1. My dot is drawn at exactly the position that I gave it.
2. No two dots overlap by more than the stated tolerance, even in different categories.
3. No dot is withheld until the dots have shrunk as far as I allow, and all of them shrink by the same factor.
4. Each of my observations is drawn once or counted once, in its own category.
5. No dot is farther from its swarm's center line than it has to be, and none is withheld if its band has a place for it.
6. A swarm stays in its own band, the bands stay in my width, and a busier category never gets a narrower band.
7. An outline has all of its swarm's dots inside it, and a marker covers no dot and no other marker.
