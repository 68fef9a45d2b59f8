# Notes

## Open questions
The spec is a short brief. These are the readings that were chosen, for the owner to confirm.
- **What does she own?** Every paint that she lists, unless she marks it `unowned`. An unowned paint can still be previewed in a wash.
- **What is a strength?** A percentage of the paint as she recorded it, so she should record each paint at its fullest. To go darker, she lays a second wash.
- **What are "white" and "black"?** Pure #ffffff and #000000, and not the color of the sheet's paper.
- **May a recipe use one paint twice?** Yes. It's still two washes, and she may own only one paint.
- **Does clear water count as a wash in rule 5?** No, a recipe's strengths start at 1. So for a target that's the paper's own color, or nearly, she's given two faint washes, though one or none would come closer.
- **How exact is the distance in rules 4 and 5?** Each color is first placed in Oklab to a thousandth of a point. So a miss can be up to 0.002 less than the unrounded distance.
- **Does rule 6 hold for a grainy wash?** Only for an even one, as in a swatch. Settling lets more paper show on the bumps, so a dark paint at granulation 100 averages up to about 2 points lighter than she recorded it. To make up for that, a wash would need more pigment than its strength says.
- **Should a hairline reserve always leave some paper bare?** It doesn't now. A level or upright `reserve stroke 1` runs between the pixels' centers, so it only lightens them. Reserving every pixel that a shape touches would widen all reserves.
- **Should an outline that runs back along itself leave a mark?** It does now. A ring that's written as one polygon dries with a dark seam where it's joined, since every side counts as an edge.
- **Is `rgb(300,0,0)` a mistake?** Not now. It's taken as 255, as in CSS, without a word.

## Rules that must always hold
1. What I reserve as bare paper stays exactly the paper's color.
2. Settling only moves pigment around inside a wash. Not one grain is lost or made.
3. A recipe uses only paints that I own.
4. Every recipe shows how far it misses my target, and never claims to be closer than it is.
5. No two washes of my paints come closer to the target than the first recipe.
6. At full strength, a paint looks just as I recorded it, over white and over black.
7. My sheet is never overwritten, and a mistake in it is reported with its line before anything is saved.

## Other rules
- A pixel is reserved if its center is in a reserve or on its edge. A reserve's edge is exact, while a wash's wanders by a few pixels, as a hand's would.
- Bare paper is one flat color. Its texture shows only through pigment.
- The same sheet always gives the same pictures. Inserting a wash changes how the later ones wander and pool.
- A wash dries with a rim around a reserve, even if it's soft, and with none where it runs off the paper.
- A stroke has its full width halfway along its length, and a fifth of that at each end.
- In a blob or a stroke, a point that's written twice running counts once. So does a blob's first point, if it's written again at the end.
- Where an outline crosses itself, a part that it encloses twice is outside it.
- A paint that's lighter over black than over white, in red, green or blue, is refused, since the model has no such paint.
- A sheet is UTF-8 text. The first line that isn't is reported as a mistake.
- Lines end with LF or CR LF. Any other line break inside a line is a mistake, even in a comment, where it would hide the next entry.
- Coordinates and lengths go up to a million, so a shape may run far off the paper.
- A recipe's strengths are whole numbers from 1 to 100. Of two equally close recipes, the one whose strengths add up to less wins.
- A recipe's color and its swatch are for even washes on the sheet's paper, without grain or rims.
- A miss of 0 is called exact, up to 1.0 hard to tell apart, up to 4.0 close, and beyond that clearly different.
- With no owned paint, each target says that it has no recipe, and the run still succeeds.
- Both pictures are replaced on every run, even with no washes or no targets, so that an old one isn't taken for new.
