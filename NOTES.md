# Notes

## Rules that must always hold
1. What I reserve as bare paper stays exactly the paper's color, under washes and glazes alike, and a reserved stroke is bare from end to end.
2. No reserve leaves a rim where nothing near it is bare.
3. Settling only moves pigment around inside a wash. Not one grain is lost or made.
4. At full strength, an even wash of a paint looks just as I recorded it, over white and over black.
5. A graded wash runs between its two strengths over the height of its own shape, whatever the shape.
6. Recipes and glazes use only paints that I own.
7. Every recipe shows how far it misses my target, and never claims to be closer than it is. Nor does "as painted" claim to be closer than the painting really is, just after that glaze dries.
8. Neither two washes of my paints, nor one, nor bare paper comes closer to the target than the first recipe. For a passage, that's over its ground, and leaving it as it is takes the place of bare paper.
9. A glaze paints exactly what its recipe's washes would paint if I wrote them out in its place. So the plan, which is itself a sheet, gives the same painting, byte for byte.
10. Nothing that I wrote is missing from the plan.
11. A run never overwrites my sheet, or destroys a plan that I wrote or edited.
12. A mistake in my sheet is reported with its line before anything is printed, made or saved.

## Other rules

### Sheets
- A sheet is UTF-8 text. The first line that isn't is reported as a mistake.
- Lines end with LF or CR LF. Any other line break inside a line is a mistake, even in a comment, where it would hide the next entry.
- Coordinates and lengths go up to a million, so a shape may run far off the paper.
- A color has to be solid, so an opacity such as 0.5 is refused, though it's in range.
- A mistake in how a line is written, such as `recipe 4`, is reported before an empty passage or an unlisted recipe, wherever it is. Of those two kinds, the earliest is reported.

### Paints
- A strength is a percentage of the paint as she recorded it. To go darker, she lays a second wash.
- The white and black that a paint is recorded over are pure #ffffff and #000000, and not the color of the sheet's paper.
- A paint that's lighter over black than over white, in red, green or blue, is refused, since the model has no such paint.
- Rule 4 is for an even wash, as in a swatch. Settling lets more paper show on the bumps. So when it's averaged as a ground is, a dark paint at granulation 100 can come out 4 points or so lighter than she recorded it. `over-white #101010 over-black #000000` does, at full strength on white.

### Shapes
- A stroke has its full width halfway along its length, and a fifth of that at each end. Every pixel that a reserved stroke's middle line crosses is bare.
- In a blob or a stroke, a point that's written twice running counts once. So does a blob's first point, if it's written again at the end.
- Where an outline crosses itself, a part that it encloses twice is outside it.
- Every side of an outline is an edge, even where it runs back along itself. So a ring that's written as one polygon dries with a dark seam where it's joined.
- A reserve or a passage covers the paper's pixels whose centers are in its shape or on its edge. That edge is exact, while a wash's wanders by a few pixels, as a hand's would. A stroke isn't widened for a passage, and `soft` doesn't change one.

### The painting
- Bare paper is one flat color. Its texture shows only through pigment.
- The same sheet always gives the same pictures. Inserting a wash changes how the later ones wander and pool, and so does each wash that a glaze lays.
- A wash dries with a rim around a reserve, even if it's soft, and with none where it runs off the paper.
- A reserve's rim follows its exact edge, but only within 2 pixels of a bare pixel's center. Beyond that it rounds off, as at the tip of a very sharp corner. Only the paper's own pixels can be bare, so a reserve that's just off the paper has no rim.

### Recipes
- A recipe's strengths are whole numbers from 1 to 100, and it may use one paint for both of its washes.
- Recipes tie only if their distances are equal, and not just the rounded misses that are shown. The one with less paint is the one whose strengths add up to less.
- The distance in rules 7 and 8 is measured once each color has been placed in Oklab to a thousandth of a point. So a miss can be up to 0.002 less than the unrounded distance.
- A miss of 0 is called exact, up to 1.0 hard to tell apart, up to 4.0 close, and beyond that clearly different.
- A recipe's swatch draws only the washes that it names. They're even, with no grain or rims, and lie on the sheet's paper or on a passage's ground.
- With no owned paint, each target says that it has no recipe, even if it's the paper's own color, and the run still succeeds. A glaze is then a mistake.
- A ground's red, green and blue are averaged as linear light, and each is rounded to the nearest of the 256 levels. So half black and half white is #bcbcbc. "As painted" is worked out in the same way, and its miss is that rounded color's.
- A passage's heading names its ground, and it says `leave as it is`, even if nothing has been painted there yet.

### Plans
- A plan keeps the sheet's byte-order mark. Any CRs at the end of a line count as its ending, and become one LF.
- A glaze's `// ` goes before its indent. But if the line begins with a form feed or a CR, it goes after the last of those, since a comment can't hold one.
- A plan's washes spell the soft width as she did, like the shape, so `soft 08` stays `soft 08`.
- A paint's line moves with its own comment, and a comment on the line above it stays behind. The move can change which of two exactly tied recipes a target lists when the plan is run.

### The folder
- Both pictures are replaced on every run, even with no washes or no targets, so that an old one isn't taken for new.
- `plan.txt` goes by what it holds, and not by its date or by who wrote it. If she undoes her edits, it can be replaced again. If it already holds the plan of another sheet that's run there, it counts from then on as saved by that run.
- A `.last-plan` that isn't a run's record is hers, and is refused as her `plan.txt` is.
- Runs into one folder take turns to save. If she edits the plan while a run is saving the pictures, they stay saved, and the run is then refused.
- A run that's cut off between saving the plan and its record leaves a plan that counts as hers, until the same sheet is run there again.
