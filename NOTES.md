# Notes

## Open questions
The spec is a short brief. These are the readings that were chosen, for the owner to confirm.
- **What does she own?** Every paint that she lists, unless she marks it `unowned`. An unowned paint can still be previewed in a wash.
- **What is a strength?** A percentage of the paint as she recorded it, so she should record each paint at its fullest. To go darker, she lays a second wash.
- **What are "white" and "black"?** Pure #ffffff and #000000, and not the color of the sheet's paper.
- **May a recipe use one paint twice?** Yes. It's still two washes, and she may own only one paint.

## Rules that must always hold
1. What I reserve as bare paper stays exactly the paper's color.
2. Settling only moves pigment around inside a wash. Not one grain is lost or made.
3. A recipe uses only paints that I own.
4. Every recipe shows how far it misses my target, and never claims to be closer than it is.
5. No two washes of my paints come closer to the target than the first recipe.
6. At full strength, a paint looks just as I recorded it, over white and over black.
7. My sheet is never overwritten, and a mistake in it is reported with its line before anything is saved.
