# Reviews

## 2027-01-07, of commit e8cbf72
One bug, which is of speed. I found no wrong recipe, miss or plan, and no panic.

### What I tried
- All 24 given cases, and the README's glaze and plan.
- About 14,000 generated sheets, with extreme and degenerate shapes, paints listed below their glazes, and odd spacing and line endings. Some 6,200 were painted, and the rest were refused as mistakes. Each plan kept her other lines, gave the same painting and was its own plan. Every miss, about 4,200 grounds and about 650 first recipes agreed with a separate model in Python.
- Odd colors, and names that are keywords, markup or other scripts. I looked at one painting of odd shapes, and at its swatches.
- The sheet through a pipe, a redirect and a linked folder, a plan run in its own folder, outputs that are links or folders, a run killed as it saved, and two runs at once.
- A soft glaze on the largest paper (16 s, 2.1 GB, and its plan repaints the same), 20,000 dabs, 500 glazes, and 48 paints.

### Bugs
**1. Thin strokes take minutes if they slant.** This is 400 streaks of rain on A3 paper, at 300 dots an inch:

    lean=2000
    {
      echo 'paper 4961 3508 white'
      echo 'paint lapis over-white #2440a8 over-black #0a1238'
      for x in $(seq 0 7 2793); do echo "wash lapis 30 stroke 3 $x,0 $((x + lean)),3508"; done
    } > rain.txt
    time tmp/main rain.txt tmp/rain

It should take seconds. With `lean=0` the same strokes take 3 s and paint 4.4 million pixels, and slanted they paint only 5.0 million. One wash over all 17 million takes 4 s.

It took 2 min 25 s, with all four cores busy. Slanted reserves are slow too: 100 like `reserve stroke 4 0,0 2000,3508` took 18 s with no wash at all, where the empty paper takes 1 s.

### For the owner to decide
I saw each of these. They may be as you want them, but could hurt.

1. **A sheet named `plan.txt` can be lost.** Running any other sheet into its folder replaces it without a word, whether you wrote it yourself or edited a plan there, as README.md invites. That happens even if it's marked read-only. If `plan.txt` is a link to `final.txt` in the same folder, `final.txt` is overwritten. Should a plan that the program didn't write be kept?
2. **A new painting can be left beside an old plan.** That happened when a run was killed just after it saved the painting, and when `swatches.svg` couldn't be saved (exit code 2). It also happened, with no error, in 17 of 100 tries of two sheets run into one folder at once. Nothing in the folder shows that the plan is for another painting.
3. **An edited plan is refused in its own folder for its line endings alone.** If your editor saves CR LF, or no newline at the end, the run exits with 2 and says only "the plan would overwrite the sheet". This bears on the open question in NOTES.md.
4. **A thin reserve that isn't a stroke still paints a dark line.** On `paper 200 40 white`, under `wash lapis 50 circle 0,0 999`, `reserve polygon 10,20 190,20 190,21` leaves nothing bare in 90 of its 180 columns. Pixel 50,19 is #2541a9, in a wash of about #5c7bcc. You asked for only strokes to be widened.
5. **Grain lightens a dark paint by more than NOTES.md suggests.** It says up to about 2 points, which holds if each pixel's lightness is averaged. Averaged as light, as a ground is, it's more. At granulation 100 and strength 100 on white, `over-white #1c2f47 over-black #04070c` comes to #25384e, 3.4 points lighter. `over-white #101010 over-black #000000` comes to #1a1a1a, 4.5 points lighter.
6. **Many passages are slow with a large palette.** With 48 paints, 40 targets on bare paper take 2 s, and 40 over one and the same passage take 42 s.

## 2027-01-07, a second review, of commit 640f51c
Two new bugs: one in the painting, and one of speed. The code hasn't changed since the review above, so all that it lists is still open.

### What I tried
That review was mostly of recipes and plans, so I looked at what's painted.
- Graded, soft, dot-like and self-crossing shapes, and glazes on very small ones.
- 400 reserved polygons of four to nine random corners, against whole-number geometry. 300 reserved blobs and strokes, each also written backward. No pixel differed.
- Opaque, clear, white and black paints, on white and dark paper, and 3,000 layers deep. Washes among dense reserves.
- 1,907 colors in `hsl`, `rgb`, short hex and names, against Chromium. Two differed, by one level. I also looked at the swatches there.
- On A3 paper: grass, a sunburst, a scribble, 2,480 reserved reeds, and wide or soft shapes traced with thousands of points.
- Folder names with wildcards, newlines, `..` or bytes that aren't UTF-8, a sheet that's hard-linked to the plan, a picture that's a pipe, and a full or closed output.

### Bugs
**1. A graded stroke doesn't reach the strengths that are written.** This is a leaf that should fade to nothing:

    paper 300 400 white
    paint lapis over-white #2440a8 over-black #0a1238
    wash lapis 100 to 0 stroke 120 150,60 150,300
    target tip white over rectangle 148,304 152,309

README.md says that `to` grades a wash from top to bottom, and the mark ends at about y = 312. So its tip should be almost bare. It is for other shapes of the same height: with `ellipse 150,180 60 132`, the heading is `tip #ffffff over #f6f9fd`, and a blob and a polygon are much the same.

It printed `tip #ffffff over #c2d1f0`, which is about strength 15, and the tip has a plain blue rim. The top is too weak as well: pixel 150,60 is #3f5ebc, and the ellipse's is #3250b3. It shows most on a stroke that's wide for its height, but also on `stroke 60 150,50 150,350`.

**2. A blob with many upright spikes takes minutes.** This is a bed of reeds on A3 paper, as one outline of about 2,000 points:

    {
      echo 'paper 4961 3508 white'
      echo 'paint lapis over-white #2440a8 over-black #0a1238'
      echo -n 'wash lapis 40 blob 0,3508'
      for x in $(seq 0 5 4955); do echo -n " $x,3400 $((x + 2)),1700"; done
      echo ' 4960,3508'
    } > reeds.txt
    time tmp/main reeds.txt tmp/reeds

README.md says that outlines of thousands of points are painted in seconds. This one is, in 3 s, if it's turned on its side by swapping every x and y, and the paper's sides.

It took 5 min 28 s, with all four cores busy. Half as many reeds took 92 s, and 124 took 19 s. As a `polygon` it took 22 s. I stopped a like `reserve blob`, of 2,500 points, after 200 s. Unlike the rain above, this is a single shape, and it hardly slants.

### For the owner to decide
I saw each of these too.

1. **Fine reserves drain a wash far away from them.** On `paper 1000 400 white`, lay `wash lapis 50 circle 0,0 9999`, with lapis as above. The left 200 columns average #6482cf. Now add a fence, `reserve rectangle X,0 X+2,400` for every sixth X from 300 to 996. The same columns become #859fdc, which is 9.3 points paler and looks like strength 35. They're 100 pixels or more from the fence, and its first post cuts them off from the rest. Reserved rain does much the same. No grain is lost, but should pigment cross dry paper to reach a rim?
2. **A paint that's recorded as fully opaque can give a recipe that no real paint would.** Take `paint yellow over-white #ffd800 over-black #ffd800`, on `paper 9 9 #203060`. For `target coral #f7575c` it prints `yellow 1: #f75a5b misses by 0.6 (hard to tell apart)`, so the faintest yellow turns navy to bright coral. Recorded one level darker over black, as #fed700, it misses by 6.3. Likewise a white that's #ffffff over both turns that navy to #f7f7f7 at strength 1. Should such a record get a warning?
3. **A thin glaze comes out far from its recipe.** After the example, `glaze g #7a8f45 stroke 2 400,690 500,700` lays a recipe that misses by 1.3, and as painted it misses by 9.5. At width 6 that's 4.7. The last line does say so. But README.md blames only grain, rims and an uneven ground, and a wash on that thin stroke also wanders off about a quarter of its pixels.
