# Reviews

## 2027-01-07, of commit e8cbf72
One bug, which is of speed. I found no wrong recipe, miss or plan, and no panic.

### What I tried
- All 24 given cases, and the README's glaze and plan.
- About 14,000 generated sheets, with extreme and degenerate shapes, paints listed below their glazes, and odd spacing and line endings. Some 6,200 were painted, and the rest were refused as mistakes. Each plan kept her other lines, gave the same painting and was its own plan. Every miss, about 4,200 grounds and about 650 first recipes agreed with a separate model in Python.
- Odd colors, and names that are keywords, markup or other scripts. I looked at one painting of odd shapes, and at its swatches.
- The sheet through a pipe, a redirect and a linked folder, a plan run in its own folder, outputs that are links or folders, a run killed as it saved, and two runs at once.
- A soft glaze on the largest paper (16 s, 2.1 GB, and its plan repaints the same), 20,000 dabs, 500 glazes, and 48 paints.

### Bugs
**1. Thin strokes take minutes if they slant.** This is 400 streaks of rain on A3 paper, at 300 dots an inch:

    lean=2000
    {
      echo 'paper 4961 3508 white'
      echo 'paint lapis over-white #2440a8 over-black #0a1238'
      for x in $(seq 0 7 2793); do echo "wash lapis 30 stroke 3 $x,0 $((x + lean)),3508"; done
    } > rain.txt
    time tmp/main rain.txt tmp/rain

It should take seconds. With `lean=0` the same strokes take 3 s and paint 4.4 million pixels, and slanted they paint only 5.0 million. One wash over all 17 million takes 4 s.

It took 2 min 25 s, with all four cores busy. Slanted reserves are slow too: 100 like `reserve stroke 4 0,0 2000,3508` took 18 s with no wash at all, where the empty paper takes 1 s.

### For the owner to decide
I saw each of these. They may be as you want them, but could hurt.

1. **A sheet named `plan.txt` can be lost.** Running any other sheet into its folder replaces it without a word, whether you wrote it yourself or edited a plan there, as README.md invites. That happens even if it's marked read-only. If `plan.txt` is a link to `final.txt` in the same folder, `final.txt` is overwritten. Should a plan that the program didn't write be kept?
2. **A new painting can be left beside an old plan.** That happened when a run was killed just after it saved the painting, and when `swatches.svg` couldn't be saved (exit code 2). It also happened, with no error, in 17 of 100 tries of two sheets run into one folder at once. Nothing in the folder shows that the plan is for another painting.
3. **An edited plan is refused in its own folder for its line endings alone.** If your editor saves CR LF, or no newline at the end, the run exits with 2 and says only "the plan would overwrite the sheet". This bears on the open question in NOTES.md.
4. **A thin reserve that isn't a stroke still paints a dark line.** On `paper 200 40 white`, under `wash lapis 50 circle 0,0 999`, `reserve polygon 10,20 190,20 190,21` leaves nothing bare in 90 of its 180 columns. Pixel 50,19 is #2541a9, in a wash of about #5c7bcc. You asked for only strokes to be widened.
5. **Grain lightens a dark paint by more than NOTES.md suggests.** It says up to about 2 points, which holds if each pixel's lightness is averaged. Averaged as light, as a ground is, it's more. At granulation 100 and strength 100 on white, `over-white #1c2f47 over-black #04070c` comes to #25384e, 3.4 points lighter. `over-white #101010 over-black #000000` comes to #1a1a1a, 4.5 points lighter.
6. **Many passages are slow with a large palette.** With 48 paints, 40 targets on bare paper take 2 s, and 40 over one and the same passage take 42 s.
