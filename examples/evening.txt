// Evening on the lake: is it worth grinding the lapis?
paper 1100 760 #fbf7ec

paint lapis     over-white #2440a8 over-black #0a1238 granulation 60
paint indigo    over-white #1c2f47 over-black #04070c granulation 15
paint madder    over-white #c42a52 over-black #1e050b granulation 10
paint weld      over-white #f7cf27 over-black #3a3008
paint sienna    over-white #a8481c over-black #2a1006 granulation 50
paint malachite over-white #2f9a78 over-black #124232 granulation 100

// She has only tried this one at a friend's, so no recipe may use it.
paint cobalt    over-white #1fa8d8 over-black #0b3448 granulation 40 unowned

target dusk      #6b5b8a
target moss      #7a8f45
target apricot   #eea86c
target turquoise #30c0d8

// The moon, a sail and glints on the water are bare paper.
reserve circle 250,150 30
reserve polygon 702,432 702,560 640,556
reserve polygon 708,452 748,556 708,560
reserve stroke 4 200,560 300,560
reserve stroke 3 228,578 322,578
reserve stroke 3 250,598 316,598
reserve stroke 4 660,596 735,597

// The sky.
wash weld 0 to 34 rectangle 40,170 1060,480
wash madder 2 to 12 rectangle 40,40 1060,480
wash lapis 32 to 0 rectangle 40,40 1060,370
wash madder 16 soft 36 blob 480,250 640,212 860,205 990,240 820,268 620,275
wash lapis 14 soft 26 blob 560,205 700,165 880,160 980,190 800,212
wash madder 14 soft 22 blob 100,310 250,288 420,305 270,326

// Three ranges of hills, each lost in mist at its foot.
wash lapis 30 to 14 polygon 40,390 130,345 200,362 310,300 370,332 420,322 540,395 640,372 760,310 820,290 900,340 980,325 1060,362 1060,480 40,480
wash indigo 24 to 8 polygon 40,372 110,392 190,385 300,428 400,440 520,480 40,480
wash malachite 40 to 20 polygon 560,480 700,440 800,425 900,385 990,398 1060,380 1060,480
wash indigo 22 polygon 780,481 860,458 950,452 1010,432 1060,436 1060,481

// The lake.
wash weld 24 to 0 rectangle 40,482 1060,640
wash madder 10 to 2 rectangle 40,482 1060,720
wash lapis 3 to 34 rectangle 40,482 1060,720
wash indigo 12 to 0 polygon 42,483 500,483 380,520 220,548 42,570
wash malachite 30 to 0 polygon 590,483 1058,483 1058,580 900,570 760,525
wash lapis 18 stroke 9 380,625 480,621 600,627
wash lapis 20 stroke 12 520,672 680,666 860,673
wash indigo 14 stroke 7 780,612 880,609 1000,613

// The boat.
wash sienna 90 polygon 632,565 758,565 740,584 652,584
wash indigo 30 to 0 polygon 650,586 742,586 728,622 668,622
wash indigo 70 stroke 3 705,424 705,566

// Reeds.
wash indigo 45 soft 14 blob 66,702 120,682 230,690 290,704 170,708
wash malachite 90 stroke 9 90,715 86,610 62,520
wash indigo 65 stroke 7 120,716 128,590 160,490
wash malachite 90 stroke 10 150,716 170,640 222,584
wash indigo 55 stroke 6 104,716 106,600 102,500
wash indigo 50 stroke 7 196,716 190,660 168,612
wash malachite 80 stroke 8 236,716 252,672 290,640
wash sienna 100 stroke 13 102,512 101,462
wash sienna 100 stroke 13 156,502 173,456
