# Reviews

## 2027-01-08, at 0aab947

**Tried.** On the page, in Chromium with a software GPU: setting and pulling up stakes by mouse, finger and keys, and after turning a phone; the edges of the garden, the hill and taken ground; stakes at and beyond the window's edge; a minute of bolts as fast as they fall, with stakes and pulls among them; odd seeds in the address; and long news in four small windows. Without the page: 125,000 years of drawn bolts, stakes and pulls on seed 25, with no panic; 20,000 years of river on each of 400 seeds, which never came under a floor; and 1,400 towns at drawn places, on 39 seeds. No proved rule failed. No real phone, GPU or speaker was tried, and the sound's code was only read.

Each case below is a fresh visit, to seed 1 at 960 by 600 unless it says otherwise. Places are in paces.

### Bugs

1. **Another town can be founded on top of yours, and hide its name.**
   - Input: `?seed=7`. At 1 s, set a town at (915, 115), and wait until 14 s.
   - Right: your town has its own ground, and its name shows in gold, as README.md says. You are refused a town within 150 paces of another, and settlers keep away from a town that's already there.
   - Seen: "Your town of Sallowmere is founded. Kingscombe is founded." Kingscombe's middle is under a pace from yours. The map shows one town, labelled Kingscombe in white, with no gold to be seen. It's the same in 2150, and Sallowmere is still one of your three.
   - It's rare, since it takes settlers who come in your town's first flash, and none of the drawn towns met it. The history does the same on seed 2 at (177, 344), and on seed 20 at (858, 129).

2. **A stake at the top of the window has no flag in sight, and its town may never be named.**
   - Input: a window of 1920 by 969. Before 3 s, press the up arrow twelve times, so that the aim stops at the edge. Press T, and then Space.
   - Right: the flag is "seen at once", and the town has "its name in gold" (README.md). The aim was on the screen, and the stake was accepted.
   - Seen: the caption says "Touch a flag to pull it up.", but the whole flag is above the window. At 13 s the news is "Your town of Yarrowbourne is founded.", and the map has no gold name.
   - The flag was out of sight in all seven windows that were tried. The name was also missing at 1366 by 657 and 844 by 390, but not at 1440 by 789 or on an upright phone. An oak that's set this way at 960 by 600 shows only a part of its ring of stones, so it isn't "easy to pick out".

### For the owner to decide

README.md allows each of these, but they could hurt.

- **Should a flag that can't be pulled up look different?** Set an oak at (600, 150) at 1 s, and touch its flag at 3.4 s, just after the first bolt. The caption still says "Touch a flag to pull it up." The touch calls another bolt, and the flag vanishes under it, so it looks as if the pull had worked, though the stake has been answered. The ticket says that a touch on a flag pulls it up, and names no deadline. While bolts are waiting their turn, you have 400 ms at most.
- **Should a touch beyond the valley's edge pull up the stake that it set?** At 844 by 290, choose Town and touch the black margin at (1660, 600). The stake is set on the edge, 60 paces away. The same touch again calls a bolt, which founds the town for good.
- **Should your own news wait for a place in the caption?** Before 3 s, set towns at (100, 100), (600, 150) and (900, 120), and oaks at (200, 400) and (330, 595). All five lines come in one frame, and only three fit. So the founding of Yarrowbourne and of Heronstead is never shown, though README.md also says that a town's line is never skipped.
