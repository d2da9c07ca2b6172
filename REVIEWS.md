# Reviews

All that the two reviews of 2027-01-08 found has since been mended, or is among the limits in README.md.

## 2027-01-08, at 0aab947

**Tried.** On the page, in Chromium with a software GPU: setting and pulling up stakes by mouse, finger and keys, and after turning a phone; the edges of the garden, the hill and taken ground; stakes at and beyond the window's edge; a minute of bolts as fast as they fall, with stakes and pulls among them; odd seeds in the address; and long news in four small windows. Without the page: 125,000 years of drawn bolts, stakes and pulls on seed 25, with no panic; 20,000 years of river on each of 400 seeds, which never came under a floor; and 1,400 towns at drawn places, on 39 seeds. No proved rule failed. No real phone, GPU or speaker was tried, and the sound's code was only read.

Each case below is a fresh visit, to seed 1 at 960 by 600 unless it says otherwise. Places are in paces.

### Bugs

1. **Another town can be founded on top of yours, and hide its name.**
   - Input: `?seed=7`. At 1 s, set a town at (915, 115), and wait until 14 s.
   - Right: your town has its own ground, and its name shows in gold, as README.md says. You are refused a town within 150 paces of another, and settlers keep away from a town that's already there.
   - Seen: "Your town of Sallowmere is founded. Kingscombe is founded." Kingscombe's middle is under a pace from yours. The map shows one town, labelled Kingscombe in white, with no gold to be seen. It's the same in 2150, and Sallowmere is still one of your three.
   - It's rare, since it takes settlers who come in your town's first flash, and none of the drawn towns met it. The history does the same on seed 2 at (177, 344), and on seed 20 at (858, 129).

2. **A stake at the top of the window has no flag in sight, and its town may never be named.**
   - Input: a window of 1920 by 969. Before 3 s, press the up arrow twelve times, so that the aim stops at the edge. Press T, and then Space.
   - Right: the flag is "seen at once", and the town has "its name in gold" (README.md). The aim was on the screen, and the stake was accepted.
   - Seen: the caption says "Touch a flag to pull it up.", but the whole flag is above the window. At 13 s the news is "Your town of Yarrowbourne is founded.", and the map has no gold name.
   - The flag was out of sight in all seven windows that were tried. The name was also missing at 1366 by 657 and 844 by 390, but not at 1440 by 789 or on an upright phone. An oak that's set this way at 960 by 600 shows only a part of its ring of stones, so it isn't "easy to pick out".

### For the owner to decide

README.md allows each of these, but they could hurt.

- **Should a flag that can't be pulled up look different?** Set an oak at (600, 150) at 1 s, and touch its flag at 3.4 s, just after the first bolt. The caption still says "Touch a flag to pull it up." The touch calls another bolt, and the flag vanishes under it, so it looks as if the pull had worked, though the stake has been answered. The ticket says that a touch on a flag pulls it up, and names no deadline. While bolts are waiting their turn, you have 400 ms at most.
- **Should a touch beyond the valley's edge pull up the stake that it set?** At 844 by 290, choose Town and touch the black margin at (1660, 600). The stake is set on the edge, 60 paces away. The same touch again calls a bolt, which founds the town for good.
- **Should your own news wait for a place in the caption?** Before 3 s, set towns at (100, 100), (600, 150) and (900, 120), and oaks at (200, 400) and (330, 595). All five lines come in one frame, and only three fit. So the founding of Yarrowbourne and of Heronstead is never shown, though README.md also says that a town's line is never skipped.

## 2027-01-08, a second look, at ba25999

**Tried,** where the review above didn't look. On the page, in Chromium with a software GPU: things that hide one another, in a desk's window and on phones; touches while the GPU is away; a hidden tab; the right mouse button; and 90,000 years of bolts as fast as they fall, after which the picture was whole, frames were no slower, and the heap hadn't grown. Without the page: the houses of 1,440 settlers' towns on 60 seeds, and the whole lives of 314 towns of yours near the river. No proved rule was seen to fail, and nothing panicked. No real phone, GPU or speaker was tried. The code hasn't changed, so the findings above still stand.

As above, each case is a fresh visit, to seed 1 at 960 by 600 unless it says otherwise, and places are in paces.

### Bugs

1. **Two names that slide clear of the caption land on each other.**
   - Input: before 3 s, set towns at (200, 800) and (200, 960), and wait until 14 s. Both are accepted.
   - Right: both names can be read. README.md gives each of your towns "its name in gold", and "its whole name" if its middle is in the window.
   - Seen: one label, which reads "YHeronsteade". Yarrowbourne is under Heronstead, and stays there in every era up to 2350, the last that was tried.
   - It also happens on an upright phone, and to settlers' towns. At 320 by 454, set towns at the pixels (30, 130), (200, 150) and (40, 330). At 15 s Millcote's name is wholly hidden by Heronstead's.

2. **A new oak can be wholly hidden behind an older one.**
   - Input: set an oak at (800, 250) at 1 s. At 82 s, in 1850, set another at (800, 200). It's accepted, and its flag shows.
   - Right: "Your oak is easy to pick out from its first flash" (README.md).
   - Seen: the flash at 88 s shows just the old oak. In 1900 the flag is gone and the news says "Your oak takes root.", but nothing of the new oak or its stones can be seen. In 1950 only a sliver of its rim shows above the old crown.

3. **A town can have a name and no house for a century or more.**
   - Input: `?seed=11`. At 1 s, set a town at (1040, 595), and leave the storm alone until 2650.
   - Right: README.md allows a name with no house "for an era", and no longer.
   - Seen: Coldstead is named in gold but has no house in 2500, 2550 or 2600. "The last lamp goes out in your town of Coldstead." comes in 2650, 150 years after it did.
   - With no stakes, `?seed=19` tells "Kingsstead is founded." at about 12 s, and the town has no house in 1650 or 1700. It's rare: two eras or more befell 3 of the 1,440 settlers' towns, and 2 of the 314 of yours.

### For the owner to decide

README.md rules out none of these, but they could hurt.

- **Should touches count while the GPU is away?** Set an oak at (600, 150) at 1 s, and take the GPU away for ten seconds (`tab.lose_gpu`). While the page says "This page needs WebGPU.", touch it six times at (800, 650). Nothing shows, but when the GPU is back all six bolts fall, and 300 years go by for good. T and a touch still work then too, though no flag or caption is shown.
- **Should names keep clear of the buttons, as they do of the caption?** On the first screen at 844 by 390, Millcote's name is under Town and Listen. It can hardly be read, and it runs into the word "Town".
- **May settlers found a town in your garden, where you may not?** On `?seed=25`, Stanbourne is founded in 6200 at (1040, 724), where your house's wing stands. It has no houses then or in 6250, so its name seems to be your house's. 8 of the 1,440 towns were under 200 paces from the porch.
- **Should the right mouse button count as a touch?** A right click on a flag pulls its stake up, just as a left click does.
