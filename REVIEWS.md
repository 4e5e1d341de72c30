# Reviews

## 2027-01-09, of 60f0a64
One small bug was found, in the chart's tooltips, and none in the forest's rules.

### What was tried
- **The rules,** in throwaway tests of the world: 120 random sessions of some 700 years each, with strokes, taking back, skips, speeds and the weather's switch. Every remnant was eaten whole, and the birds kept to their appetite and the outlook was up to date wherever those were sampled. Four forests ran through 20,000 years of wild weather, and then did just what their outlooks said. All 55 single strokes of 2073 were tried too.
- **The page,** in Chromium: a remnant beside a brood that fills the birds, taking that back, keys after the focused button is disabled, keys and a held stroke under a dialog, a pinch with an unsteady finger, a right click, a new forest while the GPU is lost, 80 random steps, and wide, short and phone windows. Nothing was tried on a real GPU.

### Bugs
1. **A bar's tooltip that's open keeps its old figures and fate.** README.md says that it gives each brood's loss and fate, and that the outlook is never behind.
   - **Input:** in a new forest with wild weather off, thaw Cherry, Ash and Walnut in 2073. In 2092, at "Years", Tab to Brood IX's bar, and touch nothing more.
   - **Right:** from 2094 the tooltip ends "Dies out in 2394.", since the line under the chart then says "3 of 4. Brood IX dies out in 2394."
   - **Seen:** in 2094, 2095 and 2096 it still reads "Brood IX: 14,017 in 2105. The birds will eat 8,100. Lasts.", beside that line. Tabbing away and back puts it right.
   - **With the mouse:** in an untouched forest, rest the pointer on the 2089 bar in the summer of 2076. In autumn Brood XIX's 40,000 hatchlings join the bar, and the tooltip still tells only of Brood X.
   - **After a thaw:** in the summer of 2073, paused, thaw Walnut with the T key, and Tab to the 2089 bar before midwinter. The tooltip stays at 60,000 with 3,600 eaten, where the brood is now 57,000 with 4,452 eaten. Wild weather leaves it behind in the same way.

### For the owner to decide
README.md names both of these, and both look deliberate.
- **A brood of 500 or more can lose fewer than the ticket says,** when a remnant comes up beside it and the birds are full. That's the question at the top of README.md, and its example is as it says. It isn't rare: a sample of twenty of the random sessions had from 1 to 16 such summers each, and one brood was let off 375. The ticket's rules and SPEC.md's limit on the birds can't all hold there.
- **"Take back" after a stroke that thawed nothing goes back to an older stroke, however long ago.** With seed 1, thaw the first three groves in 2073, and run to the freak thaw of 2330. Brush the grove that it has just thawed, and take that back. The forest returns to 2073, and 257 years are lost with no redo. Nothing told the viewer that the stroke hadn't counted, or which year the press would lead to.
