# Reviews

## 2027-01-09, of 60f0a64
One small bug was found, in the chart's tooltips, and none in the forest's rules.

### What was tried
- **The rules,** in throwaway tests of the world: 120 random sessions of some 700 years each, with strokes, taking back, skips, speeds and the weather's switch. Every remnant was eaten whole, and the birds kept to their appetite and the outlook was up to date wherever those were sampled. Four forests ran through 20,000 years of wild weather, and then did just what their outlooks said. All 55 single strokes of 2073 were tried too.
- **The page,** in Chromium: a remnant beside a brood that fills the birds, taking that back, keys after the focused button is disabled, keys and a held stroke under a dialog, a pinch with an unsteady finger, a right click, a new forest while the GPU is lost, 80 random steps, and wide, short and phone windows. Nothing was tried on a real GPU.

### Bugs
1. **A bar's tooltip that's open keeps its old figures and fate.** README.md says that it gives each brood's loss and fate, and that the outlook is never behind.
   - **Input:** in a new forest with wild weather off, thaw Cherry, Ash and Walnut in 2073. In 2092, at "Years", Tab to Brood IX's bar, and touch nothing more.
   - **Right:** from 2094 the tooltip ends "Dies out in 2394.", since the line under the chart then says "3 of 4. Brood IX dies out in 2394."
   - **Seen:** in 2094, 2095 and 2096 it still reads "Brood IX: 14,017 in 2105. The birds will eat 8,100. Lasts.", beside that line. Tabbing away and back puts it right.
   - **With the mouse:** in an untouched forest, rest the pointer on the 2089 bar in the summer of 2076. In autumn Brood XIX's 40,000 hatchlings join the bar, and the tooltip still tells only of Brood X.
   - **After a thaw:** in the summer of 2073, paused, thaw Walnut with the T key, and Tab to the 2089 bar before midwinter. The tooltip stays at 60,000 with 3,600 eaten, where the brood is now 57,000 with 4,452 eaten. Wild weather leaves it behind in the same way.

### For the owner to decide
README.md names both of these, and both look deliberate.
- **A brood of 500 or more can lose fewer than the ticket says,** when a remnant comes up beside it and the birds are full. That's the question at the top of README.md, and its example is as it says. It isn't rare: a sample of twenty of the random sessions had from 1 to 16 such summers each, and one brood was let off 375. The ticket's rules and SPEC.md's limit on the birds can't all hold there.
- **"Take back" after a stroke that thawed nothing goes back to an older stroke, however long ago.** With seed 1, thaw the first three groves in 2073, and run to the freak thaw of 2330. Brush the grove that it has just thawed, and take that back. The forest returns to 2073, and 257 years are lost with no redo. Nothing told the viewer that the stroke hadn't counted, or which year the press would lead to.

## 2027-01-09, of b9e51bb
A second review of the same code, which looked where the first didn't. One bug was found: on a small screen, the dock hides the cicadas. The first review's bug and questions still stand.

### What was tried
- **The picture behind the panels,** drawn in Chromium in windows from 568 by 320 to 2400 by 500, and the almanac after five centuries, on a desktop and a phone.
- **The built site, in real time,** by mouse, keys and touch: double clicks, clicks on disabled buttons and outside a dialog, two mouse buttons at once, a drag out of the window, Caps Lock and other keyboard layouts, and a bar that goes while it has the focus.
- **A forest that has died out,** with a stroke and "Take back" 130 years later, once the trunks are bare, and its almanac 600 years after that. Also a new forest five times running.
- **A long run.** Through 2,800 years at top speed, and four minutes paused, the browser's memory stayed level. A run of 1,900 years kept to 60 frames a second, with the drawing itself turned off. Nothing was tried on a real GPU or a real phone.
- **The broods' colors,** each against every other.

### Bugs
1. **In a short window that's up to 640 pixels wide, the dock covers all the roots and nymphs.** That's a phone with its browser's bars showing, or a small phone on its side.
   - **Input:** open the page on a touch screen of 390 by 664 or 640 by 360, and pause.
   - **Right:** the cicadas can be seen among the roots, since SPEC.md says that the cutaway shows them. They can be at 390 by 844, and at 641 by 360.
   - **Seen, upright:** at 390 by 664 the dock begins at the grass, and all the soil is nearly black behind its words. Dragging the soil upward doesn't move it, so the viewer has to think of pinching. It opens the same way at 360 by 640.
   - **Seen, on its side:** at 640 by 360 the dock takes 284 of the 360 pixels, and dims the trunks, stripes and ruler too. Only the treetops are left. At 568 by 320 the news is also printed over the year, and the season can't be seen.

### For the owner to decide
- **A click that isn't on a tree can thaw one.** At 1280 by 760, in a new forest that's paused, a click on the outlook's line hurries on to 2073 and thaws Sweetgum. Clicks on the news and the year thaw groves too. A double click on the almanac's "Close" thaws Walnut, and one on a dead forest's "Start a new forest" thaws the new Cherry. The style sheet lets clicks through on purpose, and the thaw can be taken back.
- **A shared bar's shading seems to say that one brood is eaten and the other is spared.** In an untouched forest in calm weather, the 2089 bar has XIX below X, so the shading falls on XIX and none of X has any. The birds will eat 3,600 of X and 2,400 of XIX. The height is the one that README.md gives.
- **A finger can't read a bar's figures or a grove's counts.** Tapping or holding a bar shows nothing, though the almanac's dots answer a tap. Holding a tree shows nothing either, and lifting the finger thaws it.
- **Broods XXII and XXX are almost the same yellow,** #f8f880 and #fcf868, since XXX was changed to tell it from VIII. With wild weather off, thaw Sweetgum in 2073 and 2074, and Linden in each winter from 2073 to 2083. The two then lie side by side, and look like one brood. Left alone for 2,000 years, only one of twenty wild forests had both at once.
- **The [ and ] keys do nothing if they're typed with Option or Ctrl+Alt,** as they are on a German Mac. They're the only way to aim a thaw without a pointer. This was tried by sending such a key to Chromium, and not on such a keyboard.
