# Reviews

The four bugs below have since been mended, as has the advice for "stalled". README.md says what holds today, and gives the limits that the other questions asked about.

## 2027-01-08, of 97ab173

Two bugs were found. Neither is in a week's rules.

### What was tried

All of it was in Chromium, on the page that `stet run` serves, with real mouse and key events and emulated touch.

- 150 random machines in all six caves, with and without cloud, against a model that I wrote in another language. The teeth, strokes, marks, times, temperatures and shares of 2,983 pistons' days all agreed, as did the best times and medals.
- Winning, tying and stopping early. Start over, Undo and Bring back my best, with the box ticked and unticked. The Time slider at a win's last minute.
- Shortcuts with the focus on a box, a slider, nothing and a dialog. Drags that leave the picture or end in Escape. Building by touch.
- Two tabs, Back after another tab's change, storage that's full or refused, and damaged saves. Full storage gets a notice, and building goes on.
- The largest machine, of 18 parts. Its run starts in 0.3 s and plays at the right pace.

### Bugs, worst first

**1. A win can be lost without warning, if another window saves a change just as the week ends.**

- **Input:** Open two windows side by side. In the first, in First Light, put beeswax pistons on Floor, 2 left and Floor, 1 left, each linked to its own ratchet of 5 teeth, and run the week. In the second, in Ore Pit, select the ratchet, and drag its teeth slider to and fro as the first window's bucket comes out.
- **Right answer:** First Light has "Best: Thursday 10:50", a gold medal and a kept machine. README.md says that best times are kept, and that the kept machine works "even with two tabs open". The second window didn't touch that cave.
- **What it did:** The card said "Your time is Thursday 10:50. That wins gold." But First Light had no best time and no medal, even after a reload, and the save had `"best_times":{},"best_designs":{}`. The machine was still in the cave, so running it again would mend the loss, but only if the player noticed before tinkering.
- **How often:** It's rare. It happened in 1 of 40 tries with that drag, at about 11 changes a second, and in 1 of 12 with the arrow keys at 8 a second. It didn't in 50 tries at 4 a second, or in 10 with the second window idle.

**2. On a phone that's held sideways, the picture can fill the screen, and then one finger can't scroll the page.**

- **Input:** On a touch screen of 844 by 390, open the page, and flick up from the cave's panel to see the cave. My flick went from y = 320 to y = 10, and scrolled by 410 px. Then swipe up or down, to reach "Run the week" or the workshop.
- **Right answer:** The page scrolls, or some control stays within reach. The page is meant to work on a phone, and the game can't be played without those controls.
- **What it did:** The picture ran from -77 to 397 px, and no button was on the screen. Twelve swipes, up and down, in the middle and at both edges, scrolled by 0 px. Swiping with two fingers does scroll, but nothing says so. At 800 by 360 the picture fills the screen too, and swipes on it do nothing.

### For the owner to decide

1. **Should a save that isn't JSON at all get a warning?** README.md names this gap. With a save's last character cut off, every machine, time and medal was gone, and the page said nothing. The old text stays in the browser as `sinkhole.progress.unread`, where a player won't find it.
2. **Is Undo meant to stop at 1,000 steps?** After Start over and 1,000 presses of the slider's arrow keys, Undo couldn't get back to the old machine. The Start over question says "Undo can bring it back until the page is reloaded", and README.md gives no limit.
3. **Should a best time that no machine makes stand for good?** README.md says that it stays. A save with "Monday 07:00" in First Light shows gold and has no button. No run can equal it, so no later machine would be kept, and the page can't clear it. Today that takes an edited save, but retuning a number could do it to anyone.
4. **May "Hottest" round up to the melting point on a day that's "too cool"?** In Great Deep, link a stout soft piston on Floor, 3 right to a ratchet of 5 teeth. Tuesday says "Hottest 28 °C", "Melts 20–28 °C" and "Its wax never fully melted". It got to 27.97 °C.
5. **Should a reload keep a tab in its own cave?** With one tab in First Light, go to Ore Pit in another, and reload the first. It opens Ore Pit. Nothing is lost.

## 2027-01-08, second review, of 41bd1a6

Two more bugs were found, both in the picture. The code is the same as in the review above, so its two bugs are still open.

### What was tried

All of it was in Chromium, on the site that `stet build` makes, and was chosen to miss what the first review covered.

- The browser's graphics restarting, a frozen tab, and Back to a page that wasn't cached.
- Pinching, scrolling with two fingers, and dragging while zoomed in. Double clicks on buttons that give way to others.
- The Tab order at a week's end, the Time slider's keys, the sound's notes and its switch, a light theme, high contrast and a window 320 px wide.
- The caves' stories and hints, against a model of my own. No lone piston wins Ore Pit, and none of 6,000 random machines gained a tooth at night, where a time would have no hour.
- 9,000 random clicks, drags, keys and resizes. Nothing crashed or scrolled the page sideways, and the teeth, heights and shares always added up.
- 60 weeks in a row in Great Deep, which added about 1 MB to the heap, and a week at the right pace on a processor slowed six times.

### Bugs, worst first

**1. Once the browser's graphics have restarted, the picture stays broken.**

- **Input:** Open the page in a Chromium whose 2D canvas uses the GPU, and end its GPU process, as a driver's reset would. Then run the week, and go to Ore Pit. I used DevTools' `Browser.crashGpuProcess`, with the flags `--enable-gpu --use-angle=swiftshader --enable-unsafe-swiftshader --ignore-gpu-blocklist --enable-gpu-rasterization`.
- **Right answer:** The cave is drawn again, with one patch of sunlight and the machine that's really there. The browser gave the canvas back, and said so with `contextrestored`.
- **What it did:** The picture was still blank after 10 s. In the run, the rock was gone, and each frame was drawn over the last. So on Monday night the whole floor was lit, and the shadows couldn't be seen. In another try, Ore Pit showed a piston and a raised bucket that were left from First Light.
- **How often:** In 3 of 3 tries. The figures and traces went on working. Resizing the window brings the rock back, and so does a reload, which costs the Undo history. Nothing says so.

**2. Pinching or scrolling with two fingers on the picture can change the machine.**

- **Input:** On a touch screen of 390 by 800, in First Light, tap Piston. To zoom in and aim, put one finger on Floor, 4 left and another 50 px right of it and 30 px up, and spread them. Or tap Link, tap Piston 1, and make the same pinch with the first finger on Ratchet 1.
- **Right answer:** The page zooms, and the machine stays as it was, which is what happens with Move. The pegs are only 24 px apart at that size, so a player has reason to zoom with a tool in hand.
- **What it did:** The page zoomed, and the first pinch also placed Piston 2 on Floor, 4 left. The second cut the link between Piston 1 and Ratchet 1. Both changes were saved. Scrolling with two fingers, which is the only way to scroll from the picture, placed the piston too.
- **How often:** In 5 of 5 tries, whether the fingers landed together or 15 ms apart. One Undo mends it, if the player notices.

### For the owner to decide

1. **Should a shade on the next peg cool a piston?** In The Blinker, move the shade to Floor, 1 left and set it to Folds. At 10:00 the open parasol is drawn over half of the piston, on the sun's side, but Monday says "Received 100%". A shadow falls only on lower tiers, and the page doesn't say so.
2. **Should the advice for "stalled" mention shadows?** The Blinker's own machine is "stalled" on six days, by its own shade, and is told "Try fewer teeth, or see if a linked piston is cold". It has no other piston. With 3, 2 and 1 teeth it still never fires, and its week's 21 teeth fall to 14, 7 and 0. The cave's hint has the real cure.
3. **May the week's card hide the keyboard's focus?** At 1366 by 650, select First Light's piston, run to the end, and press Tab. The three waxes and the link's box each take the focus behind the card, where it can't be seen.
4. **Should the page work in a high-contrast theme?** With forced colors on white, the temperature line is cream on white, and the chosen tool and wax are pale yellow. The legend's colors, the playhead and the shares' bars are gone.
