# Reviews

## 2027-01-08, of 97ab173

Two bugs were found. Neither is in a week's rules.

### What was tried

All of it was in Chromium, on the page that `stet run` serves, with real mouse and key events and emulated touch.

- 150 random machines in all six caves, with and without cloud, against a model that I wrote in another language. The teeth, strokes, marks, times, temperatures and shares of 2,983 pistons' days all agreed, as did the best times and medals.
- Winning, tying and stopping early. Start over, Undo and Bring back my best, with the box ticked and unticked. The Time slider at a win's last minute.
- Shortcuts with the focus on a box, a slider, nothing and a dialog. Drags that leave the picture or end in Escape. Building by touch.
- Two tabs, Back after another tab's change, storage that's full or refused, and damaged saves. Full storage gets a notice, and building goes on.
- The largest machine, of 18 parts. Its run starts in 0.3 s and plays at the right pace.

### Bugs, worst first

**1. A win can be lost without warning, if another window saves a change just as the week ends.**

- **Input:** Open two windows side by side. In the first, in First Light, put beeswax pistons on Floor, 2 left and Floor, 1 left, each linked to its own ratchet of 5 teeth, and run the week. In the second, in Ore Pit, select the ratchet, and drag its teeth slider to and fro as the first window's bucket comes out.
- **Right answer:** First Light has "Best: Thursday 10:50", a gold medal and a kept machine. README.md says that best times are kept, and that the kept machine works "even with two tabs open". The second window didn't touch that cave.
- **What it did:** The card said "Your time is Thursday 10:50. That wins gold." But First Light had no best time and no medal, even after a reload, and the save had `"best_times":{},"best_designs":{}`. The machine was still in the cave, so running it again would mend the loss, but only if the player noticed before tinkering.
- **How often:** It's rare. It happened in 1 of 40 tries with that drag, at about 11 changes a second, and in 1 of 12 with the arrow keys at 8 a second. It didn't in 50 tries at 4 a second, or in 10 with the second window idle.

**2. On a phone that's held sideways, the picture can fill the screen, and then one finger can't scroll the page.**

- **Input:** On a touch screen of 844 by 390, open the page, and flick up from the cave's panel to see the cave. My flick went from y = 320 to y = 10, and scrolled by 410 px. Then swipe up or down, to reach "Run the week" or the workshop.
- **Right answer:** The page scrolls, or some control stays within reach. The page is meant to work on a phone, and the game can't be played without those controls.
- **What it did:** The picture ran from -77 to 397 px, and no button was on the screen. Twelve swipes, up and down, in the middle and at both edges, scrolled by 0 px. Swiping with two fingers does scroll, but nothing says so. At 800 by 360 the picture fills the screen too, and swipes on it do nothing.

### For the owner to decide

1. **Should a save that isn't JSON at all get a warning?** README.md names this gap. With a save's last character cut off, every machine, time and medal was gone, and the page said nothing. The old text stays in the browser as `sinkhole.progress.unread`, where a player won't find it.
2. **Is Undo meant to stop at 1,000 steps?** After Start over and 1,000 presses of the slider's arrow keys, Undo couldn't get back to the old machine. The Start over question says "Undo can bring it back until the page is reloaded", and README.md gives no limit.
3. **Should a best time that no machine makes stand for good?** README.md says that it stays. A save with "Monday 07:00" in First Light shows gold and has no button. No run can equal it, so no later machine would be kept, and the page can't clear it. Today that takes an edited save, but retuning a number could do it to anyone.
4. **May "Hottest" round up to the melting point on a day that's "too cool"?** In Great Deep, link a stout soft piston on Floor, 3 right to a ratchet of 5 teeth. Tuesday says "Hottest 28 °C", "Melts 20–28 °C" and "Its wax never fully melted". It got to 27.97 °C.
5. **Should a reload keep a tab in its own cave?** With one tab in First Light, go to Ore Pit in another, and reload the first. It opens Ore Pit. Nothing is lost.
