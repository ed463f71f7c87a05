# The Sinkhole Sun Engine

This is a puzzle game in a web page. One patch of sunlight crosses the floor of a sinkhole each day. You set wax pistons in its path, and link their slow strokes to lift a bucket out within a week. There are six caves, and each gives a gold medal for finishing early.

## Starting it

The game is written in Stet, whose pages are experimental, and has been tried only in Chromium. You need Stet, and Node 22.15 or later. Run this in the project's folder, and open the address that it prints:

    stet run --watch

## How to play

Sunlight melts a **piston's** wax, which pushes its rod out. A **ratchet** that's linked to it lifts the bucket by 10 cm a tooth, and more teeth to a stroke make a heavier load. A **shade** is a parasol that opens or folds with the rod. A **latch** holds the shades until each end of the stroke, so a piston can shade itself, cool and fire several times a day.

Choose a part in the workshop, and click a peg to place it. Drag a part to move it, or click it to tune it. With **Link**, drag from a piston to a ratchet, a shade or a latch. Linked parts move as one, so their pushes add up, and so do their loads. The book button lists the keys.

A week takes a minute to run, and you can slow it, hurry it or scrub through it. The traces under the picture then show each piston's temperature and light, and mark the days when something went wrong. Click a day's name to see it close up, or tick **Clear skies** and run again to see what the cloud cost.

### Your first gold

A fresh page opens in First Light, whose machine is too slow to win.

1. Click the piston, which is on the floor to the left of the bucket. In its panel, click **Beeswax**.
2. Click the ratchet, which is the wheel numbered 1 under the floor. Drag its slider to 5 teeth.
3. In the workshop, click **Piston**, and then the circled peg between the first piston and the bucket. The panel says "Piston 2 Floor, 1 left". Click **Beeswax**.
4. In the workshop, click **Ratchet**, and then the circled peg right under the new piston. Drag its slider to 5 teeth.
5. Beside "Linked to", tick **Piston 2**. The panel says "Push 78 N, load 72 N."
6. Click **Run the week**, and then watch or click **Skip to the end**.

The card says "Your time is Thursday 10:50. That wins gold."

## What's proved, and what's only tested

A run is worked out as a record of every minute, and the page shows that record. For every machine and cave, it's proved that a piston warms by the light that reaches it, and moves only if it can overcome its load. It's also proved that ratchets advance by whole teeth and never slip back, and that the bucket's height matches the teeth gained. Other proofs show that each day gets the right marks and strokes, that its teeth and its shares of the light add up, and that a win never makes a best time worse.

The game's numbers, such as how fast wax warms, are only tested. So is nearly all of the page: that it runs the right machine, what it draws and says, the mouse and touch, Undo and saving. Touch has never been tried on a real screen. [The proofs in detail](#the-proofs-in-detail) gives each rule's exact reach.

## Rules and limits

### Light and wax

- Pistons, shades, latches and the bucket cast shadows. Rods, ropes, scaffolding and plants don't.
- A part shades only lower tiers, even if its parasol is drawn over a neighbor.
- Wax starts at the air's temperature, so in Warm Grotto soft wax makes one stroke without any sun.
- A rod that the bucket's shadow has cooled may draw back, push again and lift the bucket.

### Building and Undo

- Any change to the machine ends the week, and so does taking up Link or a new part. The next run starts from Monday.
- A tool becomes Move when any change leaves it no spares.
- Each cave has its own Undo and Redo, which keep its last 1,000 steps until the page is reloaded.
- A drag of the teeth slider is one step of Undo, or none if it ends where it began. Each press of an arrow key is a step.
- Start over asks first, unless the machine is already the cave's own. Two machines are the same if they have the same parts and links, in whatever order those were added.

### Touch

- One finger scrolls the page from anywhere but a part. From a part, it drags that part or its cable, even if a loose cable was in the hand.
- Zooming or scrolling never changes the machine, whatever is in the hand. So on the picture, a finger or a pen changes it only as it lifts, and a tap that stops a flicked page does nothing. The teeth slider waits for a tap or a sideways drag. If a second finger makes that drag a pinch, the slider goes back, though the week has ended.
- Chromium doesn't zoom from a slider.

### Best times

- A time counts once its week has been watched or skipped to the end.
- The machine that set a best time is kept with it, and only a better time replaces it. **Bring back my best** is an ordinary change, which can be undone. The button is disabled while that machine is in the cave.
- A time stays even if it has no machine that can be read, fits the kit and makes that very time, as in an older save. There's then no button until a run equals or beats it.

### Saves and other windows

- The browser keeps each cave's machine and best, the sound's setting and the cave that was last visited in any window. A reload opens that cave.
- A change in another window replaces that cave's machine here, and clears just that cave's Undo and Redo. If the cave is on show, its week ends. Work in one cave never undoes a change or a win in another, and tinkering never undoes a win. But if two windows change the same cave at the same moment, or win it with different machines, either may stand.
- A save from an older page opens with everything in it. If such a page is still open, its sooner times count here too, and so do its changes to a machine until this page has changed that one.
- A saved machine that can't be read, or doesn't fit its kit, gives way to the cave's own, and a time that can't be read is dropped. The rest is kept, unless it's in an older page's save that isn't JSON at all.

### The picture and the week's card

- Nights pass five times as fast as days, in the picture and in the traces.
- The card that ends the week is beside the picture, or under it in a narrow window, where the page scrolls to it if it has to. In a short window it can cover the control that has the keyboard's focus.
- Clicking a part in the picture, pressing Enter on one, or selecting one by its name puts the card away and leaves the week on show. It's back when the clock next comes to the week's end.
- Selecting a part, or letting go of it, leaves the picture where it is. On a scrolled page that can leave a gap at the foot, until you scroll back. In a narrow window that's scrolled right past the picture, what's in view stays put instead.
- If the browser's graphics restart, the picture is drawn again as soon as it's given back, and nothing is lost.
- High-contrast themes aren't supported.

### The traces

A day runs from one dawn (06:00) to the next, and includes both. Its strokes, marks and teeth appear once it has been watched.

A **stroke** is counted each time the rod goes from home to all the way out within one day. It has to come right home before it can make another. A rod that gets only part of the way hasn't fired, even if it gains teeth. The **Teeth** row has every tooth that the day gained, even one from no counted stroke. A tooth gained at exactly 06:00 belongs to the day that's ending.

| Mark | A piston's day gets it exactly when |
|-|-|
| fired late | Its rod got all the way out that day, but by two hours after the beam came, it hadn't yet been all the way out, and its own wax hadn't yet been fully molten. |
| never cooled | At the dawn that ends the day, its rod isn't home and its wax is at least 1% molten. |
| shaded | Shadows of parts or the bucket took over 30% of the light that it would have had that day. Light lost to cloud doesn't count. |
| stalled | Its rod was never all the way out that day, though its wax was fully molten at some time. |
| too cool | Its rod was never all the way out that day, and its wax was never fully molten. |

- The beam comes in the first minute that any light would reach the piston, if no part or bucket were in the way.
- In a team, a piston whose own wax melted in time isn't blamed for a slow partner.
- A day has at most one of "fired late", "stalled" and "too cool". The other two marks can go with any of them.
- A day that's cut short by the bucket coming out has its strokes counted, and gets no marks.
- A mark's advice appears only when some day on show has that mark. The advice for "stalled" gives both causes, each with its cure: too much load, or wax that cooled before the rod was out. Where the kit has a latch, it adds that a latch makes a piston's own shade wait.

### One day close up

Once a day has been watched, its name opens a close-up in place of the week, and **Whole week** goes back. Neither touches the machine, the clock, the playing or the picture's place. A day that never began can't be opened, and if the bucket comes out at exactly 06:00, the next day never began. While you tinker, the close-up stays as "Last run", and describes the machine that ran. A new run closes it, as does whatever clears the traces.

It gives each ratchet's teeth, and the bucket's height at the day's start and end. Each piston has a chart, its marks, when the beam came, when each counted stroke got fully out, its hottest temperature and its shares of the light.

- The chart of a day that's cut short is blank after the bucket came out. The playhead shows only while the clock is in that day.
- Temperatures are rounded to a whole degree, so "Hottest" can read as the melting point on a day that's "too cool".
- A part's name selects whatever part has that name now, or nothing if it has been removed.
- The shares are of the light that the piston would have had with no part or bucket in the way, so cloud doesn't count. If the beam never came, there are none.
- A minute's lost light is split equally among the piston's shaded eighths. Each eighth's loss goes to the highest thing in its way, and among things equally high, to the one whose middle is furthest left.
- Shares are rounded down to whole percents. The leftover points go, one each, to the shadows with the largest fractions, and never to Received. A shadow with 0% is left out.
- Received comes first, and then the shadows, largest first. Ties, for a leftover point or a place in the list, go to the bucket, the pistons, the shades and then the latches, each kind by its number.
- A shade is "its own" if any chain of links joins it to the piston.

### Clear skies

- While the box is ticked, the cave on show has its own air, bucket, goal and kit, but no cloud in a run, in the picture or in the sun's preview.
- Ticking or unticking it ends the week. It leaves the machine, the tool and the selected part alone, and isn't a step of Undo.
- The traces, the days' names and an open close-up keep the weather that their run had. With no run, the names follow the box. After a run with no cloud, the traces and the card say "Under clear skies".
- A week under clear skies sets no best time, wins no medal and keeps no machine, even if the bucket is out before any cloud was due. Its card gives the time, and says that it doesn't count.
- The box isn't saved, and belongs to one window. Only going to another cave or reloading unticks it for you, so untick it yourself to see your best machine make its time.

## The proofs in detail

All but one of the proofs are of the code in site/src/rules/, which uses whole numbers only. The first four rules are the spec's, and laws.stet states them. A proof says that an answer is right, and not that the code never crashes. What's said of links, and of changing one part, assumes that parts' names differ. It's proved that building never repeats a name, and that a machine with a repeated one doesn't fit its kit.

**A piston warms according to the light that actually reaches it.**
- Proved: its recorded light is what gets past the bucket and the parts, as they stood a minute before. It gets an eighth of the sun's light for each eighth of it whose middle can see the sun. Another obstacle, or a wider one, never adds light.
- Proved: its wax starts at the air's temperature. Each minute it moves toward a temperature that's set by that light, at least until it's within a degree, and never past it. In any one minute, more light never leaves it cooler. With no light it doesn't rise, if it's at least as warm as the air.
- Proved: the sun shines just between dawn and dusk, while its beam moves only to the right. There's cloud just from noon on a cloudy day, and it never moves or brightens the beam.
- Only tested: how fast wax warms, the parts' sizes and the pegs' places, the sun's exact angle and strength, and how much of it cloud takes.

**It moves only if it can overcome its load.**
- Proved: parts move as one group exactly when a chain of links joins them, apart from what a latch holds. A stroke has 24 steps. Each minute a group takes one, out or home, exactly when there's room and its net thrust exceeds its load. The load is 1 N for each part. On the way out, each tooth that a ratchet is set to adds 1 N for each kilogram of the bucket.
- Proved: no ratchet gains a tooth unless that thrust exceeds the bucket's load on it. Solid wax never pushes, and warmer wax never pushes less. If the push that the workshop gives for a group exceeds its load, it goes on out for as long as all its wax is molten.
- Proved: a latch is thrown only by the rod getting all the way out, and let go only by its getting home. It holds just its own group's shades, which stay still unless the rod is within three steps of an end.
- Only tested: how hard each wax and each spring pushes.

**Ratchets advance by whole teeth and never slip back.**
- Proved: each minute, a ratchet keeps its teeth, or gains one as its lever goes out past the edge of a tooth. The bucket never sinks during a week.
- Proved of a ratchet on its own: it gains a tooth exactly when its lever gets a whole tooth beyond its catch. A stroke from home to fully out, without turning back, gains just the teeth that it's set to. A lever that trembles within less than a tooth gains one at most.
- Only tested: that a whole week's record has every tooth that's due.

**The bucket's height always matches the teeth gained.**
- Proved: at every minute, the height is 10 cm for each of the ratchets' teeth. A week starts with none, and ends in the first minute that the bucket is out, or else when Sunday does.
- Proved: each day's heights are the record's, and its teeth make just that difference and are the sum of its ratchets'. The days' teeth add up to the week's.
- Only tested: that a day gives each ratchet its own teeth, and leaves none out.

**A day's report and close-up are true to the record.**
- Proved: a piston has a report for each day that was begun, with that day's strokes and just the marks that "The traces" calls for. No day is "fired late" unless the rod got all the way out, and none is "stalled" or "too cool" if it did.
- Proved: the minute that the beam came, the minutes in which the strokes got fully out, and the hottest temperature.
- Only tested: the marks' order and advice, the charts, how figures are written, and when a day's report and close-up appear.

**A piston's shares add up to 100%, and name only things that really shaded it.**
- Proved: a day has shares exactly when the beam came. They add up to 100, no shadow has 0%, and the shadows are largest first. Each thing that's named stood between the sun and an eighth of the piston in some minute when it lost light.
- Proved: Received is the day's recorded light, as a share of what it would have had, rounded down. A whole day is marked "shaded" exactly when that's under 70%.
- Proved of two steps, each on its own: a shaded eighth's light goes to the highest thing in its way, and then the furthest left, and rounding moves a listed share by less than a point.
- Only tested: that each shadow's percent is right, including leftover points and ties, and which shade is "its own".

**Under clear skies, no piston loses any light to cloud.**
- Proved: each piston then gets all of a cloudless sun's light that passes the bucket and the parts. The air, the bucket's weight and the goal are always the cave's own, and without clear skies, so is the cloud.
- Only tested: that the run and the picture follow the box, what unticks it, and that the traces show the weather that their run had.

**A machine stays within its cave's kit.**
- Proved: no two parts share a peg. Placing, moving, tuning, linking or removing a part keeps a machine within its kit, and changes nothing if it's refused. Moving or tuning a part changes just its peg or its settings. Removing one takes its links, and leaves every other part.
- Checked at run time: that a saved machine fits its kit.
- Only tested: what counts as fitting the kit, that a fair change is accepted, and which change a click or a drag asks for.

**A cave's kept machine makes that cave's best time.**
- Checked at run time: a kept machine is given a week's run before it's offered. That check is proved to pass just the machines that fit the kit and make that very time.
- Proved: a week earns a time exactly when it had the cave's own weather and got the bucket out.
- Proved: after a win, the best time is the sooner of the old and the new, and is never paired with another run's machine. If the kept machine passes the check, only a better time replaces it, and otherwise an equal time does too. Of a cave's best and an older save's, the sooner is taken, with its own machine.
- Only tested: medals, that the page saves just those times and brings back that machine, and that no win is lost to another window.

**Start over asks first.**
- Proved: the code that starts over runs only after a question has been answered with yes. This is the one proof about the page, and Stet's proofs of pages are experimental.
- Only tested: that the button uses that code, and that cancelling changes nothing.

### How the rest is tested

- A plain model, rules/model.tests, is compared with the record at every minute, for each cave's first and gold machines and for random ones. It has its own copy of every number, so retune a number there too.
- Each cave can be won for gold, and won by following its hint (rules/caves.tests has spoilers).
- Page tests read back figures, traces and pixels. After each event, they check that the week on show is that of the machine and the weather on show, that the tool has spares, and that the open day has been watched.
- Two windows tune, drag, undo and start over at random, to check that Undo and Redo only bring back a machine of the cave on show. They also win and tinker in all six caves at once, with the saves arriving in both orders.
- Chromium's emulated fingers swipe and pinch from each kind of place, with each thing in the hand. No pen has been tried.
- Nothing checks how the sound sounds, or how the winch, the ratchets' levers, the latches and the cables are drawn.

## The code

    stet prove
    stet test --scripts    # This needs Chromium.

| In site/src/ | |
|-|-|
| rules/ | Light, wax, linkages, the week's record, what's read from each day, the caves and best times, with no vars or views |
| rules/proofs/ | The lemmas behind the longer proofs |
| state/ | Each cave's design and its Undo, the hand that edits it, touch, playback and saving |
| drawing/ | The canvas's picture, and the traces' lines |
| views/ | The markup and its styles |

The page's tests are at the top of site/src/, filed by subject. They share the steps in driver.tests, the machines in machines.tests and the saved texts in saves.tests. The scripts in test/ drive Chromium itself, for what a page test can't do: a graphics restart, a real zoom, a flick and the middle button.

It uses Stet's look, icons, tabs, dialog, toasts, tooltips, shortcuts and extra/undo. It leaves these:

- extra/data_table, since the traces are charts on one time axis, and have no cells to sort or filter. A close-up's shares are a few bars in a fixed order.
- tabs for the days' names, since they head the traces' columns, and the whole week has no column to be its tab.
- extra/zoomable, since its dragging and arrow keys would compete with moving parts.
- extra/sortable, since parts go on pegs, and aren't put in order.
- extra/panes, since the picture has a fixed shape, and the page scrolls as a whole.
