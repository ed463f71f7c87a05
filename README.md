# The Sinkhole Sun Engine

A puzzle in a web page. One patch of sunlight crosses the floor of a sinkhole each day. Set wax pistons in its path, and link their slow strokes to lift a bucket out within a week. There are six caves, each with its own trouble and a gold medal for finishing early.

It's written in Stet, whose pages are experimental. It has been tried only in Chromium.

    stet run --watch    # serves the page, and prints its address
    stet test --scripts # needs Node 22.15 or later, and Chromium
    stet prove

## How to play

1. Choose a part in the workshop, and click a peg. Drag a part to move it, or click it to tune it.
2. With **Link**, drag from a piston to a ratchet, a shade or a latch. Linked parts move as one, so their pushes add up, and so do their loads.
3. **Run the week.** It takes a minute, and you can slow it, hurry it or scrub through it.
4. Read the traces. They show each piston's temperature and light, and mark the days when it fired late, never cooled, was shaded, stalled or stayed too cool.
5. Click a day's name to see that day close up, with its teeth and what took the light.
6. Tick **Clear skies** and run it again, to see what the cloud cost.

A ratchet lifts the bucket by 10 cm a tooth. A shade is a parasol that opens or folds with the rod. A latch holds the shades until each end of the stroke, so a piston can shade itself, cool and fire several times a day. The book button lists the keys. Machines and best times are kept in the browser.

Some things that you might not expect:

- Any change to the machine ends the week, even one in another tab, and so does taking up Link or a new part. The next run starts from Monday.
- Each cave keeps its own Undo and Redo until the page is reloaded. A change in another tab clears just that cave's, whether or not it's on show.
- Work in one cave never undoes a change or a win in another, and tinkering never undoes a win, whatever other windows are open. If two windows change the same cave's machine at the same moment, either change may stand.
- A save from an older page opens with everything in it. If such a page is still open, its sooner times count here too, but its changes to a cave's machine don't, once this page has changed that machine.
- A drag of the teeth slider is one step of Undo, or none if it ends where it began. Each press of an arrow key is a step.
- One finger scrolls the page from anywhere but a part, whatever is in the hand. From a part, it drags that part or its cable.
- A pinch or a scroll only zooms or scrolls, whatever is in the hand. So on the picture, a finger or a pen changes the machine only as it lifts, and a tap that stops a flicked page does nothing. Its drag from a part always starts with that part, even if a loose cable was in the hand.
- A finger sets the teeth slider by a tap or a sideways drag. If a second finger makes that a pinch, the slider goes back, though the week has ended. Chromium doesn't zoom from a slider.
- A tool becomes Move when any change leaves it no spares.
- Start over asks first, unless the machine is already the cave's own. Two machines are the same if they have the same parts and links, in whatever order those were added.
- The machine that set a best time is kept with it, and only a better time replaces it. **Bring back my best** is an ordinary change, which can be undone. The button is disabled while that machine is in the cave.
- If a time has no machine that can be read, fits the kit and makes that very time, as in an older save, the time stays. There's then no button until a run equals or beats it.
- The card that ends the week is beside the picture, or under it in a narrow window, where the page scrolls to it if it has to. Clicking a part in the picture, pressing Enter on one, or selecting one by its name anywhere on the page puts the card away and leaves the week on show. It's back when the clock next comes to the week's end.
- Selecting a part, or letting go of it, leaves the picture where it is. On a scrolled page that can leave a gap at the foot, until you scroll back. In a narrow window that's scrolled right past the picture, what's in view stays put instead.
- If the browser's graphics restart, the picture is drawn again as soon as it's given back. The machine, the clock and Undo stay as they were.
- Nights pass five times as fast as days, in the picture and in the traces.
- Pistons, shades, latches and the bucket cast shadows. Rods, ropes, scaffolding and plants don't.
- Warm air alone may lift the bucket. Wax starts at the air's temperature, so in Warm Grotto soft wax makes one stroke without any sun.
- A rod that the bucket's shadow has cooled may draw back, push again and lift the bucket. If it didn't come right home, those teeth belong to no counted stroke.

## Limits

- Undo keeps a cave's last 1,000 steps.
- Temperatures are shown rounded to a whole degree, so "Hottest" can read as the melting point on a day that's "too cool".
- A reload opens the cave that was last visited in any tab.
- A part shades only lower tiers. A parasol that's drawn over its neighbor on the same tier takes none of its light.
- In a short window, the week's card can cover the control that has the keyboard's focus.
- High-contrast themes aren't supported.

## Reading the traces

A day runs from one dawn (06:00) to the next, and includes both. Its strokes, marks and teeth appear once it has been watched. A mark's advice appears under the traces only when some day on show has that mark.

The **Teeth** row has every tooth that the day gained, even one from no counted stroke. A tooth gained at exactly 06:00 belongs to the day that's ending.

A **stroke** is counted each time the rod goes from home to all the way out within one day. It has to come right home before it can make another. A rod that gets only part of the way makes no stroke and hasn't fired, even if it gains teeth.

| Mark | A piston's day gets it exactly when |
|-|-|
| fired late | Its rod got all the way out that day, but by two hours after the beam came, it hadn't yet been all the way out, and its own wax hadn't yet been fully molten. |
| never cooled | At the dawn that ends the day, its rod isn't home and its wax is at least 1% molten. |
| shaded | Shadows of parts or the bucket took over 30% of the light that it would have had that day. Light lost to cloud doesn't count. |
| stalled | Its rod was never all the way out that day, though its wax was fully molten at some time. |
| too cool | Its rod was never all the way out that day, and its wax was never fully molten. |

- The beam comes in the first minute that any light would reach the piston, if no part or bucket were in the way.
- In a team, a piston whose own wax melted in time isn't blamed for a slow partner.
- A day has at most one of "fired late", "stalled" and "too cool". The other two marks can go with any of them.
- The advice for "stalled" gives both causes, each with its cure, and doesn't say which it was: too much load, or wax that cooled before the rod was out. In a cave whose kit has a latch, it adds that a latch makes a piston's own shade wait.
- A day that's cut short by the bucket coming out has its strokes counted, and gets no marks.

## One day close up

Once a day has been watched, its name opens a close-up in place of the week, and **Whole week** goes back. Neither touches the machine, the clock, the playing or the picture's place. A day that never began can't be opened, and if the bucket comes out at exactly 06:00, the next day never began. While you tinker, the close-up stays as "Last run", and describes the machine that ran. A new run closes it, as does whatever clears the traces.

It gives each ratchet's teeth, and the bucket's height at the day's start and end. Each piston has a chart, its marks, when the beam came, when each counted stroke got fully out, its hottest temperature and where its light went. A day that's cut short runs until the bucket came out, and the rest of its chart is blank. The playhead shows only while the clock is in that day.

The shares are of the light that the piston would have had that day with no part or bucket in the way, so cloud doesn't count. If the beam never came, there are none.

- A minute's lost light is split equally among the piston's shaded eighths. Each eighth's loss goes to the highest thing in its way, and among things equally high, to the one whose middle is furthest left.
- Shares are rounded down to whole percents. The leftover points go, one each, to the shadows with the largest fractions, and never to Received. A shadow with 0% is left out.
- Received comes first, and then the shadows, largest percent first.
- **Ties,** for a leftover point or for a place in the list, go in this order: the bucket, the pistons, the shades and then the latches, each kind by its number.
- A shade is "its own" if any chain of links joins it to the piston, with or without a latch.
- A part's name selects whatever part has that name now, or nothing if it has been removed.

## Clear skies

While **Clear skies** is ticked, the cave on show has no cloud on any day, in a run, in the picture or in the sun's preview. Its air, bucket, goal and kit stay as they are.

- Ticking or unticking it ends the week. It leaves the machine, the tool and the selected part alone, and isn't a step of Undo.
- The traces, the days' names and an open close-up keep the weather that their run had. With no run, the names follow the box. After a run with no cloud, the traces and the week's card say "Under clear skies".
- **A week under clear skies sets no best time, wins no medal and keeps no machine,** even if the bucket is out before any cloud was due. Its card gives the time, and says that it doesn't count. Best times belong to the cave's own weather.
- The box isn't saved, and belongs to one tab. Going to another cave or reloading unticks it, and nothing else does: not Undo, Start over or a change in another tab. Nor does **Bring back my best**, so untick it to see that machine make its time.

## The rules, and what's proved

A run is worked out as a record of every minute, and the page shows that record. The first four rules below are the spec's, and rules/laws.stet states them for every machine, cave and minute.

All but one of the proofs are of the code in site/src/rules/, which uses whole numbers only. They leave out three things:

- **The page.** That it runs the right machine, and shows and saves the answers correctly, is only tested.
- **Crashes.** A proof says that an answer is right, and not that the code always gives one.
- **Two parts with one name.** What's said of links, and of changing one part, assumes that names differ. It's proved that building never repeats a name, and that a machine with a repeated one doesn't fit its kit.

**A piston warms according to the light that actually reaches it.**
- Proved: its recorded light is what gets past the bucket and the machine's parts, as they stood a minute before. It gets an eighth of the sun's light for each eighth of it whose middle can see the sun.
- Proved: it gets nothing when it's outside the beam or wholly in one thing's shadow, and everything when it's wholly in the beam with nothing in the way. Another obstacle, or a wider one, never adds light.
- Proved: its wax starts at the air's temperature. Each minute it moves toward a temperature that's set by that light, at least until it's within a degree, and never past it. In any one minute, more light never leaves it cooler. With no light it doesn't rise, if it's at least as warm as the air.
- Proved: the sun shines just between dawn and dusk, while its beam moves only to the right. There's cloud just from noon on a cloudy day, and it never moves or brightens the beam.
- Only tested: how fast wax warms, the parts' sizes and the pegs' places, the sun's exact angle and strength, and how much of it cloud takes.

**It moves only if it can overcome its load.**
- Proved: linked parts move as one, apart from what a latch holds. A stroke has 24 steps. Each minute they take one, out or home, exactly when there's room and their net thrust exceeds their load. The load is 1 N for each part. On the way out, each tooth that a ratchet is set to adds 1 N for each kilogram of the bucket.
- Proved: no ratchet gains a tooth unless that thrust exceeds the bucket's load on it. Solid wax never pushes, and warmer wax never pushes less. If the push that the workshop gives for a group exceeds its load, it goes on out for as long as all its wax is molten.
- Proved: each part is in just one group. Two parts share a group exactly when a chain of links joins them.
- Proved: a latch is thrown only by the rod getting all the way out, and let go only by its getting home. It holds just its own group's shades, and they stay still unless the rod is within three steps of an end.
- Only tested: how hard each wax and each spring pushes.

**Ratchets advance by whole teeth and never slip back.**
- Proved: each minute, each ratchet's recorded teeth stay as they are, or go up by one as its lever goes out past the edge of a tooth. The bucket never sinks during a week.
- Proved of a ratchet on its own: it gains a tooth exactly when its lever gets a whole tooth beyond its catch. A stroke from home to fully out, without turning back, gains just the teeth that it's set to. A lever that trembles within less than a tooth gains one at most.
- Only tested: that a whole week's record has every tooth that's due.

**The bucket's height always matches the teeth gained.**
- Proved: at every recorded minute, the ratchets' teeth add up to the total, and the height is 10 cm for each. A week starts with none, and ends in the first minute that the bucket is out, or else when Sunday does.

**A day gets just the marks that it's due, and a piston that didn't fire is never marked "fired late".**
- Proved: a piston has a report for each day that was begun. It has that day's count of strokes, and just the marks that "Reading the traces" calls for, or none if the day was cut short.
- Proved: no day's report has "fired late" unless the week's record has that piston's rod all the way out that day, and none has "stalled" or "too cool" if it does. No report has "fired late" together with either of those.
- Only tested: the order of a day's marks, when its report and advice appear, what the advice says, and the traces' lines.

**A piston's shares add up to exactly 100%, and name only things that really stood between it and the sun that day.**
- Proved: a day has shares exactly when the beam came. They add up to 100, no shadow has 0%, and the shadows are largest first.
- Proved: in some minute of that day the piston lost light, while the thing that's named, as it stood a minute before, was between the sun and an eighth of it that was in the beam.
- Proved of two steps, each on its own: a shaded eighth's light goes to the highest thing in its way, and then the furthest left, and rounding moves a listed share by less than a point.
- Only tested: that each shadow's percent is right, including the equal split, who gets a leftover point, and ties. Which shade is "its own" is tested by examples.

**A whole day is marked "shaded" exactly when its Received is under 70%.**
- Proved, for every piston and whole day. Received is proved to be the day's recorded light, as a share of what it would have had with nothing in the way, rounded down.

**The days' teeth add up to the teeth that lifted the bucket, at 10 cm each.**
- Proved: each day that was begun has its teeth, and at 10 cm each they add up to the bucket's last height. A day's heights are the record's at its two dawns, or at the week's end. Its teeth make just that difference, and are the sum of its ratchets'.
- Only tested: that each ratchet is given its own teeth, and that none is left out.

**A close-up's times and temperature are the record's.**
- Proved: the minute that the beam came, the minutes in which the counted strokes got fully out, and the hottest temperature.
- Only tested: how they're written and rounded, the chart and its labels, and when a day can be opened or is closed.

**Under clear skies, no piston loses any light to cloud, and with the box unticked a week is just what it would be with no box.**
- Proved: in a week under clear skies, no minute has cloud, and each piston's recorded light is all of a cloudless sun's that gets past the bucket and the parts. The air, the bucket's weight and the goal are the cave's own.
- Proved: without clear skies, the air, bucket, goal and cloud are just the cave's own.
- Only tested: that the run and the picture follow the box, and what ticks and unticks it.

**The traces always show the weather that their run had.**
- Only tested, by examples, and by ticking the box, running weeks, visiting caves and reloading at random. That covers the days' names, the light lost to cloud and "Under clear skies".

**A machine stays within its cave's kit.**
- Proved: no two parts share a peg. Placing, moving, tuning, linking or removing a part keeps a machine within its kit, and changes nothing if it's refused. A part that's removed takes its links with it.
- Proved: moving or tuning a part changes just its peg or its settings, and removing one leaves every other part.
- Checked at run time: a saved machine that can't be read, or doesn't fit its kit, gives way to the cave's own. The other machines and the best times are kept, unless they're in an older page's save whose text isn't JSON at all.
- Only tested: what counts as fitting the kit, that a fair change is accepted, and which change a click or a drag asks for.

**A cave's kept machine, brought back and run in that cave's own weather, lifts the bucket out at exactly that cave's best time, even with two tabs open.**
- Checked at run time: a kept machine is given a week's run before it's offered. That check is proved to pass just the machines that fit the kit and make that very time. So if the game's numbers are retuned, an old time stays, but loses its button if its machine no longer makes it.
- Proved: after a win, the best time is the sooner of the old and the new, and is never paired with another run's machine. If the kept machine passes the check, only a better time replaces it. If it doesn't, an equal time does too.
- Proved: a week earns a time exactly when it had the cave's own weather and got the bucket out. So whatever the box says, a machine that fits the kit earns no time that it wouldn't make in that weather.
- Only tested: that the page saves just those times, that it saves and brings back that machine, and when the button shows or is disabled. A time is saved only once the week has been watched or skipped to its end.

**A win that the card says counts is never lost to another window's tinkering, or to its win in another cave.**
- Only tested, by winning and tinkering in all six caves from the same start, and having the saves arrive in both orders. Each cave's machine and each cave's best are saved apart, so no such save touches another.
- Proved: of a cave's best and the one in an older page's save, the sooner is taken, with its own machine. Reading the two is only tested.
- Not covered: two different machines winning the same cave in the same instant, when either win may stand. A change of machine ends the other window's week as soon as it's heard.

**Zooming or scrolling never changes the machine.**
- Only tested, by swiping and pinching from each kind of place in the picture with a tool, a part or a loose cable in the hand, and from the teeth slider. So is that one finger scrolls from anywhere but a part, and that a drag doesn't scroll.
- The fingers are Chromium's emulated ones. Nothing has been tried on a real touch screen, or with a pen.

**Undo and Redo only ever bring back a machine of the cave on show.**
- Only tested, by having two tabs visit caves, tune, drag, undo, redo and start over at random.

**Start over asks first.**
- Proved: the code that starts over runs only after a question has been answered with yes. This is the one proof about the page, and Stet's proofs of pages are experimental.
- Only tested: that the button uses that code, that cancelling changes nothing, and that Undo brings the machine back.

What the proofs leave open about a week is tested against a plain model, rules/model.tests, which has its own copy of every number. It's compared with the record at every minute, for each cave's first and gold machines, and for random ones with teams, scaffolds and latches. So to retune a number, change it there too.

The screen is tested by page tests that read back figures, traces and the canvas's pixels. After each event, they check that the week on show is that of the machine, the cave and the weather on show, that the tool in the hand has spares, and that the open day has been watched.

These are only tested too:

- Saving and medals.
- That each cave can be won for gold, and won by following its hint (site/src/rules/caves.tests has spoilers).
- That the picture comes back whole after the graphics restart, by a script in test/ that ends Chromium's GPU process.
- Where the week's card goes and when it's put away, that the picture stays put, and how far each ratchet's wheel is turned.

Nothing checks how the sound sounds, or how the winch, the ratchets' levers, the latches and the cables are drawn.

## The code

| In site/src/ | |
|-|-|
| rules/ | Light, wax, linkages, the week's record, each day's marks, teeth and shares, the caves and best times, with no vars or views |
| rules/proofs/ | The lemmas behind the longer proofs |
| state/ | Each cave's design and its Undo, the hand that edits it, fingers, playback and saving |
| drawing/ | The canvas's picture, and the traces' lines |
| views/ | The markup and its styles |

The scripts in test/ drive Chromium itself, for what a page test can't do: a graphics restart, a real zoom and a flick.

It uses Stet's look, icons, tabs, dialog, toasts, tooltips, shortcuts and extra/undo. It leaves these:

- extra/data_table, since the traces are charts on one time axis, and have no cells to sort or filter. A close-up's shares are a few bars in a fixed order.
- tabs for the days' names, since they head the traces' columns, and the whole week has no column to be its tab.
- extra/zoomable, since its dragging and arrow keys would compete with moving parts.
- extra/sortable, since parts go on pegs, and aren't put in order.
- extra/panes, since the picture has a fixed shape, and the page scrolls as a whole.
