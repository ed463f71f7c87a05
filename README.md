# The Sinkhole Sun Engine

A puzzle in a web page. One patch of sunlight crosses the floor of a sinkhole each day. Set wax pistons in its path, and link their slow strokes to lift a bucket out within a week. There are six caves, each with its own trouble and a gold medal for finishing early.

It's written in Stet, whose pages are experimental. It has been tried only in Chromium.

    stet run --watch    # serves the page, and prints its address
    stet test           # needs Node 22.15 or later, and Chromium
    stet prove

## How to play

1. Choose a part in the workshop, and click a peg. Drag a part to move it, or click it to tune it.
2. With **Link**, drag from a piston to a ratchet, a shade or a latch. Linked parts move as one, so their pushes add up, and so do their loads.
3. **Run the week.** It takes a minute, and you can slow it, hurry it or scrub through it.
4. Read the traces. They show each piston's temperature and light, and mark the days when it fired late, never cooled, was shaded, stalled or stayed too cool.

A ratchet lifts the bucket by 10 cm a tooth. A shade is a parasol that opens or folds with the rod. A latch holds the shades until each end of the stroke, so a piston can shade itself, cool and fire several times a day. The book button lists the keys. Machines and best times are kept in the browser.

Some things that you might not expect:

- Any change to the machine ends the week, and the next run starts from Monday. So does a change in another tab, which also clears Undo.
- Nights pass five times as fast as days, in the picture and in the traces.
- Pistons, shades, latches and the bucket cast shadows. Rods, ropes, scaffolding and plants don't.
- Wax starts at the air's temperature, so in the warm cave soft wax makes one stroke without any sun.

## Reading the traces

A day runs from one dawn (06:00) to the next, and includes both. Its strokes and marks appear once it has been watched. A mark's advice appears under the traces only when some day on show has that mark.

A **stroke** is counted each time the rod goes from home to all the way out within one day. It has to come right home before it can make another. A rod that gets only part of the way makes no stroke and hasn't fired, even if it gains teeth.

| Mark | A piston's day gets it exactly when |
|-|-|
| fired late | Its rod got all the way out that day, but by two hours after the beam came, it hadn't yet been all the way out, and its own wax hadn't yet been fully molten. |
| never cooled | At the dawn that ends the day, its rod isn't home and its wax is at least 1% molten. |
| shaded | Shadows of parts or the bucket took over 30% of the light that it would have had that day. Light lost to cloud doesn't count. |
| stalled | Its rod was never all the way out that day, though its wax was fully molten at some time. |
| too cool | Its rod was never all the way out that day, and its wax was never fully molten. |

- The beam comes in the first minute that any light would reach the piston, if no part or bucket were in the way.
- In a team, a piston whose own wax melted in time isn't blamed for a slow partner.
- A day has at most one of "fired late", "stalled" and "too cool". The other two marks can go with any of them.
- A day that's cut short by the bucket coming out has its strokes counted, and gets no marks.

## The rules, and what's proved

The rules are in site/src/rules/, and use whole numbers only. The proofs are about calls that return, and don't rule out a panic.

**A piston warms according to the light that actually reaches it.**
- Proved: each minute, its wax moves toward a temperature that's set by that light, at least until it's within a degree, and never past it. More light never leaves it cooler. With no light it doesn't rise, if it's at least as warm as the air.
- Proved: it gets nothing when it's outside the beam or wholly in one thing's shadow, and everything when it's wholly in the beam with nothing in the way. Every part and the bucket are among the things that cast shadows.
- Only tested: the amount of light in a partial shadow, the parts' sizes, the sun's path and the clouds.

**It moves only if it can overcome its load.**
- Proved: linked parts take one step, out or home, exactly when there's room and their net thrust exceeds their load. No ratchet gains a tooth unless that thrust exceeds the bucket's load on it. Solid wax never pushes.
- Only tested: the sizes of the forces, which parts count as linked, and the latch.

**Ratchets advance by whole teeth and never slip back.**
- Proved: each minute, each ratchet gains either one tooth or none, and the bucket never sinks during a week.
- Only tested: a full stroke gains as many teeth as the ratchet is set to, and a trembling lever gains no extra.

**The bucket's height always matches the teeth gained.**
- Proved: it's always 10 cm for each tooth that the ratchets have gained, and each recorded minute's height matches its count of teeth.

**A piston that didn't fire is never marked "fired late".**
- Proved: no day's report has "fired late" unless the week's record has that piston's rod all the way out that day, and none has "stalled" or "too cool" if it does. No report has "fired late" together with either of those.
- Proved: from a day's readings, lateness is judged just as the table says, given when the beam came and when the wax was molten.
- Only tested: finding those two times, that a mark which is due gets into the report, the rest of the other four marks' rules, and the count of strokes.

It's also proved that no two parts share a peg.

All that's on the screen is only tested, by page tests that read back figures, traces and the canvas's pixels. So is saving, and that each cave can be won for gold (site/src/rules/caves.tests has spoilers). Nothing checks how the sound sounds.

## The code

| In site/src/ | |
|-|-|
| rules/ | Light, wax, linkages, the week's record and the caves, with no vars or views |
| state/ | The design, the hand that edits it, playback and saving |
| drawing/ | The canvas's picture, and the traces' lines |
| views/ | The markup and its styles |

It uses Stet's look, icons, tabs, dialog, toasts, tooltips, shortcuts and extra/undo. It leaves these:

- extra/data_table, since the traces are charts on one time axis, and have no cells to sort or filter.
- extra/zoomable, since its dragging and arrow keys would compete with moving parts.
- extra/sortable, since parts go on pegs, and aren't put in order.
- extra/panes, since the picture has a fixed shape, and the page scrolls as a whole.
