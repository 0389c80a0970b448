# Batch Starting Rhythm

A batch visits the same vessels and pumps several times, so starting another too soon causes a clash. Paint one batch, and this page finds the gaps between starts that are forbidden, the repeating rhythm that yields the most, and which unit to buy next.

It's written in Stet, whose pages are experimental, and it has only been tried in Chromium. There's no server. Your batch, and the rhythm that you type, are saved in the browser.

    stet run --watch    # serves it at http://127.0.0.1:8080 (needs Node 22.15 or later)
    stet prove          # proves the claims
    stet test           # runs the tests (--scripts adds those in test/, which need Python 3)
    stet release        # writes the site to site/dist

## The rules

These always hold:

- No unit serves two batches in the same step, counting a batch that's waiting in it, and including where the rhythm repeats.
- A batch never changes unit in the middle of a visit, even while it's paused.
- No safe repeating rhythm beats the best one, and each figure under "Would another unit help?" is what its "Add" then gives.
- The page counts on a spare tank only where the batch is marked as having one, and never on more than it says.
- No two rows have the same name.
- When a step is repeated or removed, every other step keeps its paint, and the steps keep their order. Every figure is then for the batch as it now stands, and one Undo brings back exactly the batch from before.
- A click changes only what was pressed, however the page moves under the pointer.
- A forbidden gap never looks like an allowed one. In high-contrast mode it's a square with a thick edge, and an allowed one is round. The picked gap is filled in.

**A double click or tap never presses a second control.** The rule: once a click has taken its own button from under the pointer, a press on anything else within half a second and 24 px of it is ignored. So a double click on a row's × or in a menu does what a single one does, as one step of Undo. Every other press counts, however quick, as on different cells, Undo, Redo and the buttons for the last step. So does every key.

**A press on a cell is a drag only once the pointer is over 4 px from where it went down.** Until then it paints or clears that cell alone, whatever has come under the pointer.

**Any step can be repeated or removed,** so long as that leaves from 2 to 12. A pause's column isn't a step. Each later step moves with its paint and with what follows it: its hourglass, longest wait, tank and pause in use. The rows' names and units, the minutes per step and the gaps under "My own" don't change. The edit is saved, and travels in links.

Neither edit lets the material wait anywhere new, which settles three cases that were left open:

- *A repeated step's hourglass* moves to after the copy, with its tank and its pause. The two steps are one piece of work, and the material can't wait between them until you say so.
- *A removed step's hourglass* goes with it, and so do its tank and its pause, even one that's in use. The step before keeps its own, and doesn't inherit them.
- *When the last step is removed,* the hourglass before it goes too, since nothing is left to wait for. "Remove the last step" does the same.

**A row has 1, 2 or 3 identical units.** New rows, the examples, and batches and links from before there was a choice have 1. The number is saved, travels in links, is one step of Undo, and leaves the pauses in use.

**A rhythm is safe when no row is ever needed by more batches than it has units,** counting held cells. Batches start at least a step apart.

**Only a row with one unit forbids a gap.** A row with more can still block a start, because of several earlier batches together. The page names each such row that has more taken cells than units. If "My own" overfills one, the refusal gives the first step at which that happens, and every batch that needs the row then, even if the rhythm also has a forbidden gap. The gap marked "+" is safe whatever came before, and leads back to the graph's first state. With several units, a shorter gap may always be safe too.

**A batch keeps one unit for a whole visit,** which is an unbroken run of painted or held cells in a row. A row's units are lettered A, B and C. From an empty plant, visits are served in order of their first step, the earlier batch first on a tie, and each takes the first letter that's free. The overlay has a lane for each unit. The wheel has a ring for each, and shows a plant that's already running, for as many rounds as it takes the letters to repeat.

**"Busy" is averaged over a row's units.** A full bar is set by the row with the most taken cells for each unit, or by one start in every step if that yields less.

**Another unit is tested in each painted row that has fewer than 3,** with all else as it is, including the pauses in use. The greatest gain comes first, and ties go in the grid's order. The first row is proposed if it gains anything. Otherwise the page names any rows that are never idle in the best rhythm.

**Slow tests of pauses or units arrive later.** Meanwhile the page says that it's working, and shows none of their figures. The best rhythm never waits for them.

**You say where a paused batch waits,** at each place where it can.

- *In its unit:* every unit that's painted in the step before the pause stays taken until the pause ends. If that step has no paint, nothing is taken.
- *In a spare tank:* only a unit that's painted on both sides stays taken. The tank isn't on the grid.

An hourglass that you switch on begins as "In its unit". The examples, and batches and links from before there was a choice, have a spare tank at each hourglass that's on. The choice is saved, travels in links, is one step of Undo, and leaves the pauses in use. The row of hourglasses marks each place that has a tank.

**A spare tank holds one batch, and each place has its own tanks.** A place needs as many as the most batches that wait there in one step, including where the rhythm repeats. One batch may leave a tank as the next arrives. Tanks don't limit the search, so the page says how many it counts on at each place:

- A proposed pause and the note on the pauses in use say so for the best rhythm with those pauses.
- "Batch over batch" says so for whichever rhythm it shows. That's where to look for a plainer rhythm or your own, which may need more than the best does.
- A proposed unit says so if its rhythm needs other numbers than the best does now. The tables of pauses and units name no tanks, and the note has them once you press "Use" or "Add".

**An example's or a link's hourglasses count as your permission.** They're in plain view, and can be switched off.

**All of a unit's visits go in one row.** Names are the same if they differ only in capitals, in spaces at their ends, or in whether an accent was typed as a character of its own. Renaming a row to another's name is refused, and "Add a row" never gives one that's taken. A saved batch or a link with such rows opens with the same answers. The first row keeps the name, and each later one gets a space and the lowest number from 2 that gives a name no other row has. Its name is cut short if that wouldn't fit in 24 characters.

**A held cell alone may forbid a gap,** since the unit really is taken. Two painted cells are named first whenever there's such a pair.

**A batch pauses for up to 3 steps in all.** If your waits add up to more, the page says that the longer pauses weren't tested.

**A step takes a whole number of minutes from 1 to 1,440.** Anything else, even a blank, is refused with a message that says so.

## Using it

- **Paint** the steps in which a batch needs each unit, by clicking, dragging, or the arrow keys and Space. "Start from" has made-up examples, and a blank grid.
- **Press a step's number** to repeat that step or remove it. The rest of the batch moves along.
- **Choose how many units** a row has, beside its name. "Add a row" adds a new row.
- **Pick a forbidden gap** to see the two cells that would collide.
- **Read the best rhythm,** beside what starting as soon as it's safe, at one steady gap, or one at a time would yield.
- **Watch batches overlaid,** play them step by step, or type a rhythm under "My own" to learn whether it's safe.
- **Walk the graph** of safe starting sequences, a state at a time.
- **Press an hourglass** where the material can wait, and choose for how long and where under "Would a pause help?". The page tests the pauses that you permit, and "Use" puts one into the grid, where the units that it holds are drawn as hatched paint.
- **See which unit to buy** under "Would another unit help?", where "Add" puts it into the grid.

Ctrl+Z undoes a change, and "Copy link" gives a link that holds the whole batch. An example or a link asks before it replaces a batch that you've changed.

## What it takes for granted

- Every batch is alike, and every step takes the same time. The daily figures are for a plant that's already running, round the clock.
- A pause puts off all the later steps, and every batch takes the same pauses.
- A grid has up to 8 rows and 12 steps. With the limit on pauses, that keeps the graph to 8,192 states. Of a large graph, 12 states or the first 48 on the rhythm's way are drawn, but all are searched. With several units, two states may block the same gaps, and differ in what they'll block later.
- With several units, the best rhythm can have over a hundred batches. It's still shown, though one that's far shorter may be nearly as fast.
- "As soon as safe" is the rhythm that this habit settles into, without any starts that lead up to it.
- Of rhythms that are equally fast, one with the fewest batches is shown. Of pauses that are equally good, the shortest is proposed.

## Limits

- A pause in use goes with its removed step, without a message. Undo brings it back.
- A link that's opened in a second tab replaces the first tab's batch too, and clears its Undo.
- A saved batch that can't be read is replaced by the first edit.
- Dragging a finger paints nothing. Taps do.
- Names that differ only in doubled spaces count as different.

## What's proved

The proofs run from the painted grid to the rhythms, gaps and cells that the page is given to show. They don't cover the controls, the drawing, or turning a rhythm into batches a day. The claims are in site/src/rules.

**No unit serves two batches in the same step, including where the rhythm repeats.** A spare tank isn't a unit, and is counted apart. It's proved that:

- A batch takes just the units that are painted for its step. While it's paused, it keeps those of the step before, or with a spare tank just those that are painted on both sides. Each step comes later by just the pauses before it.
- A rhythm is accepted just when no row ever has more batches, working or waiting, than it has units.
- A refusal names two batches that really would collide, or else a row, a step and the batches that would overfill it. That it's the first such step is only tested.
- Every batch that needs a row finds a unit free, and takes the first free letter, the earlier batch first.
- The overlay and the wheel get every cell of the batches that they cover, and no two cells are in one unit in the same step.

**A batch never changes unit in the middle of a visit, even while it's paused.** That's proved for the overlay. For the wheel it's only tested, as is how many rounds the letters take to repeat.

**Every forbidden gap points to two cells that would collide.** It's proved that a gap is forbidden just when a row of one unit has two cells that far apart, and that every such pair is found. A cell may be painted, or held through a pause. The page names two painted cells whenever there's such a pair.

**Pauses are proposed only where you say that the material can wait.** It's proved that no pause that's listed, proposed or in use is longer than you've permitted there. No other edit of the grid permits a wait, though repeating or removing a step moves waits along with their steps. An example or a link brings its own waits. A saved batch or a link that pauses for longer than its waits permit isn't opened.

**A spare tank is counted on only where one is marked.** It's proved that every pause goes by the marks, and that a proposal's list of tanks has just the marked places where it pauses. No edit adds a mark but choosing "In a spare tank", and that changes nothing else.

**The page never counts on more spare tanks than it says.** It's proved, for any pauses and any rhythm, that each marked place where the batch pauses gets a number of tanks. However long the rhythm runs, no more batches than that wait there in one step, and in some step that many do. That each sentence is given the right rhythm, and words its numbers rightly, is only tested.

**Repeating or removing a step leaves the others as they were.** It's proved that:

- The edit is made just when it leaves from 2 to 12 steps, and otherwise nothing changes.
- Every other step keeps its paint and its order, and a copy has its step's paint.
- Each longest wait, tank and pause in use stays with its step, but for the three cases under "The rules". Those go as is said there, so removing a step can drop a pause that's in use.
- The rows' names and units, and the minutes, don't change.

That the menu edits the right step, that the gaps under "My own" stay, and that the figures follow are only tested.

**A row's number of units changes only when you change it.** It's proved that choosing it changes nothing else, that a new row has 1, and that painting, renaming and the edits of steps and pauses keep it.

**No two rows have the same name.** That's proved of every batch, however it was made, edited or read. It's also proved that a new name is refused as taken just when another row has it. Which names count as the same is only tested.

**No safe repeating rhythm has a shorter average gap than the best one.** The search isn't proved, so its answer is checked on every call. It's proved that an answer which passes is safe and can't be beaten. If one failed, the page would stop with an error. The same goes for the rhythms of the units and pauses below.

A test shows that the check passes for every grid with one unit in each row, by trying all 16,384 sets of forbidden gaps. Grids with more units are only sampled. That the rhythm has the fewest batches among equals is only tested, on small grids.

**Each figure for another unit is what "Add" then gives.** Only part of this is proved:

- Just the painted rows with fewer than 3 units are listed, once each, with the greatest gain first and ties in the grid's order.
- Each one's rhythm is the fastest that's safe for the batch that was tried. That this batch is yours with one more unit and nothing else changed, as "Add" makes it, is only tested.
- The first is proposed only if it gains, and if nothing is proposed then none of them does.

**A pause is proposed just when one of up to 3 steps in all would help, and it's the best of those.** It's proved that:

- Every permitted way of pausing, of up to 3 steps in all, is tried, and gets the fastest rhythm that's safe with it.
- The proposal is faster than not pausing, none of those ways is faster still, and none that's as fast is shorter. If nothing is proposed, none of them helps.
- The search counts as complete only if no longer pause is permitted. That the page gives a plain "No" only then is tested.

**The graph's arrows never lead to a clash.** It's proved that after any walk from an empty plant, a state blocks just the gaps at which one more batch would overfill a row. A blocked gap has no arrow, and every other gap has one, up to the one that's marked "+". That gap and all longer ones are always safe, and lead back to the first state. Which arrows are drawn, and which are marked as a rhythm's route, are only tested.

### What's only tested

- **Saving, links and Undo.** Whatever is opened is proved to keep the rules above. That it's the batch that was saved, with its paint, names, units and tanks, is only tested. So is reading an older batch, and numbering rows that share a name.
- **Clicks, double clicks, taps and drags.**
- **High-contrast mode,** by the pixels that Chromium draws when it emulates that mode.
- **What you type:** reading gaps and minutes.
- **The other answers:** the plainer rhythms, the daily figures and percentages, and which rows are named as never idle or as still able to block a start. A plainer rhythm is also checked for clashes each time it's overlaid.
- **All that's on the screen,** including that it's for the batch as it now stands, and that no pause is listed twice.

The tests compare rhythms, pauses, letters, the graph and the page itself with a plain model that books every cell. They compare runs of repeats and removals with a plain list of steps, and the search on small grids with Karp's formula for a graph's fastest cycle.

### Reading the claims

The proofs mean what these definitions say: `time_of`, `keeps_limits`, `has_paint`, `has_tank`, `has_same_paint` and `has_same_wait` in recipe.stet, `occupies` and `is_at_paint` in columns.stet, `needs` and `collides` in pattern.stet, `demand` and `has_room` in demand.stet, `would_overfill` in blocking.stet, `is_roster` in letters.stet, `is_waiting`, `are_enough` and `are_all_used` in tanks.stet, and `start`, `is_safe` and `beats` in schedule.stet. None of them runs, so a slip in the code can't change them.

The claims also share two unproved helpers with the code, and wouldn't catch a slip in either: `is_same_name` in names.stet, and `with_count` in additions.stet. All the proofs use the limits on a grid's size, and assume that memory doesn't run out.

## The code

In site/src, plant.stet holds the batch and its history, study.stet what follows from it, what_if.stet the tests of pauses and units, which go to a worker unless rules/effort.stet finds them small, playback.stet the playhead, and presses.stet the rule for double clicks. app.stet puts the views together, and each view's styles and tests are beside it. rules/saved.stet has a batch as it's saved and shared, and reads both versions before. An older page refuses a newer version, and so can't drop a tank or a row's units unnoticed.

The scripts in test/ drive the built site in Chromium, for forced colors and for scroll bars that take up room.

It uses Stet's look, data_table, zoomable, undo, icons, menus, tabs, dialog, toasts, tooltips and shortcuts. Two parts that might have fitted were left:

- extra/data_table's grid edits the fields of records as text, and the painting grid is switches that are dragged over, with columns that come and go.
- extra/sortable could reorder the units, but their order changes no result, and its drag would compete with painting.
