# Batch Starting Rhythm

A batch visits the same vessels and pumps several times, so starting another too soon causes a clash. You paint one batch on a grid, and this page finds the rhythm of starts that yields the most. It also tells you whether a pause or another unit would help.

- A **step** is a fixed length of time, such as 30 minutes. It's a column of the grid.
- A **gap** is the number of steps from one batch's start to the next one's. It's *forbidden* if two batches that far apart would clash.
- A **rhythm** is a list of gaps that repeats for ever. The rhythm 2, 3 starts batches at steps 1, 3, 6, 8 and so on.
- A **row** of the grid is one kind of equipment. You paint the steps in which a batch needs it.
- A **unit** is one machine. A row has 1, 2 or 3 identical units.

## Using it

The page has no server, and saves your work in the browser. It's written in Stet, whose pages are experimental, and it has only been tried in Chromium. With Stet and Node 22.15 or later, run this and open http://127.0.0.1:8080:

    stet run --watch

1. Choose "Blank grid" under "Start from". It has three rows of one unit, and steps of 30 minutes.
2. Click Unit 1 at steps 1 and 5, Unit 2 at steps 2 and 4, and Unit 3 at step 3. You can also paint by dragging, or with the arrow keys and Space.
3. Gaps 2 and 4 are now forbidden. Pick gap 2 to see why: Unit 2 would be needed for step 4 of one batch and step 2 of the next.
4. Read the best rhythm, which is a steady 3, for 16.0 batches a day. Under "Would another unit help?", a second Unit 1 would raise that to 24.0.
5. Suppose that the material can wait after step 3, and press the hourglass there. The page proposes a pause of 1 step.
6. Press "Try it". The best is now a steady 2, for 24.0 a day, with no new unit. The hatched cell shows that Unit 3 is *held* through the pause.

"Use" and "Add" put any tested pause or unit into the grid. "Batch over batch" overlays the batches and plays them. It can also show a plainer rhythm, or check one that you type under "My own". "Every safe sequence" is a graph that you can walk, a start at a time. Ctrl+Z undoes a change, Ctrl+Y brings it back, and "Copy link" shares the batch.

## The rules

### These always hold

1. No unit serves two batches in the same step, counting a batch that's waiting in it, and including where the rhythm repeats. So a rhythm is *safe* when no row is ever needed by more batches than it has units.
2. A batch keeps one unit for a whole *visit*, which is an unbroken run of painted or held cells in a row.
3. Every forbidden gap points to two cells that would collide. Either may be a held cell, but two painted ones are named whenever there's such a pair.
4. No safe rhythm beats the best one.
5. Every figure is for the batch as it now stands, and each one under "Would another unit help?" is what its "Add" then gives.
6. A batch pauses only where you say that the material can wait, and for no longer. The hourglasses of an example or a link count as your permission.
7. The page counts on a spare tank only where one is marked, and never on more tanks than it says.
8. No two rows have the same name, so all the visits to one kind of equipment go in one row.
9. When a step is repeated or removed, every other step keeps its paint and its order.
10. A click changes only what was pressed, however the page moves under the pointer.
11. A forbidden gap never looks like an allowed one. In high-contrast mode it's a square with a thick edge, an allowed one is round, and the picked one is filled in.

### Gaps and rhythms

Batches start at least a step apart. Only a row with one unit forbids a gap. A row with more can still block a start, because of several earlier batches together, and the page names each such row that has more taken cells than units. If "My own" overfills one, the refusal gives the first such step and every batch that needs the row then, even if the rhythm also has a forbidden gap.

The gap marked "+" is safe whatever came before, and leads back to the graph's first state. With several units, a shorter gap may always be safe too, and two states may block the same gaps but differ in what they'll block later.

Of equally fast rhythms, one with the fewest batches is shown, even if it has over a hundred and a far shorter one is nearly as fast. "As soon as safe" is the rhythm that this habit settles into. "Busy" is averaged over a row's units. A full bar is set by the row with the most taken cells for each unit, or by one start in every step if that yields less.

A row's units are lettered A, B and C. From an empty plant, visits are served in order of their first step, the earlier batch first on a tie, and each takes the first free letter. The overlay has a lane for each unit. The wheel has a ring for each, and shows a running plant for as many rounds as the letters take to repeat.

### Pauses, tanks and more units

A pause puts off all the later steps, and every batch takes the same pauses. Of equally good pauses, the shortest is proposed. At each hourglass you choose how long the batch may wait, and where:

- *In its unit* holds every unit that's painted in the step before the pause, if there are any. An hourglass that you switch on begins this way.
- *In a spare tank* holds only a unit that's painted on both sides. The hourglass is then marked "tank", as it is in the examples.

A tank holds one batch, and one may leave as the next arrives. Each place has its own tanks, and needs as many as the most batches that ever wait there in one step. Tanks don't limit the search. A proposed pause and the note on the pauses in use give the number for their best rhythm. "Batch over batch" gives it for whichever rhythm it shows, which may need more. A proposed unit gives it if it differs from what the best needs now.

Another unit is tested in each painted row that has fewer than 3, with all else as it is. The greatest gain comes first, and ties go in the grid's order. The first row is proposed if it gains anything, and otherwise the page names any rows that are never idle in the best rhythm.

Slow tests of pauses or units arrive later. Meanwhile the page says that it's working, and shows none of their figures. The best rhythm never waits for them.

### Editing and saving

Each edit is saved, travels in links, and is one step of Undo, which brings back exactly the batch from before. The gaps under "My own" are saved apart from the batch. An example or a link asks before it replaces a batch that you've changed.

A new row has one unit, as the examples' rows do, and a name that isn't taken. Choosing a row's units, or where a batch waits, leaves the pauses in use. A step takes a whole number of minutes from 1 to 1,440, and anything else is refused with a message that says so.

Press a step's number to repeat or remove it. A pause's column isn't a step. Each later step moves with its paint, hourglass, longest wait, tank and pause in use, and nothing else changes. Neither edit lets the material wait anywhere new:

- A repeated step's hourglass moves to after the copy, with its tank and pause.
- A removed step's hourglass and tank go with it, and the step before keeps its own.
- When the last step is removed, the hourglass before it goes too.

Names are the same if they differ only in capitals, in spaces at their ends, or in how an accent was typed. Renaming a row to another's name is refused. If a saved batch or a link has such rows, the first keeps the name. Each later one gets a space and the lowest free number from 2, and is cut short to fit 24 characters.

A batch or link from before there was a choice opens with one unit in each row, and a spare tank at each hourglass that's on. Any batch or link that pauses for longer than its waits permit isn't opened.

### The pointer

A press on a cell paints or clears that cell alone, until the pointer is over 4 px from where it went down. Then it's a drag.

Once a click or tap has taken its own button from under the pointer, a press on anything else within half a second and 24 px is ignored. So a double click on a row's × removes one row. Every other press counts, however quick, and so does every key.

### Limits

- Every batch is alike, and every step takes the same time. The daily figures are for a plant that's already running, round the clock.
- A grid has up to 8 rows, and from 2 to 12 steps.
- A batch pauses for up to 3 steps in all. If your waits add up to more, the page says that the longer pauses weren't tested.
- The graph can have 8,192 states. All are searched, but only 12, or the first 48 on the rhythm's way, are drawn.
- The bars and the two tables name no tanks.
- A pause in use goes with its removed step, without a message. Undo brings it back.
- A link that's opened in a second tab replaces the first tab's batch too, and clears its Undo.
- A saved batch that can't be read is replaced by the first edit.
- Dragging a finger paints nothing. Taps do.
- Names that differ only in doubled spaces count as different.

## What's proved, and what's only tested

The proofs run from the painted grid to the rhythms, gaps and cells that the page is given to show. They use the limits on a grid's size, and assume that memory doesn't run out.

**Safety (rules 1 and 2).** It's proved that a batch takes just its painted and held cells, each put off by just the pauses before it, and that a rhythm is accepted just when it's safe. A refusal names batches that really would collide or overfill a row. Every batch finds a unit free, and takes the first free letter. The overlay and the wheel get every cell of their batches, with no two in one unit at once, and in the overlay a batch keeps its unit for a whole visit. That it does so on the wheel, how many rounds the letters take to repeat, and that a refusal gives the first step are only tested.

**Gaps and the graph (rule 3).** It's proved that a gap is forbidden just when a row of one unit has two cells that far apart, that every such pair is found, and that a painted pair is preferred. After any walk from an empty plant, a state blocks just the gaps that would overfill a row, and every other gap up to "+" has an arrow. That gap and all longer ones are safe, and lead back to the first state. Which arrows are drawn, and which are marked as the route, are only tested.

**The best rhythm (rule 4).** The search isn't proved, so its answer is checked on every call, including those for pauses and units. It's proved that an answer which passes is safe and can't be beaten. If one failed, the page would stop with an error. A test shows that the check passes for all 16,384 sets of forbidden gaps, which covers every grid with one unit in each row. Grids with more units are only sampled, and having the fewest batches is only tested on small grids.

**Another unit (rule 5).** It's proved that the right rows are listed, once each and in order, that each rhythm is the fastest for the batch that was tried, and that a unit is proposed just when one gains. That the batch which was tried is the one that "Add" makes is only tested.

**Pauses (rule 6).** It's proved that no pause that's listed, proposed, in use or opened is longer than its batch permits, and that no edit permits a new wait but your choice of one. Every permitted way of pausing for up to 3 steps is tried. One is proposed just when any helps, and it's the fastest, and the shortest of equals. The search counts as complete only if no longer pause is permitted. That the page gives a plain "No" only then, and lists no pause twice, is only tested.

**Tanks (rule 7).** It's proved that no edit adds a mark but choosing "In a spare tank", which changes nothing else. For any pauses and rhythm, just the marked places where the batch pauses get a number of tanks. No more batches than that ever wait there, and in some step that many do. That each sentence is given the right rhythm, and words its numbers rightly, is only tested.

**Edits (rules 8 and 9).** It's proved that no batch has two rows with the same name, however it was made, and that a name is refused just when another row has it. A row's number of units changes only when you choose it, and that changes nothing else. Repeating or removing a step is done just when it leaves from 2 to 12, and moves the paint, waits, tanks and pauses as the rules say. Which names count as the same, and that the menu edits the right step, are only tested.

**The rest is only tested:**

- Saving, links and Undo are tested. What's opened is proved to be a valid batch, but not to be the one that was saved.
- Clicks, taps and drags (rule 10) are tested, as is reading the gaps and minutes that you type.
- High-contrast mode (rule 11) is tested by the pixels that Chromium draws when it emulates that mode.
- The plainer rhythms, the daily figures, the percentages, and the rows that are named as never idle or able to block a start are tested. A plainer rhythm is also checked for clashes each time it's overlaid.
- All that's on the screen is tested, including that it's for the batch as it now stands.

The tests compare the rules and the page with a plain model that books every cell, the edits of steps with a plain list, and the search on small grids with Karp's formula for a graph's fastest cycle.

The claims are in site/src/rules, and mean what the definitions marked `spec fn` say. Begin with `time_of` in timetable.stet, `occupies` in columns.stet, `collides` in pattern.stet and `is_safe` in schedule.stet. Those never run, so a slip in the code can't change them. But the claims share two unproved helpers with the code, and wouldn't catch a slip in either: `is_same_name` in names.stet, and `with_count` in additions.stet.

## The code

    stet prove             # proves the claims
    stet test --scripts    # runs the tests, which need Chromium and Python 3
    stet release           # writes the site to site/dist

In site/src, the batch is a `Recipe`. rules/recipe.stet defines it, and rules/recipe/ has its edits and its saved text. That text keeps the rows under the key "units", and has a version, so an older page refuses a newer batch and can't drop part of it.

plant.stet holds the saved batch and Undo, and pointer.stet has the drag and the rule for double clicks. study.stet has the batch as it's shown and what follows from it, and what_if.stet runs the tests of pauses and units, in a worker if they're slow. app.stet puts the views together, and each view's styles and tests are beside it. Page tests share page_helpers.tests, and the plain models are in rules/helpers.tests. The scripts in test/ drive the built site, for what a page test can't set up or see.

The page uses Stet's look, data_table, zoomable, undo, icons, menus, tabs, dialog, toasts, tooltips and shortcuts. It leaves out data_table's grid, which edits records as text, while the painting grid is switches that are dragged over. It also leaves out extra/sortable, since the rows' order changes no rhythm, and its drag would compete with painting.
