# Batch Starting Rhythm

A batch visits the same vessels and pumps several times, so starting another too soon causes a clash. Paint one batch, and this page finds the gaps between starts that are forbidden, and the repeating rhythm that yields the most.

It's written in Stet, whose pages are experimental, and it has only been tried in Chromium. There's no server. Your batch is saved in the browser.

    stet run --watch    # serves it at http://127.0.0.1:8080 (needs Node 22.15 or later)
    stet prove          # proves the claims
    stet test           # runs the tests
    stet release        # writes the site to site/dist

## Using it

- **Paint** the steps in which a batch needs each unit, by clicking, dragging, or the arrow keys and Space. "Start from" has made-up examples, and a blank grid.
- **Pick a forbidden gap** to see the two cells that would collide.
- **Read the best rhythm,** beside what starting as soon as it's safe, at one steady gap, or one at a time would yield.
- **Watch batches overlaid,** play them step by step, or type a rhythm under "My own" to learn whether it's safe.
- **Walk the graph** of safe starting sequences, a state at a time.
- **Press an hourglass** where the material can wait. The page tests the pauses that you permit, and "Use" puts one into the grid.

Ctrl+Z undoes a change, and "Copy link" gives a link that holds the whole batch.

## What it takes for granted

- Every batch is alike, and every step takes the same time. The daily figures are for a plant that's already running, round the clock.
- A unit that's painted on both sides of a pause stays taken through it. Those held cells are drawn as paint, and can collide as any others can. Otherwise the batch waits in a tank that isn't on the grid, and never runs out of room there.
- A pause puts off all the later steps, and every batch takes the same pauses.
- A grid has up to 8 units and 12 steps, and a batch pauses for up to 3 steps in all. That keeps the graph to 8,192 states. Of a large graph, 12 states or the rhythm's own are drawn, but all are searched.
- Of rhythms that are equally fast, one with the fewest batches is shown. Of pauses that are equally good, the shortest is proposed.

## Its rules, and what's proved

The claims are in site/src/rules, which has no vars or views.

**No unit serves two batches in the same step, including where the rhythm repeats.** It's proved that a rhythm is accepted just when it has no clash, that no two batches of an accepted one ever share a unit however long it runs, and that the cells given to the overlay never do. That no cell is left out of the overlay is only tested, as is wrapping the cells round the wheel.

**Every forbidden gap points to two painted cells that would collide.** It's proved that a gap is listed just when there's such a pair, and that each pair that's given is painted, in one row, and that far apart. That all of a gap's pairs are given is only tested.

**Pauses are proposed only where you say that the material can wait.** It's proved that every pause that's listed, proposed or in use is at a permitted place, and is no longer than is permitted there. A saved batch or a link that breaks this isn't opened. It's only tested that every permitted pause is tried, that each one's figures are right, and that the best is proposed.

**No safe repeating rhythm has a shorter average gap than the best one.** The search isn't proved. Its answer is checked on every call, and it's proved that one that passes is safe and can't be beaten. The page would stop with an error sooner than show one that didn't pass. A test runs the search on all 16,384 sets of forbidden gaps that can arise, and every one passes.

The rest is only tested: turning the grid and its pauses into the rows that those proofs start from, the graph that's drawn, the plainer rhythms, the figures, and all that's on the screen. Rhythms and the graph are compared with a plain model that books every cell, and the search with Karp's formula.

## The code

In site/src, plant.stet holds the batch and its history, study.stet what follows from it, and playback.stet the playhead. app.stet puts the views together, and each view's styles and tests are beside it.

It uses Stet's look, data_table, zoomable, undo, icons, menus, tabs, dialog, toasts, tooltips and shortcuts. Two parts that might have fitted were left:

- extra/data_table's grid edits the fields of records as text, and the painting grid is switches that are dragged over, with columns that come and go.
- extra/sortable could reorder the units, but their order changes no result, and its drag would compete with painting.
