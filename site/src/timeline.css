section > header { display: flex; flex-wrap: wrap; align-items: start; justify-content: space-between; gap: 0 2rem; }
section > header > hgroup { flex: 1 1 20rem; }

.chart {
  --lane: 1.7rem;
  display: grid;
  grid-template-columns: fit-content(min(9rem, 27vw)) minmax(0, 1fr) auto;
  gap: 0.6rem;
  font-size: 0.85rem;
}

.standing-in { opacity: 0.4; }
.side, .lanes { display: grid; grid-auto-rows: var(--lane); align-content: start; gap: 2px; }
.side span { overflow: hidden; line-height: var(--lane); text-overflow: ellipsis; white-space: nowrap; }
.busy { text-align: end; font-variant-numeric: tabular-nums; }
.scroller { overflow-x: auto; }
.lanes, .lanes > div, .lane { position: relative; }

/* A row of the grid has a lane for each of its units, and its name and figure span them all. */
.group, .row-name, .busy span { grid-row: span var(--count, 1); }
.group, .letters { display: grid; grid-auto-rows: var(--lane); gap: 2px; }
.row-name { display: flex; justify-content: space-between; gap: 0.5rem; min-width: 0; }
.letters { flex: none; padding-inline-start: 0.5rem; color: var(--muted-foreground); }
.letters { background: linear-gradient(var(--border) 0 0) 0 50% / 2px calc(100% - 0.7rem) no-repeat; }

.lane {
  background: linear-gradient(90deg, var(--empty-cell) calc(100% - 2px), transparent 0) 0 0 / var(--step) 100%;
}

/* Everything on the chart is placed by --at, its time in steps. */
.booked, .starts span, .axis span, .repeat, .playhead {
  position: absolute;
  inset-block: 0;
  left: calc(var(--at) * var(--step));
}

.booked {
  width: calc(var(--step) - 2px);
  border-radius: 3px;
  background: var(--batch);
  color: var(--on-batch);
  font-size: 0.72rem;
  line-height: var(--lane);
  text-align: center;
  cursor: default;
  transition: opacity 0.2s;
}

.faded { opacity: 0.2; }

.starts span {
  inset-block: 0.2rem;
  border-bottom: 2px solid color-mix(in oklab, var(--batch) 45%, transparent);
  border-left: 3px solid var(--batch);
  color: var(--batch);
  font-weight: 700;
  text-align: center;
}

.axis span { width: var(--step); color: var(--muted-foreground); font-size: 0.72rem; line-height: var(--lane); text-align: center; }
.repeat { bottom: 1.2rem; margin-left: -2px; border-left: 2px dashed var(--muted-foreground); }
.repeat, .playhead { pointer-events: none; }

.playhead {
  width: calc(var(--step) - 2px);
  border-radius: 4px;
  outline: 2px solid var(--foreground);
  outline-offset: -1px;
  transition: left 0.15s;
}
