.sheet { display: grid; gap: 3px; user-select: none; }

.line {
  display: grid;
  grid-template-columns: 8.5rem 5.5rem minmax(0, 1fr) 1.75rem;
  align-items: center;
  gap: 0.4rem;
}

.line > input {
  min-height: 0;
  width: 100%;
  padding: 0.25rem 0.4rem;
  border-color: transparent;
  background: none;
  box-shadow: none;
  font-size: 0.9rem;
  text-overflow: ellipsis;
}

.line > input:hover { border-color: var(--border); }
.line > span { grid-column: span 2; padding-inline-start: 0.45rem; }

.line > select {
  min-height: 0;
  padding-block: 0.2rem;
  padding-inline-start: 0.4rem;
  box-shadow: none;
  color: var(--muted-foreground);
  font-size: 0.8rem;
}

.line > .several { border-color: var(--batch-0); color: var(--batch-0); font-weight: 600; }

.cells {
  position: relative;
  display: grid;
  grid-auto-flow: column;
  grid-auto-columns: minmax(0, 1fr);
}

.heads { color: var(--muted-foreground); font-size: 0.78rem; }
.heads .cells { justify-items: center; align-items: center; }

/* The arrow is under the number, since a column can be too narrow for both. */
.heads .step {
  flex-direction: column;
  gap: 0;
  width: calc(100% - 3px);
  min-width: 0;
  min-height: 2rem;
  padding: 0.15rem 0 0;
  border: 1px solid var(--border);
  border-radius: 5px;
  background: none;
  font-size: 0.72rem;
  line-height: 1;
}

.heads .step svg { width: 0.7rem; height: 0.7rem; color: var(--muted-foreground); }

.heads .step:is(:hover, [aria-expanded="true"]) {
  border-color: var(--batch-0);
  background: var(--safe-wash);
}

.paused { display: flex; color: var(--wait-text); }

.cell {
  height: clamp(2rem, 14rem / var(--rows), 3.25rem);
  min-height: 0;
  min-width: 0;
  width: auto;
  margin-inline: 1.5px;
  padding: 0;
  border-radius: 5px;
  background: var(--empty-cell);
  transition: background-color 0.1s;
}

button.cell { cursor: crosshair; }
button.cell:hover { background: color-mix(in oklab, var(--batch-0) 25%, var(--empty-cell)); }
button.cell[aria-pressed="true"] { background: var(--batch-0); }
.cell.pause { background: var(--hatching), var(--wait-wash); }
.cell.held { background: var(--hatching), var(--batch-0); }

.clash-link {
  position: absolute;
  top: calc(50% - 1px);
  display: flex;
  align-items: center;
  justify-content: space-between;
  height: 2px;
  background: var(--clash);
  pointer-events: none;
}

.clash-link::before, .clash-link::after {
  content: "";
  flex: none;
  width: 14px;
  height: 14px;
  margin-inline: -7px;
  border: 2px solid var(--panel);
  border-radius: 50%;
  background: var(--clash);
}

.clash-link b {
  padding: 0 0.35rem;
  border-radius: 0.6rem;
  background: var(--clash);
  color: var(--on-batch);
  font-size: 0.72rem;
  line-height: 1.1rem;
}

.waits > span { color: var(--wait-text); font-size: 0.85rem; }

.wait {
  position: relative;
  left: 50%;
  display: grid;
  place-items: center;
  width: min(100%, 1.6rem);
  height: 1.6rem;
  min-height: 0;
  margin-inline: auto;
  padding: 0;
  border-radius: 50%;
  color: var(--muted-foreground);
  font-size: 0.8rem;
  opacity: 0.55;
}

.wait:hover, .wait:focus-visible { background: var(--wait-wash); opacity: 1; }
.wait[aria-pressed="true"] { background: var(--wait); color: #2b1d00; opacity: 1; }
.waits { align-items: start; }
.waits > span { line-height: 1.6rem; }
.tank { position: relative; left: 50%; display: flex; justify-content: center; color: var(--wait-text); font-size: 0.7rem; font-weight: 600; }

.remove { color: var(--muted-foreground); }

@media (hover: hover) {
  .line:not(:hover, :focus-within) .remove { opacity: 0; }
}

.tools { --gap: 0.5rem 1.25rem; margin-top: 0.75rem; font-size: 0.85rem; }
.stepper { --gap: 0.5rem; }
.minutes { margin: 0; display: flex; align-items: center; gap: 0.5rem; font-size: inherit; font-weight: normal; }
.minutes input { margin: 0; width: 4rem; min-height: 0; padding-block: 0.25rem; }

@media (max-width: 640px) {
  .line { grid-template-columns: minmax(0, 1fr) 5.5rem 1.75rem; gap: 0; }
  .line > .cells { grid-area: 2 / 1 / 3 / 4; }
  .line > input { padding-block: 0.1rem; }
  .line > select { padding-block: 0; }
  .cell { height: 2rem; }
  .tank { font-size: 0.55rem; }
}

@media (forced-colors: active) {
  .cell.pause, .clash-link { forced-color-adjust: none; }
}
