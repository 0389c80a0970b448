.gaps { margin-top: 1rem; padding-top: 0.9rem; border-top: 1px solid var(--border); }
.gaps > header { display: flex; flex-wrap: wrap; align-items: center; gap: 0.5rem 1.25rem; }
.gaps h2 { margin: 0; }
.strip { display: flex; flex-wrap: wrap; gap: 0.35rem; }

.gap {
  display: grid;
  place-items: center;
  width: auto;
  min-width: 2.1rem;
  height: 2.1rem;
  min-height: 0;
  padding: 0 0.3rem;
  border-radius: 1.05rem;
  background: var(--safe-wash);
  color: var(--batch-0);
  font-weight: 600;
}

.gap[aria-pressed="true"] { background: var(--batch-0); color: var(--on-batch); }
.gap.forbidden { background: var(--clash-wash); color: var(--clash); box-shadow: inset 0 0 0 2px var(--clash); }
.gap.forbidden[aria-pressed="true"] { background: var(--clash); color: var(--on-batch); }

#crowding { margin-top: 0.6rem; font-size: 0.875rem; }
.reason { display: grid; align-content: start; gap: 0.5rem; min-height: 5.5rem; margin-top: 0.7rem; font-size: 0.9rem; }
.reason strong { color: var(--clash); }

.picture {
  display: grid;
  grid-template-columns: auto minmax(0, 1fr);
  align-items: center;
  gap: 2px 0.75rem;
  max-width: 40rem;
  color: var(--muted-foreground);
  font-size: 0.78rem;
}

.track { display: grid; grid-auto-flow: column; grid-auto-columns: minmax(0, 1.9rem); gap: 2px; }
.track i { height: 1.05rem; border-radius: 3px; }
.track .running { background: var(--empty-cell); }
.track .used { background: var(--batch); }
.track .hit { box-shadow: 0 0 0 1px var(--clash); background: var(--clash); }

/* Forced colors drop backgrounds and shadows. A forbidden gap is told by its shape as well. */
@media (forced-colors: active) {
  .gap.forbidden, .track { forced-color-adjust: none; }
  .gap.forbidden { border: 4px solid var(--clash); border-radius: 0; background: Canvas; color: CanvasText; box-shadow: none; }
  .track .running { box-shadow: inset 0 0 0 1px CanvasText; }
  .track .hit { outline: 2px solid CanvasText; }
}
