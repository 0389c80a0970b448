.answer { display: flex; flex-direction: column; gap: 0.6rem; }
.answer h3 { font-size: 0.875rem; }
.answer > .empty { margin-block: auto; }

.verdict { display: flex; flex: 1; flex-wrap: wrap; align-items: center; justify-content: center; gap: 1rem 1.25rem; }
.figures { display: flex; flex: 1 1 9rem; flex-wrap: wrap; gap: 0.8rem 2rem; margin: 0; }
.figures > :first-child { flex-basis: 100%; }
.figures dt { color: var(--muted-foreground); font-size: 0.8rem; }
.figures dd { margin: 0; font-size: 1.6rem; font-weight: 700; line-height: 1.2; }
.figures dd.muted { font-size: 0.85rem; font-weight: normal; line-height: 1.5; }
#best-gaps { color: var(--batch-0); font-size: 2rem; }
#best-gaps.long { font-size: 0.9rem; }

.bars { display: grid; gap: 0.35rem; margin: 0; padding: 0; font-size: 0.875rem; list-style: none; }
.bars li { display: grid; grid-template-columns: 8rem 1fr 2.8rem; align-items: center; gap: 0.5rem; margin: 0; }
.bars b { text-align: end; font-variant-numeric: tabular-nums; }
.bar { height: 0.8rem; overflow: hidden; border-radius: 4px; background: var(--empty-cell); }
.bar i { display: block; height: 100%; background: light-dark(#a9a295, #6f6a61); transition: width 0.25s; }
.best i { background: var(--batch-0); }
#ceiling { font-size: 0.8rem; }

@media (forced-colors: active) {
  .bar { forced-color-adjust: none; outline: 1px solid CanvasText; background: Canvas; }
  .bars li:not(.best) i { background: CanvasText; }
}
