.wheel { flex: 1.7 1 14rem; max-width: 20rem; margin: 0; }
svg { display: block; width: 100%; }
path, .ring { fill: none; stroke: var(--empty-cell); }
path.taken { stroke: var(--batch); }
text { fill: currentColor; text-anchor: middle; dominant-baseline: central; }
.start circle { fill: var(--batch); }
.start text { fill: var(--on-batch); font-size: 9px; font-weight: 700; }
.period { font-size: 20px; font-weight: 700; }
.noun { fill: var(--muted-foreground); font-size: 10px; }
figcaption { margin: 0; color: var(--muted-foreground); font-size: 0.75rem; text-align: center; }
