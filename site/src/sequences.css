svg { display: block; width: 100%; }
text, tspan { font-size: 14px; text-anchor: middle; dominant-baseline: central; }

.arrow, .label { --ink: light-dark(#b5aea0, #5c574f); }
.picked { --ink: var(--foreground); }
.lead_in, .cycle { --ink: var(--batch-0); }

.line { fill: none; stroke: var(--ink); stroke-width: 1.3; }
.head { fill: var(--ink); }
.picked .line { stroke-width: 1.8; }
.lead_in .line { stroke-width: 2; stroke-dasharray: 6 5; }
.cycle .line { stroke-width: 4; }
.cycle .head { stroke: var(--ink); stroke-width: 3; stroke-linejoin: round; }

.label rect { fill: var(--panel); stroke: var(--ink); }
.label text { fill: var(--foreground); }
.label.plain text { fill: var(--muted-foreground); }
.label.cycle rect { fill: var(--ink); stroke-width: 3; }
.label.cycle text { fill: var(--on-batch); font-weight: 700; }
.label.cycle .unused { font-weight: normal; opacity: 0.7; }

.dial { outline: none; cursor: pointer; }
.dial path { fill: none; stroke: light-dark(#ddd7c9, #45413b); stroke-width: 5; }
.dial path.blocked { stroke: var(--clash); }
.dial text { fill: var(--foreground); font-size: 15px; font-weight: 700; }
.dial text.long { font-size: 12px; }
.halo { fill: var(--panel); stroke-width: 2; }
.face { fill: var(--empty-cell); }
.on-cycle .face { fill: var(--batch-0); }
.on-cycle text { fill: var(--on-batch); }
.dial:hover .halo { stroke: var(--border); }
.dial[aria-pressed="true"] .halo { stroke: var(--foreground); }
.dial.current .halo { stroke: var(--batch-0); stroke-width: 16; stroke-opacity: 0.35; }
.dial:focus-visible .halo { stroke: var(--ring); stroke-width: 4; }

.next-moves { --gap: 0.4rem; margin-block: 0.6rem 0.4rem; outline: none; font-size: 0.9rem; }
#state-count { font-size: 0.8rem; }
