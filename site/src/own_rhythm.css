.own { display: flex; flex-wrap: wrap; align-items: start; gap: 0.5rem 1.5rem; min-height: 4.6rem; margin-bottom: 0.75rem; }
.own label { width: 13rem; }
.outcome { display: grid; flex: 1 1 20rem; gap: 0.5rem; font-size: 0.9rem; font-weight: 600; }
.outcome p { color: var(--batch-0); }
.outcome .refused { color: var(--clash); }
