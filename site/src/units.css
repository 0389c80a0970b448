.units { display: flex; flex-wrap: wrap; align-items: start; gap: 0 3rem; }
.units > hgroup { flex: 1 1 18rem; }
.findings { display: flex; flex: 2 1 30rem; flex-direction: column; gap: 0.8rem; min-width: 0; }

#unit-verdict { padding: 0.55rem 0.8rem; border-radius: 10px; background: var(--safe-wash); font-size: 0.875rem; }
