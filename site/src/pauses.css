.pauses { display: flex; flex-direction: column; gap: 0.8rem; }
.pauses > hgroup { margin-bottom: 0; }

.limits { display: flex; flex-wrap: wrap; gap: 0.5rem 1.25rem; }
.limits:empty { display: none; }
.limit { display: flex; flex-wrap: wrap; align-items: center; gap: 0.25rem 0.5rem; font-size: 0.875rem; }
.limits label { display: contents; font-size: inherit; white-space: nowrap; }
.limits select { width: auto; min-height: 0; padding-block: 0.25rem; }

.pauses :global(.name) { white-space: normal; }
.use[aria-pressed="true"] { background: var(--wait); color: #2b1d00; }
.assumption { margin-top: auto; font-size: 0.8rem; }

@media (max-width: 640px) {
  .limit span { flex-basis: 100%; }
}
