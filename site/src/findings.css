.gain { color: var(--batch-0); font-weight: 700; }
