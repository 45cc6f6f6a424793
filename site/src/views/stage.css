.stage { position: relative }
svg { display: block; width: 100%; user-select: none }

.caption { position: absolute; inset: 0.55rem auto auto 1rem; display: flex; align-items: baseline; gap: 0.8rem; max-width: 60%; pointer-events: none }
.year { font: 600 1.9rem/1.1 var(--font-heading); font-variant-numeric: lining-nums tabular-nums; white-space: nowrap }
.year small { font-size: 0.8rem; color: inherit; opacity: 0.7 }
