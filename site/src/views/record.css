.record {
  display: grid;
  grid-template-columns: repeat(auto-fit, minmax(min(100%, 35rem), 1fr));
  gap: 1rem;
  align-items: start;
  margin-top: 1.5rem;
}
section {
  --background: var(--card);
  display: grid;
  grid-template-columns: minmax(0, 1fr);
  gap: 0.6rem;
  padding: 0.9rem 1rem;
  border: 1px solid var(--border);
  border-radius: 0.7rem;
  background: var(--card);
}
header { display: flex; flex-wrap: wrap; align-items: center; gap: 0.5rem 1rem }
hgroup { flex: 1 1 14rem }
h2 { font-family: var(--font-heading); font-size: 1.25rem }
hgroup p { margin: 0; font-size: 0.87rem; color: var(--muted-foreground) }

.outcome {
  position: relative;
  display: flex;
  align-items: center;
  gap: 0.3rem;
  color: var(--right);
  white-space: nowrap;
}
.against { color: var(--wrong); font-weight: 600 }
.find-name { display: flex; align-items: center; gap: 0.3rem }
.adding { display: flex; flex-wrap: wrap; gap: 0.5rem }

@media (width >= 48rem) {
  section :global(td) { height: 2.2rem; padding-block: 0.25rem; font-size: 0.9rem }
}
