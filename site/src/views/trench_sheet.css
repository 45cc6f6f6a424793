.trench-sheet { width: min(76rem, 100vw - 1.5rem); max-width: none; max-height: none; overflow: visible }
form {
  display: grid;
  grid-template: auto minmax(0, 1fr) auto / minmax(0, 1fr);
  max-width: none;
  height: min(52rem, 100dvh - 5rem);
}
h2, h3 { font-family: var(--font-heading) }
h3 { font-size: 1.1rem }

/* The entries and the wall scroll apart, so that the wall stays in sight. */
.halves { display: grid; grid-template: minmax(0, 1fr) / minmax(0, 2fr) minmax(0, 3fr); gap: 1rem }
.entries {
  display: grid;
  grid-auto-rows: max-content;
  grid-template-columns: minmax(0, 1fr);
  gap: 0.6rem;
  overflow-y: auto;
  padding: 3px 0.5rem 3px 3px;
}
.entries > * { margin: 0 }
.entries > p { font-size: 0.85rem }
.entries > button { justify-self: start }

.layer {
  display: grid;
  flex: 1;
  grid-template-columns: minmax(0, 1fr) auto auto auto;
  align-items: center;
  gap: 0.35rem;
  min-width: 0;
}
.layer input:not([type="color"]) { width: 100%; min-width: 0 }
.line { display: grid; grid-column: 1 / -1; gap: 0.2rem }
textarea { width: 100%; min-height: 3.8rem; max-height: 10rem; font: 0.85rem/1.4 ui-monospace, monospace }
.fault { color: var(--wrong); overflow-wrap: anywhere }
footer p { flex: 1 1 10rem; margin: 0; overflow-wrap: anywhere }

@media (width < 56rem) {
  .halves { display: flex; flex-direction: column; overflow-y: auto }
  .entries { flex: none; overflow: visible }
}

@media (width < 30rem) {
  .layer { grid-template-columns: auto minmax(0, 1fr) auto }
  .layer > :first-child { grid-column: 1 / -1 }
}
