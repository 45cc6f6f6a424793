.timeline { --names: 14.5rem; padding: 0.6rem 1.5rem 0.7rem 0.8rem }
.toolbar { display: flex; flex-wrap: wrap; align-items: center; gap: 0.4rem }
.looks { margin-inline: auto }
.undo { display: flex }
.nothing { margin: 0; padding: 2rem 1rem; text-align: center; color: var(--muted-foreground) }
.tracks { position: relative; margin-top: 0.4rem }

/* The slider is wider than the lanes by its thumb, so that the thumb's middle is on the year. */
.ruler { position: relative; height: 2.1rem; margin-left: var(--names) }
.ruler span {
  position: absolute;
  top: 0;
  translate: -50%;
  font-size: 0.72rem;
  color: var(--muted-foreground);
}
.ruler input {
  position: absolute;
  inset: 0 -8px;
  z-index: 3;
  width: calc(100% + 16px);
  max-width: none;
  height: 100%;
  margin: 0;
  padding: 1rem 0 0;
  overflow: visible;
  appearance: none;
  border-radius: 0;
  background: none;
  cursor: ew-resize;
}
.ruler input::-webkit-slider-runnable-track {
  height: 4px;
  border-radius: 2px;
  background: var(--border);
}
.ruler input::-moz-range-track { height: 4px; border-radius: 2px; background: var(--border) }
.ruler input::-webkit-slider-thumb {
  appearance: none;
  width: 16px;
  height: 16px;
  margin-top: -6px;
  border: 0;
  border-radius: 50%;
  background: var(--primary);
}
.ruler input::-moz-range-thumb {
  width: 16px;
  height: 16px;
  border: 0;
  border-radius: 50%;
  background: var(--primary);
}

.overlay { position: absolute; inset: 1.6rem 0 0 var(--names); pointer-events: none }
.playhead {
  position: absolute;
  inset-block: 0;
  width: 2px;
  margin-left: -1px;
  background: var(--primary);
}

.rows { margin: 0; padding: 0; list-style: none }
.hint {
  position: absolute;
  top: 0.6rem;
  margin: 0;
  padding-left: 0.3rem;
  font-size: 0.8rem;
  font-weight: 600;
  color: var(--primary-text);
}

@media (width < 40rem) {
  .timeline {
    --names: 0px;
    padding-inline: 1.1rem;
    border-radius: 0 0 0.7rem 0.7rem;
    background: var(--card);
  }
  .toolbar { margin-inline: -0.5rem }
  .looks { order: 1; width: 100% }
  .looks button { flex: 1 }
  .undo { margin-left: auto }
  .hint { position: static; padding: 0.2rem 0 0.4rem }
  .overlay { top: 3.4rem }
  .ruler span:nth-child(even) { display: none }
}
