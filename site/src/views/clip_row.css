.clip-row {
  display: grid;
  grid-template-columns: var(--names) 1fr;
  height: 1.7rem;
  margin: 0;
  border-radius: 0.3rem;
  user-select: none;
}
.selected { background: color-mix(in srgb, var(--primary) 12%, transparent) }

.name {
  display: flex;
  align-items: center;
  gap: 0.45rem;
  min-width: 0;
  padding-inline: 0.3rem 0.6rem;
  font-size: 0.83rem;
  cursor: pointer;
}
.title { overflow: hidden; text-overflow: ellipsis; white-space: nowrap }
.running .title { font-weight: 600 }
.charges { display: flex; align-items: center; gap: 2px; margin-left: auto }
.charges small { font-size: 0.7rem; font-weight: 700; color: var(--wrong) }

.lane {
  position: relative;
  border-right: 1px solid var(--rule);
  background: linear-gradient(to right, var(--rule) 1px, transparent 1px) 0 0 / 10% 100%;
}
.extent { position: absolute; inset-block: 0.24rem }
.clip {
  position: absolute;
  inset: 0;
  width: 100%;
  min-width: 4px;
  height: 100%;
  min-height: 0;
  padding: 0;
  border-radius: 0.25rem;
  box-shadow: inset 0 0 0 1px var(--soil-edge);
  cursor: grab;
  touch-action: pan-y;
}
.clip:active { cursor: grabbing }
.clip.cut { background: var(--cut-stripes) }
.blamed .clip { box-shadow: inset 0 0 0 1px var(--soil-edge), 0 0 0 1.5px var(--wrong) }

/* The grips are outside the clip, so even the shortest one can be moved as well as stretched. */
.grip { position: absolute; inset-block: -2px; width: 10px; cursor: ew-resize; touch-action: pan-y }
.grip.start { right: 100% }
.grip.end { left: 100% }
.grip::after {
  content: "";
  position: absolute;
  inset: 4px 3.5px;
  border-radius: 2px;
  background: var(--primary);
  opacity: 0;
}
.clip-row:hover .grip::after, .selected .grip::after { opacity: 1 }

.years {
  position: absolute;
  top: 50%;
  left: calc(100% + 0.75rem);
  translate: 0 -50%;
  pointer-events: none;
  font-size: 0.72rem;
  color: var(--muted-foreground);
  font-variant-numeric: tabular-nums;
  white-space: nowrap;
}
.years.before { right: calc(100% + 0.75rem); left: auto }
.years.inside {
  left: 50%;
  padding-inline: 0.3rem;
  translate: -50% -50%;
  border-radius: 0.2rem;
  background: var(--card);
  line-height: 1.1;
}

.too-soon { position: absolute; bottom: 0; height: 4px; background: #d92b1c }
.too-soon::after {
  content: "";
  position: absolute;
  right: -5px;
  bottom: -2px;
  z-index: 1;
  width: 9px;
  height: 9px;
  rotate: 45deg;
  border: 1.5px solid #33241a;
  background: #fff3c4;
}

@media (width < 40rem) {
  .clip-row { grid-template: 1.5rem 1.8rem / minmax(0, 1fr); height: auto }
  .name { padding-inline: 0 }
  .charges { margin-left: 0 }
}

@media (pointer: coarse) {
  .grip { width: 16px }
  .grip::after { inset-inline: 6.5px }
}
