.timeline { --names: 14.5rem; --row: 1.7rem; padding: 0.6rem 1.5rem 0.7rem 0.8rem }
.toolbar { display: flex; flex-wrap: wrap; align-items: center; gap: 0.4rem 1rem; justify-content: space-between }
.tracks { position: relative; margin-top: 0.4rem }

/* The slider is wider than the lanes by its thumb, so that the thumb's middle is on the year. */
.ruler { position: relative; height: 2.1rem; margin-left: var(--names) }
.ruler span { position: absolute; top: 0; translate: -50%; font-size: 0.72rem; color: var(--muted-foreground) }
.ruler input {
  position: absolute; inset: 0 -8px; z-index: 3; width: calc(100% + 16px); max-width: none; height: 100%;
  margin: 0; padding: 1rem 0 0; appearance: none; background: none; cursor: ew-resize;
}
.ruler input::-webkit-slider-runnable-track { height: 4px; border-radius: 2px; background: var(--border) }
.ruler input::-moz-range-track { height: 4px; border-radius: 2px; background: var(--border) }
.ruler input::-webkit-slider-thumb { appearance: none; width: 16px; height: 16px; margin-top: -6px; border: 0; border-radius: 50%; background: var(--primary) }
.ruler input::-moz-range-thumb { width: 16px; height: 16px; border: 0; border-radius: 50%; background: var(--primary) }

.overlay { position: absolute; inset: 1.6rem 0 0 var(--names); pointer-events: none }
.playhead { position: absolute; inset-block: 0; width: 2px; margin-left: -1px; background: var(--primary) }

.rows { margin: 0; padding: 0; list-style: none }
.clip-row { display: grid; grid-template-columns: var(--names) 1fr; height: var(--row); margin: 0; border-radius: 0.3rem }
.name { display: flex; align-items: center; gap: 0.45rem; min-width: 0; padding-inline: 0.3rem 0.5rem; font-size: 0.83rem }
.title { overflow: hidden; text-overflow: ellipsis; white-space: nowrap }
.running .name { font-weight: 600 }

.lane {
  position: relative; border-right: 1px solid var(--rule);
  background: linear-gradient(to right, var(--rule) 1px, transparent 1px) 0 0 / 10% 100%;
}
.clip { position: absolute; inset-block: 0.24rem; border-radius: 0.25rem; box-shadow: inset 0 0 0 1px var(--soil-edge) }
.clip.channel, .clip.wear { background: var(--cut-stripes) }
.years {
  position: absolute; top: 50%; left: calc(100% + 0.55rem); translate: 0 -50%; pointer-events: none;
  font-size: 0.72rem; color: var(--muted-foreground); font-variant-numeric: tabular-nums; white-space: nowrap;
}
.years.before { right: calc(100% + 0.55rem); left: auto }

.charges { display: flex; align-items: center; gap: 2px; margin-left: auto }
.charges small { font-size: 0.7rem; font-weight: 700; color: var(--wrong) }
.blamed .clip { box-shadow: inset 0 0 0 1px var(--soil-edge), 0 0 0 1.5px var(--wrong) }
.too-soon { position: absolute; bottom: 0; height: 4px; background: #d92b1c }
.too-soon::after {
  content: ""; position: absolute; right: -5px; bottom: -2px; z-index: 1; width: 9px; height: 9px; rotate: 45deg;
  border: 1.5px solid #33241a; background: #fff3c4;
}
