@import "stet/look";

@palette { color: #1f6f78; gray: warm }

:root {
  --font-size: 15px;
  --font-heading: "Iowan Old Style", "Palatino Linotype", Palatino, Georgia, serif;
  --paper: light-dark(#f6f1e7, #171513);
  --rule: light-dark(#ebe5d9, #302c28);
  --soil-edge: light-dark(rgb(50 30 10 / 0.4), rgb(255 240 220 / 0.35));
  --cut-stripes: repeating-linear-gradient(-45deg, var(--muted-foreground) 0 1.5px, var(--card) 1.5px 5px);
  --wrong: light-dark(#c22a1e, #ff8576);
  --right: light-dark(#27713c, #7fcf92);
}

html, body { background: var(--paper) }

.page { max-width: 96rem; margin-inline: auto; padding: 0 1.25rem 3rem }
.workspace {
  display: grid;
  grid-template-columns: minmax(0, 1fr) clamp(18.5rem, 28vw, 22.5rem);
  gap: 1rem;
  padding: 0;
}
.bench {
  align-self: start;
  overflow: clip;
  border: 1px solid var(--border);
  border-radius: 0.7rem;
  background: var(--card);
}

/* The margin is as tall as the bench, and its list of findings scrolls. */
.margin { display: flex; flex-direction: column; gap: 0.7rem; min-height: 39rem; contain: size }

/* A finding's number, wherever it's shown. */
.flag {
  display: inline-grid;
  flex: none;
  place-items: center;
  min-width: 1.15rem;
  height: 1.15rem;
  border-radius: 1rem;
  background: #d02a1c;
  color: #fff;
  font-size: 0.72rem;
  font-weight: 700;
  line-height: 1;
}

/* In one column, the selected clip's fields come straight after the timeline. */
@media (width < 62rem) {
  .workspace { grid-template-columns: minmax(0, 1fr) }
  .margin { flex-direction: column-reverse; min-height: 0; contain: none }
}

@media (width < 40rem) {
  .page { padding-inline: 0.6rem }

  /* The picture sticks to the top of the window for as long as any of the workspace is in sight. */
  .workspace { display: block }
  .bench { display: contents }
  .margin { margin-top: 1rem }
}
