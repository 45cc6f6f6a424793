.verdict { display: flex; flex: 1; flex-direction: column; gap: 0.7rem; min-height: 0 }
blockquote {
  flex: none;
  max-height: 9rem;
  overflow-y: auto;
  margin: 0;
  padding: 0 0 0 0.8rem;
  border-left: 3px solid var(--primary);
  font: italic 1.05rem/1.35 var(--font-heading);
  color: var(--foreground);
  overflow-wrap: anywhere;
}
header { display: block }
h2 {
  font-family: var(--font-heading);
  display: flex;
  align-items: center;
  gap: 0.45rem;
  font-size: 1.25rem;
  color: var(--wrong);
}
.fits h2 { color: var(--right) }
.likeness { margin: 0.1rem 0 0; font-size: 0.83rem; color: var(--muted-foreground) }
.agreement {
  padding: 0.8rem;
  border-radius: 0.6rem;
  background: color-mix(in srgb, var(--right) 13%, var(--card));
}

.findings {
  display: flex;
  flex-direction: column;
  gap: 0.5rem;
  margin: 0;
  padding: 0;
  overflow-y: auto;
  list-style: none;
  scrollbar-width: thin;
}
.finding {
  position: relative;
  margin: 0;
  padding: 0.6rem 0.7rem;
  border: 1px solid var(--border);
  border-radius: 0.6rem;
  background: var(--card);
}
.finding:hover, .spotlit { border-color: var(--wrong) }
.spotlit { background: color-mix(in srgb, var(--wrong) 7%, var(--card)) }
.finding p {
  margin: 0.2rem 0 0.45rem 1.65rem;
  font-size: 0.85rem;
  line-height: 1.35;
  color: var(--muted-foreground);
  overflow-wrap: anywhere;
}

/* The headline's button reaches over its whole card. */
.headline {
  display: flex;
  align-items: baseline;
  gap: 0.5rem;
  font-size: 0.92rem;
  line-height: 1.3;
  text-align: start;
  overflow-wrap: anywhere;
  background: none;
}
.headline::after { content: ""; position: absolute; inset: 0 }

.culprits { display: flex; flex-wrap: wrap; gap: 0.25rem; margin-left: 1.65rem }
.culprit {
  position: relative;
  display: inline-flex;
  align-items: center;
  gap: 0.3rem;
  width: auto;
  min-height: 0;
  padding: 0.12rem 0.45rem 0.12rem 0.15rem;
  border-radius: 0.4rem;
  background: var(--muted);
  font-size: 0.76rem;
  font-weight: 400;
}
.culprit:hover { outline: 1px solid var(--muted-foreground) }
