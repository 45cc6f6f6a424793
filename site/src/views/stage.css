.stage { position: relative }

.caption {
  position: absolute;
  inset: 0.55rem auto auto 1rem;
  display: flex;
  align-items: baseline;
  gap: 0.8rem;
  max-width: 90%;
  pointer-events: none;
}
.year {
  font: 600 1.9rem/1.1 var(--font-heading);
  font-variant-numeric: lining-nums tabular-nums;
  white-space: nowrap;
}
.happening {
  overflow: hidden;
  font: italic 1.05rem var(--font-heading);
  text-overflow: ellipsis;
  white-space: nowrap;
}
.year small { font-size: 0.8rem; color: inherit; opacity: 0.7 }

/* A finger can scroll the page by the picture, unless there's a line on it to drag. */
.editing { touch-action: pinch-zoom }

.stage:focus-visible { outline-offset: -3px }
.sight {
  position: absolute;
  display: none;
  width: 0.8rem;
  height: 0.8rem;
  translate: -50% -50%;
  border: 2px solid #fff;
  border-radius: 50%;
  box-shadow: 0 0 0 1.5px #33241a;
  pointer-events: none;
}
.stage:focus-visible .sight { display: block }

.probe {
  position: absolute;
  display: grid;
  width: max-content;
  max-width: 90%;
  margin-top: -0.9rem;
  padding: 0.3rem 0.55rem;
  border-radius: 0.4rem;
  background: rgb(30 22 15 / 0.9);
  color: #fff;
  font-size: 0.78rem;
  line-height: 1.35;
  pointer-events: none;
}

@media (width < 40rem) {
  .stage { position: sticky; top: 0; z-index: 4 }
  .caption { inset: 0.2rem auto auto 0.5rem; gap: 0.5rem }
  .year { font-size: 1.2rem }
  .year small { font-size: 0.6rem }
  .happening { font-size: 0.8rem }
}
