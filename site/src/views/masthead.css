.masthead {
  display: flex;
  flex-wrap: wrap;
  align-items: center;
  gap: 0.5rem 1rem;
  padding-block: 0.8rem 0.4rem;
}
hgroup { display: flex; flex: 1 1 20rem; flex-wrap: wrap; align-items: baseline; gap: 0 1rem }
h1 { font-size: 1.55rem; letter-spacing: -0.01em }
hgroup p { margin: 0; color: var(--muted-foreground) }
.own-trench { display: flex; align-self: center; gap: 0.3rem }

/* Many trenches wrap onto more lines. */
.choosing { display: flex; align-items: start; gap: 0.5rem; min-width: 0 }
.choosing > button { flex: none }
.segmented { flex: 0 1 auto; flex-wrap: wrap; min-width: 0; height: auto }
.segmented button { flex: none; max-width: 100%; overflow-wrap: anywhere }

.story-tabs { display: flex; align-items: center; gap: 0.5rem; margin-bottom: 0.7rem }
.story-tabs :global([role="tablist"]) { flex: 1; min-width: 0; overflow-x: auto }
.score { position: relative }
.title { max-width: 14rem; overflow: hidden; text-overflow: ellipsis; white-space: nowrap }

@media (width < 40rem) {
  .masthead { column-gap: 0.2rem }
  .choosing { display: contents }
  hgroup { row-gap: 0.3rem }
  .segmented { flex: 1 1 100%; order: 1 }
  .segmented button { flex: 1 1 auto }
  .segmented button { padding-inline: 0.4rem }
  .story-tabs { gap: 0 }
}
