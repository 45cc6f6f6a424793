.preview { display: flex; flex-direction: column; gap: 0.6rem; min-height: 0 }
svg { display: block; flex: none; width: 100%; border-radius: 0.5rem; user-select: none }
.contacts { overflow-y: auto }
.contacts p { margin: 0.5rem 0 0; font-size: 0.85rem }
select { min-height: 1.9rem; height: 1.9rem; padding-block: 0 }

@media (width >= 48rem) {
  .contacts :global(td) { height: 2.3rem; padding-block: 0.15rem; font-size: 0.9rem }
}

/* In one column, the wall comes first, and stays in sight while its lines are typed. */
@media (width < 56rem) {
  .preview { display: contents }
  svg, .empty { position: sticky; top: 0; z-index: 2; order: -1 }
  .empty { position: static }
  .contacts { flex: none }
}
