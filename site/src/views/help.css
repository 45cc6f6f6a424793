.help { width: min(48rem, 100vw - 2rem); max-width: none }
header { display: flex; align-items: center; justify-content: space-between; gap: 1rem }
h2, h3 { font-family: var(--font-heading) }
h2 { font-size: 1.45rem }
h3 { font-size: 1.15rem }
.parts {
  display: grid;
  grid-template-columns: repeat(auto-fit, minmax(16rem, 1fr));
  gap: 0.8rem 1.5rem;
}
ul { margin: 0.3rem 0 0; padding-left: 1.1rem }
.help :global(dl.shortcuts) {
  display: grid;
  grid-template-columns: repeat(auto-fit, minmax(16rem, 1fr));
  gap: 0 1.5rem;
}
