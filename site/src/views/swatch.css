.swatch {
  display: inline-grid;
  flex: none;
  place-items: center;
  width: 1.2rem;
  height: 1.2rem;
  border-radius: 0.3rem;
  color: #fff;
  font-size: 0.75rem;
  box-shadow: inset 0 0 0 1px var(--soil-edge);
}
.swatch :global(svg) {
  width: 0.8rem;
  height: 0.8rem;
  filter: drop-shadow(0 0 1px rgb(0 0 0 / 0.7));
}
.cut { color: var(--foreground) }
.cut :global(svg) { filter: none }
