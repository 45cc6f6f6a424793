.inspector {
  display: grid;
  flex: none;
  gap: 0.45rem;
  padding: 0.6rem 0.7rem 0.7rem;
  border: 1px solid var(--primary);
  border-radius: 0.6rem;
  background: var(--card);
  box-shadow: 0 -0.5rem 1rem -0.5rem rgb(40 25 10 / 0.25);
  font-size: 0.87rem;
  outline: none;
}
header { display: flex; align-items: center; gap: 0.3rem }
input, select { width: 100%; min-width: 0; min-height: 2rem; height: 2rem; padding-block: 0 }
header input {
  flex: 1;
  padding-inline: 0.35rem;
  border-color: transparent;
  background: none;
  box-shadow: none;
  font-weight: 600;
}
header input:hover { border-color: var(--input) }
header input::placeholder { color: var(--foreground) }

.effect { margin: 0; font-size: 0.83rem; line-height: 1.35; color: var(--muted-foreground) }
.fields { display: grid; grid-template-columns: repeat(4, 1fr); gap: 0.4rem }
label { gap: 0.1rem; font-size: 0.78rem }
.layer { grid-column: span 2 }
details { margin: 0; padding: 0; border: 0 }
summary { min-height: 0; padding: 0.1rem 0; font-size: 0.78rem; color: var(--muted-foreground) }
footer { display: flex; gap: 0.35rem }
footer .danger { margin-left: auto }

/* Beside a bench that's taller than the window, it stays in sight. */
@media (width >= 62rem) {
  .inspector { position: sticky; bottom: 0.5rem }
}
