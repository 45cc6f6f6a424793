.transport { display: flex; gap: 0.15rem }
.primary { min-width: 5.6rem; margin-right: 0.2rem }

@media (width < 70rem) {
  .icon { display: none }
}
