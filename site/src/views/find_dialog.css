.find-dialog { width: min(48rem, 100vw - 2rem); max-width: none }
form { max-width: none }
.fields { display: grid; grid-template-columns: repeat(auto-fit, minmax(13rem, 1fr)); gap: 0.8rem }
.picker { overflow: hidden; border-radius: 0.5rem; cursor: crosshair }
svg { display: block; width: 100%; user-select: none }
circle { fill: #1f6f78; stroke: #fff; stroke-width: 5 }
.spot { color: var(--muted-foreground) }
footer p { flex: 1 1 10rem; margin: 0 }
