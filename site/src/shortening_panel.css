#shortening { --marked: var(--alarm); --unmarked-opacity: 0.25 }

/* This lines the slider's thumbs up with the stops above it. */
.ends { padding-right: calc((100% - 2.1rem) / var(--stops) + 0.5rem); margin-left: -0.4rem }

.breakdown { display: grid; grid-template-columns: repeat(auto-fit, minmax(7rem, 1fr)); gap: 0.5rem; margin: 0 }
.breakdown div { padding-left: 0.6rem; border-left: 3px solid var(--line) }
.breakdown .lost { border-color: var(--alarm) }
dt { color: var(--muted-foreground); font-size: 0.78rem; font-weight: 400 }
dd { margin: 0; font-size: 1.25rem; font-weight: 700 }

.cuts :global(td), .cuts :global(th) { height: 1.9rem; padding-block: 0 }
.cuts :global(table) { width: 100%; min-width: 0 !important }
