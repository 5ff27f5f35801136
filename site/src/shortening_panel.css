#shortening { --marked: var(--alarm); --unmarked-opacity: 0.25 }

.breakdown { display: grid; grid-template-columns: repeat(auto-fit, minmax(7rem, 1fr)); gap: 0.5rem; margin: 0 }
.breakdown div { padding-left: 0.6rem; border-left: 3px solid var(--line) }
.breakdown .lost { border-color: var(--alarm) }
dt { color: var(--muted-foreground); font-size: 0.78rem; font-weight: 400 }
dd { margin: 0; font-size: 1.25rem; font-weight: 700 }
