.service { display: flex; flex-wrap: wrap; align-items: start; gap: 0.5rem 0.75rem; margin-bottom: 0.25rem }
.service > * { flex: 1 1 7rem; display: grid; grid-template-columns: minmax(0, 1fr); gap: 0.2rem; min-width: 0 }
.service > .skips { flex: 2 1 11rem }
label { margin: 0 }

/* The field tells a screen reader of each pick in unseen text, which a long name would widen. */
.skips :global(:is([role="status"], [aria-live])) { width: 1px; overflow: hidden }
