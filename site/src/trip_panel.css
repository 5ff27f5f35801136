.stack { --gap: 0.5rem }

.controls { --gap: 0.5rem 1rem; margin-bottom: 0.25rem }
label { margin: 0; align-self: center }
.name { display: flex; align-items: center; gap: 0.5rem }
.name input { width: 8rem; font-weight: 700 }

h3 { margin: 0.4rem 0 0; font-size: 0.875rem }
.advice { color: var(--muted-foreground); overflow-wrap: anywhere }

ul { max-height: 9rem; margin: 0; padding: 0; overflow: auto; list-style: none }
li { margin: 0; overflow-wrap: anywhere }
.problems li { padding: 0.1rem 0.6rem; border-left: 3px solid var(--alarm) }
.corrections { display: flex; flex-wrap: wrap; gap: 0.35rem }
.corrections li { padding: 0.15rem 0.55rem; border-radius: 6px; background: var(--pencil-soft) }
