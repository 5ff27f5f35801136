.line-figure { min-width: 0; margin: 0; padding: 0 var(--map-end, 1.5rem) 0 var(--map-start, 0.6rem); overflow: auto hidden }

.line-map { display: flex; height: var(--map-height, 5rem); margin: 0.5rem 0 0; padding: 0; list-style: none }
li { position: relative; flex: 1; margin: 0; border-top: 4px solid var(--line) }
li.cut { border-top: 4px dotted var(--input) }
li:last-child { border-top-color: transparent }
@media (forced-colors: active) { li:last-child { border-top-color: Canvas } }
li::before { content: ""; position: absolute; z-index: 1; top: -8px; left: -6px; box-sizing: border-box; width: 12px; height: 12px; border: 3px solid var(--line); border-radius: 50%; background: var(--card) }
li.closed::before { border-color: var(--input) }

span { position: absolute; top: 0.3rem; left: 0.2rem; max-width: var(--map-name, 5.4rem); overflow: hidden; font-size: 0.75rem; text-overflow: ellipsis; white-space: nowrap; rotate: 48deg; transform-origin: 0 0 }
.closed span { color: var(--muted-foreground); text-decoration: line-through }
