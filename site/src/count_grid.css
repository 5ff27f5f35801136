.grid-box {
  --stop-width: 8.5rem;
  position: relative;
  max-width: 100%;
  overflow: auto;
  scroll-padding: 4.5rem 4rem 2.25rem var(--stop-width);
  border: 1px solid var(--border);
  border-radius: var(--radius);
}

@media (width < 40rem) { .grid-box { --stop-width: 7.5rem } }
@media screen { .grid-box { max-height: 80dvh } }

.counts { display: table; width: max-content; overflow: visible; border-collapse: separate; border-spacing: 0 }
.counts th, .counts td { height: 2rem; padding: 0; border: 0; border-bottom: 1px solid var(--border); white-space: nowrap; vertical-align: middle }

thead, tfoot { position: sticky; z-index: 2 }
thead { top: 0 }
tfoot { bottom: 0 }
thead th, tfoot th, tfoot td { background: var(--muted) }
.counts tfoot th, .counts tfoot td { border-bottom: 0; font-weight: 600 }

.counts .trip, .counts .boardings { border-left: 1px solid var(--input) }
.counts .trip { border-bottom: 0 }
.trip.current { background: var(--selected); box-shadow: inset 0 3px var(--line) }
.trip button { display: flex; align-items: center; justify-content: space-between; gap: 0.5rem; width: 100%; padding: 0.5rem 0.6rem 0.4rem; outline-offset: -2px }
.trip b { max-width: 7rem; overflow: hidden; text-overflow: ellipsis; color: var(--foreground); font-size: 0.95rem }
.trip.left-out b { color: var(--muted-foreground); text-decoration: line-through }

/* Two badges take the room of one, so that no cell moves as a trip turns doubtful. */
.state { display: grid; gap: 1px }
.state.stacked { margin-block: -0.3rem -0.5rem }
.stacked .badge { justify-content: center; height: 0.95rem; min-height: 0; padding-block: 0; font-size: 0.72rem; line-height: 1 }

.counts .measures th { height: 1.6rem; font-size: 0.72rem; text-align: center }

/* The stops are drawn as a route map. */
.counts .stop { position: sticky; left: 0; z-index: 1; width: var(--stop-width); padding-inline: 0.75rem; box-shadow: 1px 0 var(--input) }
.counts tbody .stop { padding-inline: 1.9rem 0.4rem; border-bottom: 0; background: var(--card); color: var(--foreground) }
.stop span { display: block; width: calc(var(--stop-width) - 2.3rem); overflow: hidden; text-overflow: ellipsis }
tbody .stop::before { content: ""; position: absolute; inset: 0 auto 0 0.9rem; width: 4px; background: var(--line) }
tbody tr:first-child .stop::before { top: 50% }
tbody tr:last-child .stop::before { bottom: 50% }
tbody .stop::after { content: ""; position: absolute; top: calc(50% - 6px); left: calc(0.9rem - 4px); box-sizing: border-box; width: 12px; height: 12px; border: 3px solid var(--line); border-radius: 50%; background: var(--card) }
tbody tr:focus-within .stop::after { background: var(--amber) }

.load { min-width: 3.9rem; background: var(--muted); color: var(--muted-foreground) }
.load.unserved { background: var(--unserved) }
.load.impossible { background: var(--alarm); color: var(--on-alarm); font-weight: 700 }
.load.impossible ins { color: var(--on-alarm) }
.figures { display: flex; align-items: baseline }
.counted { min-width: 2rem; padding-left: 0.2rem; text-align: right }
.figures ins { padding-inline: 0.1rem 0.2rem; font-size: 0.7rem }
tfoot .figures { flex-direction: column; align-items: start; line-height: 1.1 }
tfoot .figures ins { min-width: 2rem; padding: 0; text-align: right }

/* The chosen trip is framed. Filled, as a pressed button is, it would look impossible. */
@media (forced-colors: active) {
  .trip.current button { forced-color-adjust: auto; background: none; color: CanvasText; outline-offset: -7px }
  .trip.current { outline: 4px solid Highlight; outline-offset: -4px }
}
