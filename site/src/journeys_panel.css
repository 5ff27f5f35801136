.picking { --marked: var(--amber); --unmarked-opacity: 0.12 }

.matrix-box { overflow: auto }
@media screen { .matrix-box { max-height: 80dvh } }

.matrix { display: table; width: 100%; overflow: visible; border-collapse: separate; border-spacing: 2px; font-size: 0.82rem }
.matrix th, .matrix td { min-width: 2.1rem; height: 1.8rem; padding: 0 0.25rem; border: 0; text-align: center; vertical-align: middle; white-space: nowrap }

.matrix thead { position: sticky; top: 0; z-index: 2; background: var(--card) }
.matrix thead th, .matrix .corner { padding-bottom: 0.3rem; vertical-align: bottom }
thead span { display: inline-block; max-height: 6rem; overflow: hidden; text-overflow: ellipsis; writing-mode: vertical-rl; rotate: 180deg; vertical-align: bottom }
.matrix .corner { color: var(--muted-foreground); font-size: 0.75rem; text-align: left }

.matrix th[scope="row"] { position: sticky; left: 0; background: var(--card); text-align: left }
button { display: block; max-width: 9rem; overflow: hidden; text-overflow: ellipsis; white-space: nowrap; color: var(--primary-text); outline-offset: -2px }
button:hover, .picked button { text-decoration: underline }
@media (forced-colors: active) { button[aria-pressed="true"] { color: HighlightText } }
.picked { --heat-color: var(--amber) }

.nobody { color: var(--muted-foreground) }
.sum { font-weight: 700 }

/* Room for names that are twice as long, and for a ring at the first place. */
.has-joins { --map-name: 9.5rem; --map-height: 8rem; --map-start: 1.6rem; --map-end: 4rem }
.has-joins thead span { max-height: 11rem }
.has-joins button { max-width: min(13rem, 45vw) }
