/* The findings are drawn as stops on a line. */
.findings { display: grid; grid-template-columns: repeat(4, minmax(0, 1fr)); gap: 1rem 0 }

.findings > a { position: relative; display: grid; padding: 0.7rem 1rem 0 0; border-top: 4px solid var(--line); border-radius: 0; color: inherit; text-decoration: none }
.findings > a::before { content: ""; position: absolute; top: -10px; left: -2px; box-sizing: border-box; width: 16px; height: 16px; border: 4px solid var(--line); border-radius: 50%; background: var(--card) }
.findings > a:hover::before { background: var(--amber) }
a > * { overflow: hidden; text-overflow: ellipsis; white-space: nowrap }

.waiting { grid-column: 2 / -1; margin: 0; padding-top: 0.7rem; border-top: 4px dotted var(--input); color: var(--muted-foreground); font-size: 0.8rem }

/* Its line is kept even while it's empty, so that the grid doesn't jump as a count is typed. */
.notice { grid-column: 1 / -1; display: flex; align-items: start; min-height: 1.5rem; margin: -0.6rem 0 -0.85rem }

small, span { color: var(--muted-foreground); font-size: 0.8rem }
b { font-size: 1.25rem; line-height: 1.35 }

/* The crowding's figures may take two lines. Every finding keeps room for both, for the same reason. */
@media (width < 80rem) {
  .findings > a > span { height: 2lh; line-height: 1.25; white-space: normal }
}

@media (width < 50rem) {
  .findings { grid-template: 1fr 1fr / repeat(2, minmax(0, 1fr)) }
  .waiting { grid-row: span 2 }
  .findings > a { padding-right: 0.4rem }
  b { font-size: 0.95rem }
  small, span { font-size: 0.72rem }
}
