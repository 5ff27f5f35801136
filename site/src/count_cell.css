.count { min-width: 2.9rem; padding: 0; border: solid var(--border); border-width: 0 1px 1px 0 }
.count.boardings { border-left: 1px solid var(--input) }
.count.corrected { background: var(--pencil-soft) }
.count:hover { background: color-mix(in srgb, var(--line) 12%, transparent) }
.count:focus-within { outline: 2px solid var(--line); outline-offset: -2px }
.count:has([aria-invalid="true"]) { outline-color: var(--alarm); background: var(--destructive-soft) }
.count:has([readonly]) { background: repeating-linear-gradient(135deg, var(--border) 0 1px, transparent 1px 6px) }
.count.unserved:not(:has([aria-invalid="true"])) { background: var(--unserved) }
.count.unserved.impossible:not(:has([aria-invalid="true"])) { background: var(--alarm) }
.impossible :is(input:not([aria-invalid="true"]), ins) { color: var(--on-alarm); font-weight: 700 }

/* A large correction widens its column, so that it never covers the count. */
label { display: flex; gap: 0; margin: 0; font-weight: 400; cursor: cell }
ins { padding: 0.15rem 0.1rem 0; font-size: 0.68rem }

input { flex: none; width: calc(3ch + 0.3rem); height: 2rem; min-height: 0; padding: 0; border: 0; border-radius: 0; outline: 0; background: none; box-shadow: none; text-align: right }

.count.head_count { min-width: 2.5rem }
.head_count input { width: 2.4rem; font-weight: 700; text-align: center }

@media (forced-colors: active) {
  .count.impossible:focus-within { outline-color: Canvas; outline-offset: -4px }
  .count:has([aria-invalid="true"]):focus-within { outline: 3px dashed CanvasText }
}
