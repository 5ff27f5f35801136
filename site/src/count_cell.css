.count { position: relative; width: 2.9rem; height: 2rem; padding: 0; border: solid var(--border); border-width: 0 1px 1px 0 }
.count.boardings { border-left: 1px solid var(--input) }
.count.corrected { background: var(--pencil-soft) }

input {
  display: block;
  width: 2.9rem;
  height: 2rem;
  min-height: 0;
  padding: 0 1.2rem 0 0;
  border: 0;
  border-radius: 0;
  background: none;
  box-shadow: none;
  text-align: right;
}

input:hover { background: color-mix(in srgb, var(--line) 9%, transparent) }
input:focus { outline: 2px solid var(--line); outline-offset: -2px }
input[aria-invalid="true"] { outline-color: var(--alarm); color: var(--destructive) }
input[readonly] { background: repeating-linear-gradient(135deg, var(--border) 0 1px, transparent 1px 6px) }

.head_count, .head_count input { width: 2.5rem }
.head_count input { padding: 0; font-weight: 700; text-align: center; text-decoration: underline double var(--amber); text-underline-offset: 3px }

ins { position: absolute; top: 0.2rem; right: 0.1rem; font-size: 0.68rem; pointer-events: none }
