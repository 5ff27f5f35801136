svg { display: block; width: 100%; height: 13rem; margin-top: 0.5rem; overflow: visible }
.rings { height: 1px; margin: 0 0 -1px }
path, circle { fill: none; stroke: var(--line); opacity: var(--unmarked-opacity, 0.4); vector-effect: non-scaling-stroke; transition: stroke 0.15s, opacity 0.15s }
.marked { stroke: var(--marked); opacity: 0.75 }
