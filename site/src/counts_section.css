/* While the grid is narrow, the chosen trip fits beside it. */
.workbench { display: flex; flex-wrap: wrap; align-items: start; gap: 1rem 2rem }
.workbench > :global(.trip-panel) { flex: 1 1 28rem; min-width: 0 }
