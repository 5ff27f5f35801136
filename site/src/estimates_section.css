.estimates { display: flex; flex-wrap: wrap; align-items: center; gap: 0.4rem 0.75rem; margin-top: 0.75rem }
h2 { margin: 0; font-size: 1.3rem }
select { width: auto; max-width: 100%; font-weight: 600 }
p { margin: 0; overflow-wrap: anywhere }

.doubtful, .doubtful ul { display: flex; flex-wrap: wrap; align-items: center; gap: 0.35rem 0.5rem; min-width: 0 }
.doubtful ul { margin: 0; padding: 0; list-style: none }
.doubtful li { max-width: 100%; height: auto; margin: 0; white-space: normal; overflow-wrap: anywhere }
