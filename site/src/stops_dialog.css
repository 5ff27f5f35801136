ol { max-height: 55dvh; margin: 0.75rem -3px 0; padding: 3px; overflow: auto; list-style: none; outline: 0 }
li { display: flex; gap: 0.25rem; margin: 0 0 0.3rem }
input { flex: 1; min-width: 0 }
