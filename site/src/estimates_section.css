.estimates { display: flex; flex-wrap: wrap; align-items: center; gap: 0.4rem 0.75rem; margin-top: 0.75rem }
h2 { margin: 0; font-size: 1.3rem }
select { width: auto; max-width: 100%; font-weight: 600 }
p { margin: 0 }
