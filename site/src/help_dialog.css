h2 { outline: 0 }
h3 { margin: 1rem 0 0; font-size: 0.95rem }
p { margin: 0.3rem 0 0 }
