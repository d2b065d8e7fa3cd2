.guide { width: min(40rem, 100% - 1rem); max-width: none }
h2 { outline: none; font-size: 1.5rem }
h3 { margin: 0.9rem 0 0.15rem; font-size: 0.95rem }
p { margin: 0; font-size: 0.9rem }
p + p { margin-top: 0.4rem }
button { margin-top: 1rem }
