.halves { display: flex; flex-wrap: wrap; align-items: center; gap: 0.35rem 0.75rem }
p { color: var(--muted-foreground); font-size: 0.82rem }
