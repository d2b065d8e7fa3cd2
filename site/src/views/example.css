.example { display: grid; gap: 0.5rem }
.chart { display: grid; gap: 0.375rem; padding-left: 2.9rem }
p { color: var(--muted-foreground); font-size: 0.875rem }
