p.muted { font-size: 0.875rem }

ul {
  display: grid;
  grid-template-columns: repeat(auto-fill, minmax(min(28rem, 100%), 1fr));
  gap: 0.5rem;
  margin: 0;
  padding: 0;
}

li {
  display: grid;
  grid-template: auto 1fr / 1fr 1fr;
  gap: 0.35rem 1rem;
  margin: 0;
  padding: 0.75rem;
  border-radius: 10px;
  background: var(--paper);
}

h3 { grid-column: span 2; font-size: 0.95rem }
.change-same_call { color: var(--good) }
.change-much_surer, .change-much_less_sure { color: var(--luck) }
.change-for_the_better { color: var(--run) }
.change-for_the_worse { color: var(--bad) }

.showing { display: grid; grid-template-rows: auto auto 1fr auto; font-size: 0.875rem }
.showing + .showing { padding-left: 1rem; border-left: 1px solid var(--border) }
small { color: var(--muted-foreground) }
q { margin: 0.25rem 0; font: italic 0.95rem/1.25 var(--font-heading) }
