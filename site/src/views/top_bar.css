.top-bar {
  display: flex;
  align-items: center;
  justify-content: space-between;
  gap: 0.5rem;
  min-height: 3rem;
  padding: 0 max(1rem, 50% - 39rem);
  background: var(--navy);
  color: #fff;
}

.name {
  display: flex;
  align-items: center;
  gap: 0.4rem;
  color: inherit;
  font: 600 1.15rem var(--font-heading);
  text-decoration: none;
}

.name img { width: 2rem; height: 2rem }

button, .report { padding: 0.35rem 0.5rem; color: #fff; font-size: 0.875rem; text-decoration: none }
button:hover, .report:hover, .report[aria-current] { color: var(--signal) }

nav { display: flex; align-items: center; gap: 0.25rem }

.morning {
  flex: 0 1 1.6rem;
  width: 1.6rem;
  border-radius: 1rem;
  background: #ffffff1a;
  color: #9db4c7;
  font-size: 0.72rem;
  font-weight: 600;
  line-height: 1.6rem;
  text-align: center;
  text-decoration: none;
}

a.morning { background: #fff; color: var(--navy) }
.morning[data-grade=sound] { background: #4fd1b0 }
.morning[data-grade=weak] { border-radius: 4px; background: #ff8574 }
.morning[aria-current] { box-shadow: 0 0 0 2px var(--navy), 0 0 0 4px var(--signal) }

@media (max-width: 52rem) {
  .top-bar { flex-wrap: wrap; gap: 0.25rem; padding: 0.4rem 0.5rem }
  nav { order: 1; justify-content: center; gap: 2px; width: 100% }
  .morning { min-width: 0 }
}

.alert { justify-content: center; border-radius: 0; text-align: center }

@media (forced-colors: active) {
  a.morning { forced-color-adjust: none; border: 1px solid CanvasText; outline-color: CanvasText }
  .report[aria-current] { background: Highlight; color: HighlightText }
}

@media print {
  .top-bar { background: none; color: var(--navy) }
  button, .report { display: none }
  span.morning { color: var(--muted-foreground) }
  a.morning { print-color-adjust: exact; border: 1px solid }
}
