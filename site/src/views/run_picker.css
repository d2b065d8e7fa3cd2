.picker { display: grid; gap: 0.35rem }

.runs {
  display: grid;
  grid-template-columns: 2.7rem repeat(20, 1fr);
  align-items: center;
  gap: 3px;
}

.caption { font-size: 0.75rem; font-weight: 700 }

.choice {
  display: block;
  border-radius: 6px;
  background: var(--paper);
  font-size: 0.75rem;
  line-height: 1.6rem;
  text-align: center;
}

.choice[data-outcome=works] { background: var(--success-soft); color: var(--good) }

.choice[data-outcome=fails] {
  background: var(--destructive-soft);
  color: var(--bad);
  text-decoration: line-through;
}

.choice.is-faded:not(:has(:checked)) { opacity: 0.35 }
.choice.is-actual { box-shadow: 0 0 0 3px var(--signal); font-weight: 700 }
.choice:has(:checked) { background: var(--trace); color: var(--panel) }

.readout, .keys { color: var(--muted-foreground); font-size: 0.82rem }

/* The hint keeps its room, so that nothing moves under a press that takes the focus away. */
.picker:not(:has(:focus-visible)) .keys { visibility: hidden }

@media (max-width: 40rem) {
  .runs { grid-template-columns: 2.1rem repeat(10, 1fr) }
  .caption { grid-row: span 2 }
  .choice { line-height: 2rem }
  .readout { min-height: 2lh }
}

/* The words name these colours, and the lines on the charts have them too. */
@media (forced-colors: active) {
  .choice:is([data-outcome], :has(:checked)) { forced-color-adjust: none }
  .choice.is-actual { box-shadow: 0 0 0 3px var(--signal), 0 0 0 4px CanvasText }
}
