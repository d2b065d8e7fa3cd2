.cards { display: grid; grid-template-columns: minmax(0, 1fr); gap: inherit }
.cards :global(.whole-row) { grid-column: 1 / -1 }
.next-step { display: flex; flex-wrap: wrap; align-items: center; justify-content: space-between }

@media (min-width: 62rem) {
  .cards { grid-template-columns: minmax(0, 3fr) minmax(0, 2fr) }
}

/* Each card stays on one sheet. In a grid, one that's moved to the next can overlap another. */
@media print {
  main.page, .cards { display: block }
  .cards > :global(.panel) { margin-top: 0.75rem; break-inside: avoid }
  .next-step :is(button, .button) { display: none }
}
