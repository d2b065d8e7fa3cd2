.board { display: grid; grid-template-columns: minmax(0, 1fr); gap: inherit }

/* On a wide screen, the forecast has the left column to itself. */
@media (min-width: 62rem) {
  .board { grid-template-columns: minmax(0, 1fr) 23rem; grid-template-rows: auto 1fr }
  .board > :global(:nth-child(2)) { grid-area: 1 / 1 / 3 / 2 }
}

.job {
  display: grid;
  grid-template-columns: repeat(3, auto);
  justify-content: space-between;
  gap: 0.5rem;
  padding: 0.75rem 1.25rem;
  border: 1px solid var(--border);
  border-radius: 14px;
  background: var(--panel);
}

@media (max-width: 40rem) {
  .job { padding-inline: 0.75rem }
}

.job dt { color: var(--muted-foreground); font-size: 0.72rem }
.job dd { font-size: 1.05rem; font-weight: 600 }
