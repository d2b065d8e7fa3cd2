header { display: flex; align-items: start; justify-content: space-between; gap: 0.5rem 1rem }
header p { font-size: 0.875rem }
header :global([role=tablist]) { flex: none }
section :global([role=tabpanel]) { margin: 0; padding: 0 }

.charts { display: grid; gap: 0.375rem; padding: 0 0.4rem 0 2.9rem }

.timeline { position: relative; height: 2.5rem; font-size: 0.75rem; font-weight: 600 }

.leg {
  position: absolute;
  bottom: 0;
  border: 1px solid var(--panel);
  border-radius: 5px;
  background: var(--water);
  line-height: 1.35rem;
  text-align: center;
  transition: left 0.2s;
}

.leg-transfer_up, .leg-transfer_down { background: var(--signal); color: var(--navy) }
.leg-work { background: var(--primary); color: var(--primary-foreground) }

.deadline {
  position: absolute;
  inset: 0 auto 0 0;
  padding-right: 0.35rem;
  border-right: 2px solid;
  color: var(--muted-foreground);
  line-height: 1;
  text-align: right;
}

.deadline.is-missed { color: var(--bad) }

.hours { position: relative; height: 1rem; color: var(--muted-foreground); font-size: 0.72rem }
.hours span { position: absolute; translate: -50% 0 }

@media (max-width: 40rem) {
  header { flex-direction: column }
  .charts { padding-left: 2.3rem }
  .hours span:nth-child(even) { display: none }
  .hours { font-size: 0.62rem }
  .leg { font-size: 0.6rem }
  .deadline { font-size: 0.62rem }

  /* An hour is too narrow for a word here, so the transfers are shown as arrows. */
  .leg-transfer_up, .leg-transfer_down {
    forced-color-adjust: none;
    overflow: hidden;
    color: transparent;
    white-space: nowrap;
  }

  .leg-transfer_up::before, .leg-transfer_down::before {
    content: "↑" / "";
    position: absolute;
    inset: 0;
    color: var(--navy);
    font-size: 0.8rem;
  }

  .leg-transfer_down::before { content: "↓" / "" }
}
