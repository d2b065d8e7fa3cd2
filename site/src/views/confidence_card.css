.gauges {
  position: relative;
  display: grid;
  grid-template-columns: repeat(28, 1fr);
  height: 11rem;
  margin: 0.5rem 0 1.75rem 2.6rem;
  border-block: 1px solid var(--border);
  background: linear-gradient(var(--border), var(--border)) center / 100% 1px no-repeat;
}

.tick, .gauge span { position: absolute; color: var(--muted-foreground); font-size: 0.72rem }
.tick { right: calc(100% + 0.35rem); translate: 0 50% }

.gauge { position: relative }
.gauge span { top: calc(100% + 0.4rem); width: 100%; text-align: center }
.gauge[data-place=only] { grid-column: span 2 }
.gauge[data-place=first] span { width: 200% }
.gauge[data-place=first] i { left: 62% }
.gauge[data-place=second] i { left: 38% }
.gauge:not([data-place=only]) .chance { width: 70% }
.gauge i { position: absolute; left: 50%; translate: -50% 50% }
.gauge .gap { width: 6px; translate: -50% 0; background: var(--run); opacity: 0.55 }
.gauge .gap.is-over { background: var(--bad) }
.chance { width: min(1.5rem, 85%); height: 3px; background: var(--good) }
.said { width: 11px; height: 11px; border-radius: 50%; background: var(--foreground) }

.key-said { --key: var(--foreground) }
.legend .key-said::before { width: 11px; height: 11px; border-radius: 50% }
.key-chance { --key: var(--good) }
.key-over { --key: var(--bad) }
.key-under { --key: var(--run) }
.legend :is(.key-over, .key-under)::before { width: 6px; height: 14px; opacity: 0.55 }

@media (forced-colors: active), print {
  .gauges { background: none }
  .gauges::before { content: ""; position: absolute; inset: 50% 0 auto; border-top: 1px dotted }
  .gauge i { forced-color-adjust: none; print-color-adjust: exact }
  .gauge .gap, .legend :is(.key-over, .key-under)::before { opacity: 1 }
}
