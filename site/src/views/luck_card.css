/* The graph takes up whatever height the card beside this one leaves. */
#luck { grid-template-rows: auto 1fr auto }
figure { display: grid; grid-template-rows: minmax(16.5rem, 1fr) auto auto }
.graph { position: relative; margin: 0 0.5rem 0 2.6rem }
svg { position: absolute; width: 100%; height: 100%; overflow: visible }
line, polyline { fill: none; stroke-linejoin: round; vector-effect: non-scaling-stroke }
line { stroke: var(--border) }
line.zero { stroke: var(--input) }
polyline { stroke: var(--key); stroke-width: 2.5 }
polyline.best { stroke-width: 1.5; stroke-dasharray: 5 4 }
polygon { fill: var(--signal); opacity: 0.2 }

.judgment { --key: var(--run) }
.points { --key: var(--luck) }
.best { --key: var(--input) }

.tick, .numbers { color: var(--muted-foreground); font-size: 0.72rem }
.tick { position: absolute; right: calc(100% + 0.35rem); translate: 0 50% }
.numbers { display: flex; margin: 0 0.5rem 0 2.6rem }
.numbers span { flex: 1; translate: 50% 0; text-align: center }

h3 { font-size: 0.95rem }
.verdicts { display: grid; grid-template-columns: 1fr 1fr; gap: 0.5rem }

.verdicts > div {
  padding: 0.6rem 0.75rem;
  border-top: 3px solid var(--tone);
  border-radius: 4px 4px 10px 10px;
  background: var(--paper);
}

.verdicts > .verdict-wasted_wait { grid-column: span 2 }
.verdicts h3 { color: var(--tone) }
.verdicts small { display: block; color: var(--muted-foreground); font-size: 0.75rem }

.verdicts p {
  display: flex;
  flex-wrap: wrap;
  gap: 0.25rem;
  min-height: 1.7rem;
  margin-top: 0.4rem;
  font-size: 0.8rem;
  line-height: 1.7rem;
}

.verdicts a {
  width: 1.7rem;
  border-radius: 50%;
  background: var(--tone);
  color: var(--panel);
  font-weight: 600;
  text-align: center;
  text-decoration: none;
}

@media print {
  .verdicts a { print-color-adjust: exact }
}
