.plot { --zone: #f03e2e; position: relative }
.plot-waves { height: 15.5rem }

/* The margin makes room for a tick on the chart's top edge. */
.plot-wind { height: 10.5rem; margin-top: 0.5rem }

svg { display: block; width: 100%; height: 100%; border-radius: 6px; background: var(--chart) }
line, polyline { fill: none; stroke-linejoin: round; vector-effect: non-scaling-stroke }

.grid { stroke: var(--border); stroke-width: 1; opacity: 0.6 }
.zone { fill: var(--zone); opacity: var(--zone-opacity) }
.limit { stroke: var(--bad); stroke-width: 2 }
.run { stroke: var(--run); stroke-width: 1.2; opacity: 0.6 }
.is-answered .run { stroke: var(--good); opacity: 0.45 }
.is-answered .run.is-failing { stroke: var(--bad) }
.plot .run.is-faded { opacity: 0.12 }

.bold { stroke-width: 2.5; stroke-linecap: round }
.traced .bold { stroke: var(--trace); stroke-width: 3 }
.actual .halo { stroke: var(--signal); stroke-width: 6; stroke-linecap: round }
.actual .bold { stroke: var(--actual) }

/* A line is too thin to point at, so each has a wider one over it that isn't seen. */
.handles polyline { stroke: transparent; stroke-width: 7; pointer-events: stroke }

figcaption, .tick, .limit-label {
  position: absolute;
  font-size: 0.72rem;
  line-height: 1.2;
  white-space: nowrap;
  pointer-events: none;
}

figcaption {
  right: 0.25rem;
  bottom: 0.25rem;
  padding: 0.1rem 0.4rem;
  border-radius: 4px;
  background: var(--panel);
  font-weight: 700;
}

.tick { right: calc(100% + 0.35rem); translate: 0 50%; color: var(--muted-foreground) }

/* The labels hang from the top of their zones, where they hide no line that's near a limit.
   A line that leaves by the top passes behind them. */
.limit-label {
  top: 0.3rem;
  translate: -50% 0;
  border-radius: 3px;
  background: color-mix(in srgb, var(--zone) calc(100% * var(--zone-opacity)), var(--chart));
  color: var(--bad);
  font-weight: 700;
}

@media (max-width: 40rem) {
  .tick { font-size: 0.62rem }
  .plot-waves .limit-label { font-size: 0.62rem; writing-mode: vertical-rl }
}
