.seascape {
  --sea-level: 1.1rem;
  position: relative;
  display: block;
  min-height: 9.5rem;
  padding: 0.8rem 1.25rem 4.25rem;
  overflow: hidden;
  border-radius: 14px;
  color: #fff;
  isolation: isolate;
}

.seascape > :global(p) { color: #e4eff8; font-size: 0.85rem }
.seascape > :global(h1) { max-width: 75%; font-size: clamp(1.3rem, 3vw, 1.9rem); line-height: 1.2 }

.art, .art > * { position: absolute }
.art { inset: 0; z-index: -1; background: linear-gradient(#14375a 15%, #3d5f8a 55%, #e59a72 92%) }
.noon { inset: 0; background: linear-gradient(#17598f, #4f9fd1 60%, #b5dcf0) }
.storm { inset: 0; background: linear-gradient(#232f3a, #5b6b78) }

svg { display: block; overflow: visible }
.white { fill: #f4f7fa }
.yellow { fill: var(--signal) }

.turbine { bottom: 0; aspect-ratio: 80 / 124; translate: 50% 0 }
.near { right: 17%; height: 96% }
.far { right: 8%; bottom: 1.3rem; height: 55%; opacity: 0.7 }
.farther { right: 3%; bottom: 1.5rem; height: 36%; opacity: 0.5 }
.rotor { animation: turn 5s linear infinite paused }
.far .rotor { animation-delay: -1s }
.rotor.is-turning { animation-play-state: running }
.hub { fill: #f4f7fa }
.hub.is-stopped, .alarm { fill: #ff4b3a; animation: blink 1.2s infinite alternate }
.alarm { animation-duration: 0.3s }

.harbour { bottom: 0.55rem; left: 0; width: 8rem }

/* The boat's bow is at the turbine when it's at the end of the lane. */
.lane { right: calc(17% + 4rem); bottom: calc(var(--sea-level) - 0.1rem); left: 8.2rem }
.berth { position: absolute; width: 3.75rem }
.berth.is-homeward { scale: -1 1 }
.boat { animation: roll 1.6s ease-in-out infinite alternate }

/* A swell is a strip of crests, with the water below it as its border. */
.swell { right: 0; bottom: 0; left: 0; box-sizing: content-box; border-bottom: solid }
.swell svg { width: 150rem; height: 100%; fill: currentColor; animation: drift 5s linear infinite }
.back { border-width: calc(var(--sea-level) + 0.5rem); color: #2b6f9e }
.back svg { animation-duration: 9s; animation-delay: -4s }
.front { border-width: calc(var(--sea-level) - 0.2rem); color: #0f4468 }

.seascape[data-size=tall] { --sea-level: 1.75rem; padding-bottom: 6.5rem }
[data-size=tall] .harbour { bottom: 1.2rem }

@keyframes turn { to { rotate: 360deg } }
@keyframes blink { to { opacity: 0.35 } }
@keyframes roll { from { rotate: -2.5deg } to { rotate: 2.5deg; translate: 0 -2px } }
@keyframes drift { to { translate: -6.25rem 0 } }

@media (max-width: 62rem) {
  [data-size=tall] .near { height: 7.5rem }
  [data-size=tall] :is(.far, .farther) { height: 3.5rem }
}

@media (max-width: 40rem) {
  .seascape { padding-inline: 0.75rem }
  .harbour { width: 5.5rem; bottom: 0.8rem }
  .near { height: 6.5rem }
  .far { right: 5%; height: 3.5rem }
  .farther { display: none }
  .lane { right: calc(17% + 3rem); left: 5.6rem }
  .berth { width: 2.75rem }
}

@media (prefers-reduced-motion: reduce) {
  .art * { animation: none !important }
}

/* There's no sky behind them then. */
@media (forced-colors: active) {
  .turbine .white { fill: CanvasText }
}

/* A printer leaves out the sky that the white words stand on. */
@media print {
  .seascape { min-height: 0; padding-bottom: 0.8rem }
  .seascape, .seascape > :global(p) { color: var(--navy) }
  .seascape > :global(h1) { max-width: none }
  .art { display: none }
}
