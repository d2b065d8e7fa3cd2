// The harbour, the boat and the wind farm. The motion of the sea and the rotors is in the styles.

pub data Scene {
  // The boat's place, from 0 at the quay to 1 at the turbine.
  distance: F64 = 0.0,
  is_homeward: Bool = false,
  wave_metres: F64 = 1.0,
  // How much of the day has gone, from 0 to 1.
  daytime: F64 = 0.0,
  is_in_trouble: Bool = false,
  is_mended: Bool = false,
}

pub view Seascape(scene: Scene, children: view(), ...header) {
  <header class="seascape" ...>
    <div class="art" aria-hidden="true">
      <div class="noon" style.opacity={1.0 - (2.0 * scene.daytime - 1.0).abs()}></div>
      <div class="storm" style.opacity={((scene.wave_metres - 1.2) * 0.6).clamp(0.0, 0.7)}></div>
      <div class="turbine far"><Turbine is_turning={true}/></div>
      <div class="turbine farther"><Turbine is_turning={true}/></div>
      <div class="swell back" style.height="{0.45 * scene.wave_metres}rem"><Swell/></div>
      <div class="turbine near"><Turbine is_turning={scene.is_mended}/></div>
      <Harbour/>
      <div class="lane">
        <div
          class="berth"
          class.is-homeward={scene.is_homeward}
          style.left="{100.0 * scene.distance}%"
          style.bottom="{0.25 * scene.wave_metres}rem"
        >
          <Boat is_in_trouble={scene.is_in_trouble}/>
        </div>
      </div>
      <div class="swell front" style.height="{0.6 * scene.wave_metres}rem"><Swell/></div>
    </div>
    children()
  </header>
}

view Swell() {
  <svg viewBox="0 0 480 10" preserveAspectRatio="none">
    <path d="M 0 5 q 5 -10 10 0 {"t 10 0 ".repeat(47)} V 11 H 0 Z"/>
  </svg>
}

view Turbine(is_turning: Bool) {
  <svg viewBox="-40 -40 80 124">
    <path class="white" d="M -1.2 0 h 2.4 l 1.3 60 h -5 Z"/>
    <path class="yellow" d="M -3 60 h 6 v 24 h -6 Z M -7 59 h 14 v 2 h -14 Z"/>
    <g class="rotor" class.is-turning={is_turning}>
      for angle in [0, 120, 240] {
        <path
          class="white"
          d="M -1 0 L -2.6 -9 L 0 -39 L 1.2 -9 L 1 0 Z"
          transform="rotate({angle})"
        />
      }
    </g>
    <circle class="hub" class.is-stopped={not is_turning} r="2.8"/>
  </svg>
}

view Harbour() {
  <svg class="harbour" viewBox="0 0 110 56">
    <path fill="#c8553d" d="M 2 36 V 20 l 10 -10 l 10 10 V 36 Z"/>
    <path fill="#e9b44c" d="M 23 36 V 23 l 9 -8 l 9 8 V 36 Z"/>
    <path fill="#3f8f7d" d="M 42 36 V 26 l 11 -7 l 11 7 V 36 Z"/>
    <path
      fill="#fff4d6"
      d="M 7 22 h 3 v 4 h -3 Z M 14 22 h 3 v 4 h -3 Z M 30 25 h 4 v 4 h -4 Z M 50 28 h 6 v 8 h -6 Z"
    />
    <path class="white" d="M 91 36 l 2 -22 h 6 l 2 22 Z"/>
    <path fill="#c8553d" d="M 92 27 l 0.5 -6 h 7 l 0.5 6 Z M 92 10 l 4 -4 l 4 4 Z"/>
    <path class="yellow" d="M 93.5 10 h 5 v 4 h -5 Z"/>
    <path fill="#8a949c" d="M 0 36 h 106 l 4 20 H 0 Z"/>
  </svg>
}

view Boat(is_in_trouble: Bool) {
  <svg class="boat" viewBox="0 0 60 34">
    <path class="white" d="M 10 21 v -7 h 6 v -5 h 14 l 6 12 Z M 20 9 V 2 h 1 v 7 Z"/>
    <path fill="#0d2c45" d="M 19 11 h 10 l 2 4 h -12 Z"/>
    <path fill="#f06a2a" d="M 2 21 h 36 l 21 -2 l -7 15 H 5 Z"/>
    if is_in_trouble { <circle class="alarm" cx="20.5" cy="2" r="3.5"/> }
  </svg>
}
