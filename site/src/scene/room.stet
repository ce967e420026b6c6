// The dining room and its furniture.
import ./layout

pub view Walls() {
  <defs>
    <pattern id="wallpaper" width="64" height="80" patternUnits="userSpaceOnUse">
      <rect width="64" height="80" fill="#3a6b60"/>
      <path d="M0 0 V80 M64 0 V80" stroke="#346157" stroke-width="14"/>
      <path d="M32 22 Q44 40 32 58 Q20 40 32 22Z" fill="#47796c"/>
    </pattern>
    <radialGradient id="glow">
      <stop offset="0" stop-color="#ffdc8a" stop-opacity="0.45"/>
      <stop offset="1" stop-color="#ffdc8a" stop-opacity="0"/>
    </radialGradient>
    <radialGradient id="gloom" gradientUnits="userSpaceOnUse" cx="0" cy="200" r="720">
      <stop offset="0.35" stop-color="#060d0c" stop-opacity="0"/>
      <stop offset="1" stop-color="#060d0c" stop-opacity="0.75"/>
    </radialGradient>
  </defs>
  <rect x="-900" width="1800" height="540" fill="url(#wallpaper)"/>
  <rect x="-900" y="300" width="1800" height="240" fill="#46291f"/>
  <rect x="-900" y="292" width="1800" height="12" fill="#603a29"/>
  for panel in -6..6 {
    <rect class="panel" x={panel * 150 + 14} y="324" width="122" height="240"/>
  }
  <Painting x={-410}>
    <path fill="#3e7196" d="M-60 18 q15 -8 30 0 t30 0 t30 0 t30 0 V46 H-60Z"/>
    <path fill="#f8f1e1" d="M2 -34 V8 H30Z M-3 -26 V8 H-24Z"/>
    <path fill="#6b3524" d="M-32 11 H34 L22 25 H-22Z"/>
  </Painting>
  <Painting x={410}>
    <path fill="#6b8f43" d="M-60 22 Q0 4 60 20 V46 H-60Z"/>
    <path
      class="goat"
      d="M-14 -2 H22 V12 H-14Z M-12 12 V30 M20 12 V30 M22 -2 L28 -8 M-12 2 L-21 -18 L-34 -10 L-19 -8 M-30 -8 V-2"
    />
    <path class="horn" d="M-21 -21 Q-18 -34 -6 -30"/>
  </Painting>
  <circle cy="230" r="340" fill="url(#glow)"/>
}

view Painting(x: Int, children: view()) {
  <g transform="translate({x} 112)">
    <path class="wire" d="M-40 -48 L0 -80 L40 -48"/>
    <rect x="-60" y="-46" width="120" height="92" fill="#a9c3bb"/>
    children()
    <rect class="frame" x="-62" y="-48" width="124" height="96"/>
  </g>
}

pub view ChairBack() {
  <path class="chair" d="M-84 320 V30 Q-84 -22 0 -26 Q84 -22 84 30 V320"/>
}

// The table, with a place laid at each of the `angles`.
pub view Table(angles: [F64]) {
  <path fill="#cdbf9f" d="M-410 446 H410 L418 560 H-418Z"/>
  <ellipse fill="#f1e7cf" cy="446" rx="410" ry="96"/>
  <ellipse class="hem" cy="446" rx="396" ry="89"/>
  <ellipse fill="#9c2f36" cy="448" rx="170" ry="30"/>
  <ellipse class="hem" cy="448" rx="158" ry="25"/>
  for i, angle in angles key i {
    plate = layout.plate_at(angle)
    <g transform="translate({plate.x} {plate.y})">
      <ellipse class="plate" rx="44" ry="14"/>
      <ellipse fill="#dd9445" rx="26" ry="7"/>
      <g transform="translate({-58.0 * angle.sin() - 24.0 * (2.0 * angle).sin()} {8.0 * angle.cos()})">
        <path fill="#8a2230" d="M-10 -30 H10 Q10 -16 0 -16 Q-10 -16 -10 -30Z"/>
        <path class="glass" d="M-9 -40 Q-14 -16 0 -16 Q14 -16 9 -40 M0 -16 V0 M-8 1 H8"/>
      </g>
    </g>
  }
  <Candelabra/>
}

view Candelabra() {
  <g transform="translate(0 448)">
    <path class="brass" d="M0 0 V-62 M-40 -52 Q-40 -22 0 -26 Q40 -22 40 -52 M-18 0 H18"/>
    for arm in -1..=1 {
      <g transform="translate({arm * 40} {arm.abs() * 10 - 62})">
        <rect class="candle" x="-5" y="-38" width="10" height="38" rx="2"/>
        <path class="brass" d="M-8 0 H8"/>
        <circle cy="-50" r="40" fill="url(#glow)"/>
        <path class="flame" d="M0 -64 Q12 -42 0 -40 Q-12 -42 0 -64Z"/>
      </g>
    }
  </g>
}

// The dark beyond the candlelight, which goes over the room and its people.
pub view Gloom() {
  <rect x="-900" width="1800" height="540" fill="url(#gloom)"/>
}
