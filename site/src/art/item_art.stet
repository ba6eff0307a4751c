// Draws the things in the bag. Each fills the circle that the physics gives it. The noisy ones are
// all red enamel, so that they can be told at a glance.
import ../item { Kind }

pub view ItemArt(kind: Kind) {
  <g class="item">
    match kind {
      :marshmallow => <Marshmallow/>
      :cup => <Cup/>
      :apple => <Apple/>
      :kettle => <Kettle/>
      :pot => <Pot/>
      :melon => <Melon/>
    }
  </g>
}

view Marshmallow() {
  <rect x="-16" y="-16" width="32" height="32" rx="11" fill="#fffaf2"/>
  <path class="trim" d="M -12 -9 Q 0 -3 12 -9" stroke="#ecd9cb"/>
  <g stroke="none">
    <circle cx="-10" cy="6" r="3" fill="#ffc4cb"/>
    <circle cx="10" cy="6" r="3" fill="#ffc4cb"/>
    <circle cx="-6" cy="1" r="1.8" fill="#4a3333"/>
    <circle cx="6" cy="1" r="1.8" fill="#4a3333"/>
  </g>
  <path class="trim" d="M -2.5 5 Q 0 8 2.5 5" stroke="#4a3333" stroke-width="1.5"/>
}

view Cup() {
  <path class="trim" d="M 8 -6 C 20 -8 20 9 7 7" stroke="#dfe5ee" stroke-width="3.5"/>
  <path d="M -15 -12 H 10 L 9 9 Q 8 16 1 16 H -6 Q -13 16 -14 9 Z" fill="#e5483c"/>
  <rect x="-16" y="-15" width="27" height="6" rx="3" fill="#dfe5ee"/>
  <path class="shine" d="M -9 -4 V 8"/>
}

view Apple() {
  <path
    d="M 0 -20 C 16 -32 30 -16 28 2 C 26 20 12 31 0 27 C -12 31 -26 20 -28 2 C -30 -16 -16 -32 0 -20 Z"
    fill="#b4d94e"
  />
  <path class="trim" d="M 0 -16 Q 0 -24 -3 -28" stroke-width="3"/>
  <path d="M 1 -21 Q 6 -32 16 -26 Q 11 -16 1 -21 Z" fill="#4f9a45"/>
  <path class="shine" d="M -20 0 Q -21 -12 -12 -16"/>
}

view Kettle() {
  <path class="trim" d="M -17 -10 C -17 -33 15 -33 15 -10" stroke="#dfe5ee" stroke-width="4"/>
  <path d="M 17 0 L 23 -14 L 30 -12 L 23 14 Z" fill="#dfe5ee"/>
  <path d="M -1 -15 C 26 -15 32 22 13 26 Q -1 29 -15 26 C -36 22 -30 -15 -1 -15 Z" fill="#e5483c"/>
  <circle cx="-1" cy="-18" r="3.5" fill="#dfe5ee"/>
  <path d="M -13 -11 Q -1 -21 11 -11 Z" fill="#dfe5ee"/>
  <path class="trim" d="M -23 16 Q -1 23 21 16" stroke="#a52d2c" stroke-width="3"/>
  <path class="shine" d="M -19 8 Q -19 -1 -13 -5"/>
}

view Pot() {
  <rect x="-41" y="-11" width="82" height="10" rx="5" fill="#dfe5ee"/>
  <path d="M -34 -19 C -43 14 -28 40 0 40 C 28 40 43 14 34 -19 Z" fill="#e5483c"/>
  <circle cy="-35" r="6" fill="#dfe5ee"/>
  <path d="M -31 -20 Q 0 -45 31 -20 Z" fill="#c53832"/>
  <rect x="-36" y="-23" width="72" height="8" rx="4" fill="#dfe5ee"/>
  <path class="trim" d="M -18 30 Q 14 40 29 12" stroke="#a52d2c" stroke-width="4"/>
  <path
    class="speckles"
    d="M -8 -4 h 0 M 12 -7 h 0 M 23 2 h 0 M 4 9 h 0 M -12 16 h 0 M 13 19 h 0 M -1 24 h 0"
  />
  <path class="shine" d="M -27 -7 Q -29 7 -23 17"/>
}

view Melon() {
  <circle r="40" fill="#77c46a"/>
  <path
    class="trim"
    d="M 0 -36 V 36 M -5 -36 Q -30 0 -5 36 M 5 -36 Q 30 0 5 36 M -12 -34 Q -52 0 -12 34 M 12 -34 Q 52 0 12 34"
    stroke="#2f7d46"
    stroke-width="6"
  />
  <path class="shine" d="M -28 -12 Q -25 -23 -16 -28"/>
}
