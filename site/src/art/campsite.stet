// Draws the night around the bag. It runs far past the part of the scene that's always in view, so
// that it fills a window of any shape.
import random

// `size` is from 0 to 1.
data Spot { x: F64, y: F64, size: F64 }

const stars = scatter(1, 130, -320.0, 480.0)
const far_pines = scatter(2, 70, 690.0, 720.0)
const near_pines = scatter(3, 30, 730.0, 745.0).filter(spot => spot.x.abs() > 380.0)
const tufts = scatter(4, 60, 750.0, 810.0)
const fireflies = scatter(5, 22, 480.0, 740.0)

fn scatter(seed: u64, count: Size, top: F64, bottom: F64) -> List<Spot> {
  var rng = random.new(seed), spots = List<Spot>()
  for i in 0..count {
    x = 3200.0 * (F64(i) + rng.float()) / F64(count) - 1600.0
    spots.push(Spot { x, y: top + (bottom - top) * rng.float(), size: rng.float() })
  }

  spots
}

pub view Campsite(is_awake: Bool) {
  <g aria-hidden="true">
    <Sky/>
    <path
      fill="#24436a"
      d="M -3000 760 V 600 L -1300 470 L -1000 580 L -640 430 L -380 560 L -120 480 L 180 590 L 520 450 L 860 570 L 1250 460 L 3000 620 V 760 Z"
    />
    <Pines spots={far_pines} scale={0.9} color="#1a3752"/>
    <Pines spots={near_pines} scale={2.2} color="#112538"/>
    <path fill="#1d3d3a" d="M -3000 730 H -900 Q -400 700 0 718 T 900 722 H 3000 V 2400 H -3000 Z"/>
    <ellipse cy="775" rx="430" ry="40" fill="#28504a"/>
    <Tent is_awake={is_awake}/>
    for i, tuft in tufts key i {
      <path class="tuft" d="M {tuft.x} {tuft.y} l -5 -9 m 5 9 v -13 m 0 13 l 6 -10"/>
    }
    <Tree/>
    for i, fly in fireflies key i {
      <circle
        class="firefly"
        cx={fly.x}
        cy={fly.y}
        r="2.5"
        style.animation-delay="{fly.size * -9.0}s"
      />
    }
  </g>
}

view Sky() {
  <defs>
    <linearGradient id="dusk" gradientUnits="userSpaceOnUse" x2="0" y1="-100" y2="680">
      <stop offset="0" stop-color="#131a38"/>
      <stop offset="0.6" stop-color="#263c72"/>
      <stop offset="1" stop-color="#4a7a9c"/>
    </linearGradient>
    <radialGradient id="glow">
      <stop offset="0" stop-color="#ffe9b0" stop-opacity="0.5"/>
      <stop offset="1" stop-color="#ffe9b0" stop-opacity="0"/>
    </radialGradient>
  </defs>
  <rect x="-3000" y="-2000" width="6000" height="2800" fill="url(#dusk)"/>
  for i, star in stars key i {
    <circle
      cx={star.x}
      cy={star.y}
      r={0.8 + 1.2 * star.size}
      fill="#dfe7ff"
      opacity={0.3 + 0.6 * star.size}
    />
  }
  <g transform="translate(275 15)">
    <circle r="120" fill="url(#glow)"/>
    <circle r="38" fill="#fff3cf"/>
    <circle cx="-12" cy="-10" r="8" fill="#efe0b4"/>
    <circle cx="13" cy="9" r="10" fill="#efe0b4"/>
    <circle cx="-10" cy="19" r="4" fill="#efe0b4"/>
  </g>
}

view Pines(spots: [Spot], scale: F64, color: Literal) {
  for i, pine in spots key i {
    <path
      fill={color}
      transform="translate({pine.x} {pine.y}) scale({scale * (0.7 + 0.6 * pine.size)})"
      d="M 0 -130 L 20 -88 H 10 L 32 -46 H 18 L 48 10 V 50 H -48 V 10 L -18 -46 H -32 L -10 -88 H -20 Z"
    />
  }
}

view Tree() {
  <g fill="#3a2a2e">
    <path d="M -875 780 Q -810 740 -810 560 V -2000 H -695 V 560 Q -695 740 -615 780 Q -745 800 -875 780 Z"/>
    <path d="M -720 -110 Q -420 -40 -200 -62 Q 0 -52 110 -56 L 215 -72 L 120 -36 Q -20 -22 -200 -26 Q -440 10 -720 -30 Z"/>
    <path d="M -300 -30 Q -250 0 -205 4 Q -260 12 -330 -20 Z"/>
  </g>
  for i, leaf in leaves key i {
    <path
      class="leaf"
      transform="translate({leaf.0} {leaf.1}) rotate({leaf.2})"
      d="M 0 0 Q 22 -18 50 0 Q 22 18 0 0 H 36"
    />
  }
}

// Each leaf has an x, a y and an angle.
const leaves = [
  (210, -70, -10), (175, -58, 40), (130, -42, 65), (120, -54, -40), (-208, 4, -5), (-222, 4, 50),
  (-262, 0, 95), (-130, -56, -35), (-400, -14, 70), (-420, -14, 115), (-520, -14, 85),
]

view Tent(is_awake: Bool) {
  <g class="tent" class.awake={is_awake} transform="translate(-270 732)">
    <circle class="lamplight" cy="-45" r="230" fill="url(#glow)"/>
    <path class="roof" d="M -30 -108 L 70 -98 L 140 -4 L 45 0 Z"/>
    <path class="front" d="M -30 -108 L 45 0 H -105 Z"/>
    <path class="door" d="M -30 -90 Q -20 -35 8 0 H -68 Q -40 -35 -30 -90 Z"/>
    if is_awake {
      <path fill="#4a2c22" d="M -52 0 Q -50 -22 -38 -24 A 14 14 0 1 1 -22 -24 Q -10 -22 -8 0 Z"/>
      <text class="shout" x="0" y="-124">"HEY!"</text>
    } else {
      for i in 0..3 {
        <text
          class="snore"
          x={-14 + 17 * i}
          y={-116 - 17 * i}
          font-size={16 + 5 * i}
          style.animation-delay="{i - 3}s"
        >
          "z"
        </text>
      }
    }
  </g>
}
