// Draws the cloth of the bag, cut away so that its pockets show.
import ../link { Link }
import ../pattern { outline }
import ./paths { along, through }

const sack = through(outline) + " Z"

pub view Cloth(stitches: [Link]) {
  live seams = along(stitches)

  <defs>
    <radialGradient id="lining" cy="0.55" r="0.62">
      <stop offset="0" stop-color="#6d4a3a"/>
      <stop offset="1" stop-color="#3d2829"/>
    </radialGradient>
    <pattern id="quilting" width="56" height="56" patternUnits="userSpaceOnUse">
      <path class="quilting" d="M 0 0 L 56 56 M 56 0 L 0 56"/>
    </pattern>
    <clipPath id="sack"><path d={sack}/></clipPath>
  </defs>
  <path d={sack} fill="url(#lining)"/>
  <path d={sack} fill="url(#quilting)"/>
  <path class="middle" d="M 0 40 V 540"/>
  <path class="fold" d={@seams} clip-path="url(#sack)"/>
  <path class="seam-edge" d={@seams}/>
  <path class="seam" d={@seams}/>
  <path class="thread" d={@seams}/>
  <Neck/>
}

view Neck() {
  <path
    class="canvas"
    d="M -24 28 L -46 -6 Q -30 -14 -18 -2 Q 0 -14 18 -2 Q 30 -14 46 -6 L 24 28 Z"
  />
  <path class="canvas" d="M -24 26 L -96 62 Q -62 72 -40 60 Q 0 78 40 60 Q 62 72 96 62 L 24 26 Z"/>
  <path
    class="crease"
    d="M -18 -2 L -10 20 M 18 -2 L 10 20 M -14 34 L -40 60 M 14 34 L 40 60 M 0 36 V 54"
  />
  <path class="rope-edge" d="M -26 22 H 26 M -27 31 H 27"/>
  <path class="rope" d="M -26 22 H 26 M -27 31 H 27"/>
}

// The rope hangs straight down, whichever way the bag leans.
pub view Rope() {
  <path class="rope-edge" d="M 0 4 V -28 M -9 -28 L -6 -58 M 0 -27 L 3 -58 M 9 -27 L 12 -57"/>
  <path class="rope" d="M 0 4 V -28 M -9 -28 L -6 -58 M 0 -27 L 3 -58 M 9 -27 L 12 -57"/>
}
