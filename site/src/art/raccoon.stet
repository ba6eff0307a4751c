// Draws the raccoon, with its mouth at the origin. Most parts are drawn once and mirrored.

pub type Mood = waiting | eager | delighted | startled

pub view Raccoon(mood: Mood) {
  <g class="raccoon mood-{mood.name}" role="img" aria-label="The raccoon is {mood.name}">
    <ellipse cy="116" rx="78" ry="11" fill="#14302e" stroke="none"/>
    <g class="tail">
      <path class="tail-edge" d="M -30 96 Q -96 104 -94 38"/>
      <path class="tail-fur" d="M -30 96 Q -96 104 -94 38"/>
      <path class="tail-rings" d="M -30 96 Q -96 104 -94 38"/>
    </g>
    <path class="fur" d="M -28 4 C -58 44 -64 112 -24 114 H 24 C 64 112 58 44 28 4 Z"/>
    <ellipse cy="72" rx="29" ry="35" fill="#d5d3d8" stroke="none"/>
    <Mirrored>
      <ellipse class="sooty" cx="31" cy="111" rx="20" ry="9"/>
      <path class="pale" d="M 16 -58 Q 30 -84 50 -80 Q 60 -60 46 -38 Z"/>
      <path class="sooty" d="M 27 -56 Q 34 -72 45 -71 Q 49 -60 43 -48 Z" stroke="none"/>
    </Mirrored>
    <Head mood={mood}/>
    <Mirrored><Arm/></Mirrored>
  </g>
}

view Mirrored(children: view()) {
  <g>children()</g>
  <g transform="scale(-1 1)">children()</g>
}

view Arm() {
  <g transform="translate(34 36)">
    <g class="arm">
      <path class="fur" d="M -10 0 V 30 H 10 V 0 A 10 10 0 0 0 -10 0"/>
      <path class="sooty" d="M -10 24 V 38 Q -7 45 -4 40 Q 0 47 4 40 Q 7 45 10 38 V 24 Z"/>
    </g>
  </g>
}

view Head(mood: Mood) {
  <path
    class="fur"
    d="M 0 -66 Q 42 -66 54 -30 L 70 -12 L 58 -9 L 62 0 Q 34 22 0 22 Q -34 22 -62 0 L -58 -9 L -70 -12 L -54 -30 Q -42 -66 0 -66 Z"
  />
  <g stroke="none">
    <Mirrored>
      <path class="pale" d="M 4 -30 Q 10 -56 34 -48 Q 52 -36 58 -8 Q 36 14 0 10 Z"/>
      <path class="sooty" d="M 0 -30 Q 16 -46 34 -39 Q 48 -30 53 -10 Q 38 4 20 -8 L 0 -20 Z"/>
      <Eye mood={mood}/>
    </Mirrored>
    <path fill="#625f70" d="M 0 -62 Q 9 -46 4 -18 H -4 Q -9 -46 0 -62 Z"/>
    <ellipse class="pale" cy="-1" rx="23" ry="19"/>
    <path class="sooty" d="M -8 -16 Q 0 -20 8 -16 Q 7 -8 0 -6 Q -7 -8 -8 -16 Z"/>
  </g>
  <Mouth mood={mood}/>
}

view Eye(mood: Mood) {
  match mood {
    :delighted => <path class="smiling-eye" d="M 17 -22 Q 25 -34 33 -22"/>
    :startled => {
      <circle cx="25" cy="-25" r="11" fill="white"/>
      <circle cx="24" cy="-25" r="2.5" fill="black"/>
    }
    :waiting | :eager => <g class="eye">
      <circle cx="25" cy="-25" r="9" fill="white"/>
      <circle cx="24" cy="-27.5" r="6" fill="black"/>
      <circle cx="22.5" cy="-30" r="2" fill="white"/>
    </g>
  }
}

view Mouth(mood: Mood) {
  match mood {
    :waiting => <path fill="none" d="M -11 2 Q -5 8 0 1 Q 5 8 11 2 M 0 1 V -6"/>
    :startled => <ellipse cy="7" rx="5" ry="6" fill="#5a2230"/>
    :eager | :delighted => {
      <path fill="#5a2230" d="M -13 -2 Q 0 1 13 -2 Q 12 17 0 17 Q -12 17 -13 -2 Z"/>
      <ellipse cy="12" rx="6" ry="4" fill="#f58a9a" stroke="none"/>
    }
  }
}
