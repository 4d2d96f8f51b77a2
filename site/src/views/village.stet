// The scenery behind the bubbles.

pub view Village() {
  <svg class="village" viewBox="0 0 1200 260" aria-hidden="true">
    <path class="downs" d="M 0 120 Q 170 40 380 110 T 780 100 T 1200 80 V 260 H 0 Z"/>
    <g class="buildings">
      <path d="M 96 200 V 84 h 6 v -9 h 7 v 9 h 5 L 122 14 l 8 70 h 5 v -9 h 7 v 9 h 6 v 48 h 74 l 20 26 v 42 Z"/>
      <path d="M 1040 200 l 10 -92 q 16 -22 32 0 l 10 92 Z"/>
      <path class="sails" d="M 1026 62 l 80 80 M 1106 62 l -80 80"/>
      for x in [290, 356, 560, 626, 692, 880, 946] {
        <path d="M {x} 205 v -40 l 12 -20 h 22 v -9 h 7 v 9 h 5 l 12 20 v 40 Z"/>
        <path class="windows" d="M {x + 11} 170 h 9 v 10 h -9 Z m 27 0 h 9 v 10 h -9 Z"/>
      }
      <path
        class="windows"
        d="M 122 100 a 8 8 0 1 0 0.1 0 M 168 180 v -16 q 5 -10 10 0 v 16 Z m 30 0 v -16 q 5 -10 10 0 v 16 Z"
      />
    </g>
    for x in [40, 470, 512, 800, 1150] {
      <path
        class="tree"
        d="M {x} 205 v -22 c -30 2 -30 -30 -14 -34 c 0 -28 34 -28 34 0 c 16 4 16 36 -14 34 v 22 Z"
      />
    }
    <path class="green" d="M 0 190 Q 300 204 600 194 T 1200 192 V 260 H 0 Z"/>
  </svg>
}
