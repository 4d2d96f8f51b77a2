// A club's composite badge. It has a quarter for each founder, and grows more pompous with them.
import ../layout/geometry { on_circle }
import ../rules/clubs { Club }
import ../words/english { listing }
import ../words/wording
import ./emblem { Emblem }

const laurels_from = 3
const crown_from = 6

// `place` tells apart the badges that are on the page at the same time.
pub view Badge(club: Club, town_name: Str, place: Str) {
  live quarters = listing(club.founders.map(founder => founder.label()))

  <svg
    class="club-badge"
    viewBox="-130 -128 260 258"
    role="img"
    aria-label="A badge with the arms of the {@quarters}"
  >
    if club.founders.size >= laurels_from { <Laurels/> }
    if club.founders.size >= crown_from { <path class="gilt crown" d={crown}/> }
    <path class="gilt" d={scallops(93.0, 28)}/>
    <circle class="band tint-{club.name.head.name}" r="88"/>
    <path id="upper-{place}" fill="none" d="M 0 71 a 71 71 0 1 1 0.01 0"/>
    <text class="legend">
      <textPath href="#upper-{place}" startOffset="50%">"{club.label()} · {town_name}"</textPath>
    </text>
    <circle class="gilt" r="65"/>
    <Emblem founders={club.founders} radius={62.0}/>
    <g class="tint-{club.name.tail.name}">
      <path
        class="ribbon-end"
        d="M -92 72 l -36 -6 l 10 17 l -16 13 l 44 4 Z M 92 72 l 36 -6 l -10 17 l 16 13 l -44 4 Z"
        transform="scale(0.96 1)"
      />
      <path class="ribbon" d="M -104 76 Q 0 116 104 76 l 6 25 Q 0 143 -110 101 Z"/>
    </g>
    <path id="motto-{place}" fill="none" d="M -108 92 Q 0 134 108 92"/>
    <text class="motto">
      <textPath href="#motto-{place}" startOffset="50%">{wording.motto(club)}</textPath>
    </text>
  </svg>
}

view Laurels() {
  for side in [-1.0, 1.0] key side > 0.0 {
    <g class="laurel" transform="scale({side} 1)">
      for degrees in 40..130 by 12 {
        <path transform="rotate({degrees}) translate(0 -98)" d={leaves}/>
      }
    </g>
  }
}

const leaves = "M 6 0 q -4 -18 -22 -19 q 2 17 22 19 q -12 -8 -26 -1 q 12 8 26 1 Z"
const crown = "M -28 -92 l -8 -28 l 20 13 l 16 -19 l 16 19 l 20 -13 l -8 28 Z"

fn scallops(radius: F64, count: Int) -> Text {
  var path = "M {on_circle(radius, 0.0).coordinates()}"
  for i in 1..=count {
    path.add(" A 13 13 0 0 1 {on_circle(radius, F64(i) / F64(count)).coordinates()}")
  }

  path
}
