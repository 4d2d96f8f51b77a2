// A person's face, in the colour of the club that they first joined.
import ../layout/seating { face_radius }
import ../rules/people { Mood, Person }

pub view Face(person: Person, mood: Mood) {
  <g class="face tint-{person.founder.name}" data-mood={mood.name}>
    <circle class="skin" r={face_radius - 0.8}/>
    <path class="hat" d={hats[person.id % hats.size]}/>
    <path class="eyes" d="M -4 0.5 v 0.6 M 4 0.5 v 0.6"/>
    <path class="expression" d={expression(mood)}/>
  </g>
}

// A face as a small picture of its own, to go beside some text.
pub view Portrait(person: Person, mood: Mood) {
  <svg class="portrait" viewBox="-15 -16 30 30" aria-hidden="true">
    <Face person={person} mood={mood}/>
  </svg>
}

table expression(mood: Mood) -> Str {
  :content   => "M -4 5 Q 0 9 4 5"
  :grumbling => "M -3.5 6.6 L 3.5 5.8"
  :leaving   => "M -4 8 Q 0 3.5 4 8 M -6.5 -3 L -2 -1 M 6.5 -3 L 2 -1"
}

// A bowler, a cloche, a flat cap, a boater and a bun.
const hats: List<Text> = [
  "M -13 -4 v -2 h 4 C -9 -17 9 -17 9 -6 h 4 v 2 Z",
  "M -13.5 1 C -13 -18 13 -18 12.5 -3 Q -2 -8 -13.5 1 Z",
  "M -12 -3 C -13 -14 6 -15 11 -7 L 14.5 -3.5 Q 0 -6 -12 -3 Z",
  "M -14 -4.5 v -2.5 h 5.5 v -6 h 17 v 6 h 5.5 v 2.5 Z",
  "M -12 2 C -13 -8 -8 -11 -4 -11.5 a 4.2 4.2 0 0 1 8 0 C 8 -11 13 -8 12 2 Q 9 -4 0 -6.5 Q -9 -4 -12 2 Z",
]
