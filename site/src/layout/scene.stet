// Where everyone and everything is on the board. People are placed apart from their bubbles, so
// that they can be seen to walk from one club to the next.
import ../rules/clubs { Club }
import ../rules/merger_meeting { MergerMeeting }
import ../rules/people { Mood, Person }
import ../rules/revival_meeting { RevivalMeeting }
import ../rules/town { Town }
import ../rules/traditions { Tradition }
import ./bubbles { Bubble, Field }
import ./geometry { Point }
import ./seating

pub data Figure { person: Person, club: Int, mood: Mood, centre: Point, scale: F64 }

// Both lists are in order of id, since an element that's reordered doesn't glide.
pub data Scene { field: Field, bubbles: List<Bubble>, figures: List<Figure> }

pub fn at_large(town: Town, field: Field) -> Scene {
  placed = bubbles.arrange(town, field)
  figures = placed.flat_map(bubble => seated(bubble, bubble.club.traditions))
  Scene { field, bubbles: placed, figures: figures.sorted_by(it => it.person.id) }
}

pub fn at_merger(before: Scene, meeting: MergerMeeting) -> Scene {
  gathered(before, [meeting.first, meeting.second], meeting.kept())
}

pub fn at_revival(before: Scene, meeting: RevivalMeeting) -> Scene {
  gathered(before, [meeting.club] + meeting.homecomers(), meeting.kept())
}

// The clubs that are present come forward and touch, the others shrink to nothing, and whoever
// would walk out waits underneath.
fn gathered(before: Scene, present: [Club], kept: [Tradition]) -> Scene {
  field = Field { ..before.field, height: min(before.field.height, 0.8 * before.field.width) }
  row = side_by_side(present, field)
  placed = before.bubbles.map(bubble => {
    row.first_where(it => it.club.id == bubble.club.id) else Bubble { ..bubble, scale: 0.0 }
  })

  var figures =
    placed.flat_map(it => seated(it, if it.scale > 0.0 { kept } else { it.club.traditions }))
  line_up_leavers(edit figures, field)
  Scene { field, bubbles: placed, figures: figures.sorted_by(it => it.person.id) }
}

fn seated(bubble: Bubble, kept: [Tradition]) -> List<Figure> {
  members = bubble.club.members
  seats = seating.seats(members.size)
  List.filled_by(members.size, i => Figure {
    person: members[i],
    club: bubble.club.id,
    mood: members[i].mood(kept),
    centre: bubble.centre.plus(seats[i].times(bubble.scale)),
    scale: bubble.scale,
  })
}

fn side_by_side(present: [Club], field: Field) -> List<Bubble> {
  radii = present.map(club => seating.bubble_radius(club.members.size))
  tallest = radii.max() else panic("a meeting has a club")
  scale = min(0.46 * field.width / radii.sum(), 0.32 * field.height / tallest)
  List.filled_by(present.size, i => {
    x = (radii[..i].sum() - radii[i + 1..].sum()) * scale
    Bubble { club: present[i], centre: Point { x, y: -0.13 * field.height }, scale }
  })
}

const queue_length = 18

// The top of the space where the leavers wait.
pub fn doorway(field: Field) -> F64 { 0.26 * field.height }

fn line_up_leavers(edit figures: [Figure], field: Field) {
  count = figures.count(it => it.mood == :leaving)
  spacing = field.width / F64(max(12, min(count, queue_length)) + 4)
  var place = 0
  for edit figure in figures {
    if figure.mood != :leaving { continue }
    (row, column) = (place / queue_length, place % queue_length)
    in_row = min(queue_length, count - row * queue_length)
    figure.centre = Point {
      x: (F64(column) - F64(in_row - 1) / 2.0) * spacing,
      y: doorway(field) + (F64(row) + 0.7) * spacing,
    }

    figure.scale = spacing / (2.4 * seating.face_radius)
    place += 1
  }
}
