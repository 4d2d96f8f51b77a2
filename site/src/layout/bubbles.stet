// Where each club's bubble floats. The origin is the middle of the field.
import ../rules/clubs { Club }
import ../rules/town { Town }
import ./geometry { Point, full_turn }
import ./seating

pub data Field { width: F64, height: F64 }

pub const wide_field = Field { width: 800.0, height: 630.0 }
pub const tall_field = Field { width: 400.0, height: 620.0 }

const gap = 10.0

// A bubble is drawn at the size that seating gives it, and then scaled.
pub data Bubble { club: Club, centre: Point, scale: F64 }

pub fn Bubble.radius(self) -> F64 { seating.bubble_radius(@club.members.size) * @scale }

// Each bubble starts between the homes of its founders, and they all shrink until they fit.
pub fn arrange(town: Town, field: Field) -> List<Bubble> {
  radii = town.clubs.map(club => seating.bubble_radius(club.members.size) * modesty(club))
  starts = town.clubs.map(club => starting_point(club, town, field))
  covered = radii.sum(radius => radius * radius * full_turn / 2.0)

  var scale = min(1.6, (0.44 * field.width * field.height / covered).sqrt())
  loop {
    if jostle(starts, radii.map(radius => radius * scale), field) is some(centres) {
      return List.filled_by(centres.size, i => Bubble {
        club: town.clubs[i],
        centre: centres[i],
        scale: scale * modesty(town.clubs[i]),
      })
    }

    scale *= 0.95
  }
}

// One ring of seats is the least that can be drawn, so a tiny club is shrunk instead.
fn modesty(club: Club) -> F64 { min(1.0, 0.7 + 0.06 * F64(club.members.size)) }

// The first founding club's home is near the middle, and the others' are in a ring around it. These
// distances are fractions of the field, so the ring stretches to its shape.
const middle_reach = 0.02
const ring_reach = 0.35

// How far the ring is turned, which puts the Bell Ringers at the top and the Bee Keepers to their
// left, both beside the Lawn Bowlers in the middle.
const ring_turns = 0.72

// A nudge parts a splinter from a club that has just the same founders. Each id's is a golden angle
// on from the last, so that no two clubs are nudged the same way.
const nudge = 12.0
const golden_turns = 0.382

// The average of its founders' homes, with a nudge.
fn starting_point(club: Club, town: Town, field: Field) -> Point {
  var total = geometry.on_circle(nudge, F64(club.id) * golden_turns)
  for home in town.founding {
    if not home.founders.any(founder => club.founders.has(founder)) { continue }
    reach = if home.id == 0 { middle_reach } else { ring_reach }
    spot = geometry.on_circle(reach, F64(home.id) / F64(town.founding.size - 1) + ring_turns)
    total = total.plus(Point { x: spot.x * field.width, y: spot.y * field.height })
  }

  total.times(1.0 / F64(club.founders.size))
}

// Pushes circles apart until they're all clear of each other and inside the field, or gives up.
fn jostle(starts: [Point], radii: [F64], field: Field) -> List<Point>? {
  if radii.any(radius => 2.0 * (radius + gap) > min(field.width, field.height)) { return none }

  var centres = starts.list()
  for _ in 0..120 {
    for i, radius in radii { centres[i] = inside(centres[i], radius + gap, field) }
    if not push_apart(edit centres, radii) { return centred(centres, radii) }
  }

  none
}

// Moves the circles together, so that they have the same room on opposite sides.
fn centred(centres: [Point], radii: [F64]) -> List<Point> {
  var low = centres[0], high = centres[0]
  for i, centre in centres {
    low = Point { x: min(low.x, centre.x - radii[i]), y: min(low.y, centre.y - radii[i]) }
    high = Point { x: max(high.x, centre.x + radii[i]), y: max(high.y, centre.y + radii[i]) }
  }

  centres.map(centre => centre.minus(low.plus(high).times(0.5)))
}

// Returns false if there was nothing to push.
fn push_apart(edit centres: [Point], radii: [F64]) -> Bool {
  var has_moved = false
  for i in 0..centres.size {
    for j in 0..i {
      between = centres[i].minus(centres[j])
      overlap = radii[i] + radii[j] + gap - between.length()
      if overlap < 1.0 { continue }

      direction = if between.length() > 0.0 {
        between.times(1.0 / between.length())
      } else {
        Point { x: 1.0 }
      }

      // The smaller bubble gives way more.
      share = radii[j] / (radii[i] + radii[j])
      centres[i] = centres[i].plus(direction.times(overlap * share))
      centres[j] = centres[j].minus(direction.times(overlap * (1.0 - share)))
      has_moved = true
    }
  }

  has_moved
}

fn inside(centre: Point, margin: F64, field: Field) -> Point {
  (reach_x, reach_y) = (field.width / 2.0 - margin, field.height / 2.0 - margin)
  Point { x: centre.x.clamp(-reach_x, reach_x), y: centre.y.clamp(-reach_y, reach_y) }
}
