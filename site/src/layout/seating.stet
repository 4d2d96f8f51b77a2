// A club's members sit in rings round its emblem, so a bubble grows with its membership.
import ./geometry { Point, full_turn }

pub const face_radius = 12.5

// The band round a bubble that carries its name.
pub const rim_width = 20.0

const elbow_room = 29.0
const smallest_ring = 40.0

table ring_count(members: Int) -> Int {
  0..=14  => 1
  15..=36 => 2
  else    => 3
}

// The radius of each ring, from the inside out.
fn rings(members: Int) -> List<F64> {
  count = ring_count(members)
  middle = F64(members) * elbow_room / full_turn / F64(count)
  inner = max(smallest_ring, middle - elbow_room * F64(count - 1) / 2.0)
  List.filled_by(count, ring => inner + elbow_room * F64(ring))
}

pub fn emblem_radius(members: Int) -> F64 { rings(members)[0] - face_radius - 5.0 }

pub fn bubble_radius(members: Int) -> F64 {
  rings(members)[ring_count(members) - 1] + face_radius + 5.0 + rim_width
}

// The seats go clockwise across all the rings at once, so that old clubmates sit in one sector.
pub fn seats(members: Int) -> List<Point> {
  radii = rings(members)
  var places = List<(F64, F64)>(), room = 0.0
  for radius in radii {
    room += radius
    count = (F64(members) * room / radii.sum()).round().to_int_clamped() - places.size
    for seat in 0..count { places.push(((F64(seat) + 0.5) / F64(count), radius)) }
  }

  places.sort_with((a, b) => a.0 < b.0)
  places.map(((turns, radius)) => geometry.on_circle(radius, turns))
}

test "everyone has a seat, clear of the emblem, the rim and their neighbours" {
  for members in 1..=64 {
    places = seats(members)
    expect places.size == members
    for i, seat in places {
      expect seat.length() - face_radius > emblem_radius(members)
      expect seat.length() + face_radius < bubble_radius(members) - rim_width
      expect places[..i].all(other => other.distance_to(seat) > 2.0 * face_radius)
    }
  }
}

test "a larger club never has a smaller bubble" {
  for members in 1..64 { expect bubble_radius(members) <= bubble_radius(members + 1) }
}
