// A bubble that's being pulled towards another.
import ./geometry { Point }
import ./scene { Scene }

// A press that wanders less than this many pixels is still a click.
const slack = 6.0

// `from` is where the pointer went down, in the window's pixels. `offset` is in the field's units.
pub data Drag {
  club: Int,
  pointer: Int,
  from: Point,
  offset: Point = Point {},
  has_moved: Bool = false,
}

pub fn Drag.follow(edit self, to: Point, units_per_pixel: F64) {
  if to.distance_to(@from) > slack { @has_moved = true }
  if @has_moved { @offset = to.minus(@from).times(units_per_pixel) }
}

pub fn Drag.offset_of(self, club: Int) -> Point {
  if club == @club { @offset } else { Point {} }
}

// The club that it has been pushed furthest into, if it's well into any.
pub fn Drag.target(self, scene: Scene) -> Int? {
  held = try scene.bubbles.first_where(it => it.club.id == @club)
  centre = held.centre.plus(@offset)
  others = scene.bubbles.filter(it => it.club.id != @club)
  nearest = try others.min_by(it => it.centre.distance_to(centre) - it.radius())
  is_well_in = nearest.centre.distance_to(centre) < nearest.radius() + held.radius() / 2.0
  if is_well_in { nearest.club.id } else { none }
}
