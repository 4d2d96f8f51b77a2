// Points in a drawing, where y runs downward.

pub const full_turn = 6.283185307179586

pub data Point { x: F64 = 0.0, y: F64 = 0.0 }

// `turns` goes clockwise from the top, and 1 is a whole circle.
pub fn on_circle(radius: F64, turns: F64) -> Point {
  Point { x: radius * (turns * full_turn).sin(), y: -radius * (turns * full_turn).cos() }
}

pub fn Point.plus(self, other: Point) -> Point { Point { x: @x + other.x, y: @y + other.y } }

pub fn Point.minus(self, other: Point) -> Point { Point { x: @x - other.x, y: @y - other.y } }

pub fn Point.times(self, factor: F64) -> Point { Point { x: @x * factor, y: @y * factor } }

pub fn Point.length(self) -> F64 { (@x * @x + @y * @y).sqrt() }

pub fn Point.distance_to(self, other: Point) -> F64 { @minus(other).length() }

// As it's written in an SVG path.
pub fn Point.coordinates(self) -> Text { "{@x.to_fixed(1)} {@y.to_fixed(1)}" }
