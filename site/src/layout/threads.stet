// The family tree. Each person is a thread that runs down through the years, and each club is a
// bundle of them. The origin is at the top, in the middle.
import ../rules/clubs { Club }
import ../rules/people { Person }
import ../rules/town { Town }
import ./geometry { Point }

pub const row_height = 78.0

const thread_spacing = 7.0
const bundle_gap = 16.0
const label_width = 100.0

// A thread has a point for the founding, and one for each year since.
pub data Thread { person: Person, points: List<Point> = [] }

// A club's label, which lies across its bundle in the year that it was formed.
pub data Knot { club: Club, centre: Point, width: F64 }

pub data Weave { threads: List<Thread>, knots: List<Knot> = [], width: F64 = 0.0 }

// It's woven from the last year back, so that clubs which will merge already lie side by side.
pub fn weave(town: Town) -> Weave {
  years = town.clubs_by_year()
  var woven = Weave { threads: town.census().map(person => Thread { person }) }
  for row, living in reverse years {
    new_clubs = if row == 0 { living } else { town.minutes[row - 1].successors() }
    woven.add_row(living, new_clubs.map(club => club.id), F64(row) * row_height)
  }

  woven
}

fn Weave.add_row(edit self, living: [Club], labelled: [Int], y: F64) {
  var ordered = living.list()
  ordered.sort_with((a, b) => @middle_below(a) < @middle_below(b))
  total = ordered.sum(club => bundle_width(club, labelled) + bundle_gap)
  @width = max(@width, total)

  var left = (bundle_gap - total) / 2.0
  for club in ordered {
    width = bundle_width(club, labelled)
    centre = Point { x: left + width / 2.0, y }
    if labelled.has(club.id) { @knots.push(Knot { club, centre, width }) }
    @add_bundle(club, centre)
    left += width + bundle_gap
  }
}

fn Weave.add_bundle(edit self, club: Club, centre: Point) {
  var members = copy club.members
  members.sort_with((a, b) => @x_below(a) < @x_below(b))
  for place, person in members {
    offset = (F64(place) - F64(members.size - 1) / 2.0) * thread_spacing
    @threads[person.id].points.insert(0, centre.plus(Point { x: offset }))
  }
}

fn bundle_width(club: Club, labelled: [Int]) -> F64 {
  width = F64(club.members.size + 1) * thread_spacing
  if labelled.has(club.id) { max(width, label_width) } else { width }
}

fn Weave.x_below(self, person: Person) -> F64 { @threads[person.id].points.first()?.x else 0.0 }

fn Weave.middle_below(self, club: Club) -> F64 {
  club.members.sum(person => @x_below(person)) / F64(club.members.size)
}

// An SVG path that passes straight down through each point.
pub fn Thread.path(self) -> Text {
  var path = "M {@points[0].coordinates()}"
  for i in 1..@points.size {
    (from, to) = (@points[i - 1], @points[i])
    pull = Point { y: row_height * 0.7 }
    path.add(" C {from.plus(pull).coordinates()} {to.minus(pull).coordinates()} {to.coordinates()}")
  }

  "{path} v {row_height / 2.0}"
}
