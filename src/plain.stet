// Places and directions. Lengths are in centimeters, and angles in tenths of a degree.
//
// The plain wraps around at its edges, so nobody is ever cornered or turned by a wall.
import math { tau }

pub const meter = 100
pub const width = 500 * meter
pub const degree = 10
pub const full_turn = 360 * degree
pub const half_turn = full_turn / 2

pub type Coordinate = Int where 0 <= it < width
pub type Shift = Int where -width / 2 <= it <= width / 2
pub type Heading = Int where 0 <= it < full_turn         // Clockwise from north.
pub type Turn = Int where -half_turn <= it <= half_turn  // A positive one is to the right.

pub data Point { east: Coordinate, north: Coordinate }
pub data Offset { east: Shift, north: Shift }

// The shortest way from one coordinate to another, which may cross the edge.
fn shift(from: Coordinate, to: Coordinate) -> Shift {
  claim result.abs() == min((to - from).abs(), width - (to - from).abs())
  claim (from + result).floor_mod(width) == to

  (to - from + width / 2).floor_mod(width) - width / 2
}

pub fn Point.offset_to(self, other: Point) -> Offset {
  Offset { east: shift(@east, other.east), north: shift(@north, other.north) }
}

fn Offset.length_squared(self) -> Int { @east * @east + @north * @north }

pub fn Point.distance_to(self, other: Point) -> Int { @offset_to(other).length_squared().isqrt() }

spec fn apart(a: Int, b: Int) -> Int { min((a - b).abs(), width - (a - b).abs()) }

pub spec fn are_within(a: Point, b: Point, distance: Int) -> Bool {
  east = apart(a.east, b.east)
  north = apart(a.north, b.north)
  east * east + north * north <= distance * distance
}

pub fn Point.is_within(self, distance: Coordinate, other: Point) -> Bool {
  claim result == are_within(self, other, distance)

  @offset_to(other).length_squared() <= distance * distance
}

pub fn Point.bearing_to(self, other: Point) -> Heading {
  offset = @offset_to(other)
  heading_of(F64(offset.east), F64(offset.north))
}

pub fn heading_of(east: F64, north: F64) -> Heading {
  nearest(east.atan2(north) / tau * F64(full_turn)).floor_mod(full_turn)
}

pub fn Point.moved(self, heading: Heading, distance: Shift) -> Point {
  claim never panics

  angle = radians(heading)
  Point {
    east: (@east + part_of(distance, angle.sin())).floor_mod(width),
    north: (@north + part_of(distance, angle.cos())).floor_mod(width),
  }
}

// A sine or a cosine is never beyond 1, so the clamp changes nothing. The prover can't see that,
// and claims about steps need to know that a move can't panic.
fn part_of(distance: Shift, share: F64) -> Shift {
  (share * F64(distance)).round().to_int_clamped(-distance.abs(), distance.abs())
}

pub fn radians(heading: Heading) -> F64 { F64(heading) / F64(full_turn) * tau }

pub fn nearest(number: F64) -> Int { number.round().to_int() else panic("a length isn't finite") }

pub fn turned(heading: Heading, turn: Turn) -> Heading { (heading + turn).floor_mod(full_turn) }

// The shorter way round from one heading to another.
pub fn turn_between(from: Heading, to: Heading) -> Turn {
  claim result.abs() == min((to - from).abs(), full_turn - (to - from).abs())
  claim turned(from, result) == to

  (to - from + half_turn).floor_mod(full_turn) - half_turn
}

pub table Compass | word: Str {
  n               | "north"
  ne              | "northeast"
  e               | "east"
  se              | "southeast"
  s               | "south"
  sw              | "southwest"
  w               | "west"
  nw              | "northwest"
}

const compass_step = 45 * degree

pub fn Compass.heading(self) -> Heading { Int(self) * compass_step }

pub fn Compass.nearest(heading: Heading) -> Compass {
  Compass.all[turned(heading, compass_step / 2) / compass_step]
}

// Each herd has a pasture that it returns to.
pub table Pasture | place: Point {
  acacia          | Point { east: 170 * meter, north: 200 * meter }
  kopje           | Point { east: 330 * meter, north: 200 * meter }
  waterhole       | Point { east: 250 * meter, north: 340 * meter }
}

pub fn Pasture.next(self) -> Pasture { Pasture.all[(Int(self) + 1) % Pasture.all.size] }

pub fn Pasture.nearest(place: Point) -> Pasture {
  Pasture.all.min_by(pasture => place.distance_to(pasture.place)) else panic("there's no pasture")
}
