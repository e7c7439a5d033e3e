const corner = Point { east: 0, north: 0 }

test "the shortest way may cross the edge" {
  across = Point { east: width - 300, north: 400 }
  expect corner.distance_to(across) == 500
  expect corner.is_within(500, across) and not corner.is_within(499, across)
  expect Compass.nearest(corner.bearing_to(across)) == :nw
}

test turn_between {
  0, 900   => 900
  900, 0   => -900
  3590, 10 => 20
  10, 3590 => -20
}

test "each compass point is its own nearest" {
  point = each(Compass.all)
  expect Compass.nearest(turned(point.heading(), each(-220, 0, 220))) == point
}

expect corner.moved(Compass.e.heading(), 250) == Point { east: 250, north: 0 }
expect corner.moved(Compass.s.heading(), 250) == Point { east: 0, north: width - 250 }

type Trip = Int where 10 * meter <= it <= 200 * meter

test "a move goes as far as asked, the way it was headed" (
  from: Point,
  heading: Heading,
  trip: Trip,
) {
  to = from.moved(heading, trip)
  expect (from.distance_to(to) - trip).abs() <= 1
  expect turn_between(from.bearing_to(to), heading).abs() <= 1
}

test "a pasture is nearest to itself" {
  pasture = each(Pasture.all)
  expect Pasture.nearest(pasture.place) == pasture and pasture.next() != pasture
}
