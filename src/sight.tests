fn gazelle_at(tag: Tag, east: plain.Coordinate) -> Figure {
  Figure(tag, none, Body(:gazelle, Point { east, north: 0 }, 0, body.full_strength), false)
}

test "sight ends at 100 m, and reaches across the edge" {
  me = gazelle_at(1, 0)
  everyone = [me, gazelle_at(2, 10_000), gazelle_at(3, 10_001), gazelle_at(4, 45_000)]
  expect me.sightings(everyone).map(seen => seen.tag) == [2, 4]
}

test "only the latest leap in sight is remembered" {
  me = gazelle_at(1, 0)
  var memory = Memory()
  memory.witness(me, gazelle_at(2, 500), 150)
  memory.witness(me, gazelle_at(2, 900), 120)
  memory.witness(me, gazelle_at(2, 20_000), 60)
  memory.witness(me, gazelle_at(3, 20_000), 60)
  expect memory.leaps == [Leap { tag: 2, height: 120 }]
}

test "a leap is forgotten in time" {
  var memory = Memory()
  memory.witness(gazelle_at(1, 0), gazelle_at(2, 500), 150)
  for _ in 0..90 { memory.pass_beat() }
  expect memory.leap_of(2)?.beats_ago == 90
  memory.pass_beat()
  expect memory.leap_of(2) is none
}
