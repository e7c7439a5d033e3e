import ./body { percent, Species }
import ./plain { meter }

fn spot(meters_east: Int) -> Point { Point { east: meters_east * meter, north: 0 } }

fn Savanna.add(edit self, species: Species, meters_east: Int, peak_percent: Int = 80) -> Tag {
  @admit(none, Body(species, spot(meters_east), plain.Compass.e.heading(), peak_percent * percent))
}

fn Savanna.tell(edit self, tag: Tag, order: Order) {
  var events = List<Event>()
  @obey(tag, order, edit events)
}

fn Savanna.run(edit self, beats: Int) -> List<Event> {
  var events = List<Event>()
  for _ in 0..beats { @run_beat(edit events) }
  events
}

test "an animal trots to a place in any direction, and stops there" {
  var savanna = Savanna()
  tag = savanna.add(each(Species.all), 100)
  place = spot(100).moved(each(plain.Compass.all).heading(), each(5, 40) * meter)
  savanna.tell(tag, :go(place))
  expect savanna.run(20) == [Event.reached_goal(tag)]
  expect savanna.animal(tag).body.speed == 0
  expect savanna.animal(tag).body.place.distance_to(place) <= 4 * meter
}

test "a leap is seen by those in sight, and by nobody who comes later" {
  var savanna = Savanna()
  gazelle = savanna.add(:gazelle, 0)
  near = savanna.add(:cheetah, 100)
  far = savanna.add(:cheetah, 101)
  savanna.tell(gazelle, :leap(200))
  savanna.tell(far, :go(spot(20)))
  _ = savanna.run(30)
  expect savanna.view(near).memory.leap_of(gazelle)?.height == 160
  expect savanna.view(far).find(gazelle) is not none
  expect savanna.view(far).memory.leap_of(gazelle) is none
}

test "only a gazelle leaps, once a beat, and it can't turn in the air" {
  var savanna = Savanna()
  gazelle = savanna.add(:gazelle, 50)
  expect savanna.tell(savanna.add(:cheetah, 0), :leap(50)) fails Refusal.not_a_gazelle

  savanna.tell(gazelle, :go(spot(0)))
  savanna.tell(gazelle, :leap(50))
  expect savanna.tell(gazelle, :leap(50)) fails Refusal.in_the_air
  _ = savanna.run(1)
  expect savanna.animal(gazelle).body.heading == plain.Compass.e.heading()
  expect savanna.tell(gazelle, :leap(50)) succeeds
}

test "a newcomer doesn't inherit the leap of an animal that had its tag" {
  var savanna = Savanna()
  tags = List.filled_by(101, _ => savanna.add(:gazelle, 0))
  expect tags == List.filled_by(101, i => i + 1)

  savanna.tell(7, :leap(100))
  _ = savanna.release(7)
  expect savanna.add(:gazelle, 0) == 7
  expect savanna.view(1).memory.leap_of(7) is none
}
