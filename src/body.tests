const middle = Point { east: 25_000, north: 25_000 }
const flat_out = Effort { turn: 0, speed: max_speed }
const standing = Effort { turn: 0, speed: 0 }

fn Body.repeat(edit self, effort: Effort, seconds: Int) {
  for _ in 0..seconds * steps_per_second { @step(effort) }
}

test highest_leap {
  full_strength, 0    => 200
  full_strength, 2000 => 120
  50 * percent, 0     => 100
  0, 0                => 0
}

test "each leap is lower than the last" {
  var body = Body(:gazelle, middle, 0, full_strength)
  expect [body.leap(200), body.leap(200), body.leap(200)] == [200, 184, 169]
  expect body.leap(50) == 50 and body.strength == 7588
}

// Measures a circle by running it, with no use of the rule's own formula.
// It should be a little over speed² / grip, since a turn is rounded down.
fn circle_radius_in_meters(species: Species, peak: Peak, speed: Speed) -> Int {
  var body = Body { ..Body(species, middle, 0, peak), speed }, widest = 0
  for _ in 0..200 {
    body.step(Effort { turn: plain.half_turn, speed })
    body.strength = peak
    widest = max(widest, body.place.distance_to(middle))
  }

  widest / 2 / plain.meter
}

test "twice the speed takes four times the room, and the weak take more" {
  expect circle_radius_in_meters(:cheetah, full_strength, 1400) == 11
  expect circle_radius_in_meters(:cheetah, full_strength, 2800) == 44
  expect circle_radius_in_meters(:gazelle, full_strength, 1600) == 10
  expect circle_radius_in_meters(:gazelle, lowest_peak, 1600) == 18
}

test "a cheetah is faster, but is spent long before a gazelle" {
  var cheetah = Body(:cheetah, middle, 0, full_strength)
  var gazelle = Body(:gazelle, middle, 0, full_strength)
  cheetah.repeat(flat_out, 4)
  gazelle.repeat(flat_out, 4)
  expect cheetah.speed > gazelle.speed + 500

  cheetah.repeat(flat_out, 30)
  gazelle.repeat(flat_out, 30)
  expect cheetah.strength == 0 and gazelle.strength > 40 * percent
}

test "rest restores strength up to the peak" {
  var body = Body(each(Species.all), middle, 0, 80 * percent)
  body.repeat(flat_out, 10)
  body.repeat(standing, 3)
  expect body.speed == 0 and body.strength < 70 * percent
  body.repeat(standing, 120)
  expect body.strength == 80 * percent
}

test "a higher peak still has to be rested up to" {
  var body = Body(:cheetah, middle, 0, 50 * percent)
  body.change_peak(70 * percent)
  expect body.peak == full_strength and body.strength == 50 * percent
  body.change_peak(-70 * percent)
  expect body.peak == lowest_peak and body.strength == lowest_peak
}

// The highest peak that an animal of this age can be raised to, in percent.
fn best_peak(species: Species, age: Int) -> Int {
  var body = Body(species, middle, 0, lowest_peak)
  for _ in 0..age { body.pass_beat() }
  body.change_peak(full_strength)
  expect body.peak == body.prime()
  body.peak / percent
}

test best_peak {
  :gazelle, 0       => 100
  :gazelle, 59      => 100
  :gazelle, 60      => 99
  :gazelle, 600     => 90
  :gazelle, 3899    => 36
  :gazelle, 3900    => 35
  :gazelle, 100_000 => 35
  :cheetah, 600     => 100
}
