import ./chase { Print, Track }

// Runs a savanna with no players, and returns its chases.
fn run_wild(seed: Int, beats: Int, after_beat: fn(Savanna)) -> List<Track> {
  var savanna = Savanna(), wildlife = Wildlife(), rng = random.new(seed), tracks = List<Track>()
  for _ in 0..beats {
    var events = List<Event>()
    wildlife.restock(edit savanna, edit rng)
    wildlife.act(edit savanna, edit rng, edit events)
    savanna.run_beat(edit events)
    for event in events {
      if event is :chase_ended(track) { tracks.push(track) }
    }

    after_beat(savanna)
  }

  tracks
}

// In m/s², from the prints alone.
fn sideways_acceleration(before: Print, after: Print) -> F64 {
  turn = F64(plain.turn_between(before.heading, after.heading).abs()) / 10.0
  turn.to_radians() * 10.0 * F64(after.speed) / 100.0
}

test "in any savanna, chases are short, paired and physically possible" (seed: Int) {
  tracks = run_wild(seed, 150, savanna => {
    expect Set.of(savanna.animals.map(animal => animal.tag)).size == savanna.animals.size
    expect savanna.animals.count(animal => animal.is_in_chase()) == 2 * savanna.chases.size
  })

  expect not tracks.is_empty()
  for track in tracks {
    expect track.fixes.size <= 201
    expect track.ending != :caught or track.last_fix().gap() <= 150
    for i in 1..track.fixes.size {
      (before, after) = (track.fixes[i - 1], track.fixes[i])
      expect sideways_acceleration(before.hunter, after.hunter) <= 18.0
      expect sideways_acceleration(before.prey, after.prey) <= 24.0
      expect before.hunter.place.distance_to(after.hunter.place) <= 301
      expect before.prey.place.distance_to(after.prey.place) <= 231
    }
  }
}

test "over an hour, both sides often win, and the herds keep their numbers and variety" {
  tracks = run_wild(1, 3600, savanna => {
    peaks =
      savanna.animals.filter(animal => animal.body.species is :gazelle).map(each => each.body.peak)
    expect 18 <= peaks.size <= 24
    expect (peaks.max() else 0) - (peaks.min() else 0) >= 20 * percent
  })

  catches = tracks.count(track => track.ending == :caught)
  expect catches >= 30 and tracks.size - catches >= 30
}

// A cheetah has watched two gazelles from 30 m, and each has leapt as high as it was told to, if at
// all. Returns what the cheetah does next.
fn choice(peaks: [Int; 2], leaps: [Int?; 2]) -> Order? {
  var savanna = Savanna(), events = List<Event>(), rng = random.new(1)
  place = Pasture.acacia.place
  cheetah = savanna.admit(none, Body(:cheetah, place, 0, 90 * percent))
  for i in 0..2 {
    tag = savanna.admit(
      none,
      Body(:gazelle, place.moved(i * 900, 30 * meter), 0, peaks[i] * percent),
    )
    if leaps[i] is some(height) { savanna.obey(tag, :leap(height), edit events) }
  }

  var plan = Plan { pasture: :acacia, beats_watched: 20 }
  hunter.decide(savanna.view(cheetah), edit plan, edit rng)
}

test "a hunter goes by the leaps that it saw, whatever the real strengths are" {
  peaks = [each(60, 100), each(60, 100)]
  expect choice(peaks, [110, 100]) == Order.chase(3)
  expect choice(peaks, [100, 110]) == Order.chase(2)
  expect choice(peaks, [110, none]) == Order.chase(3)
  expect choice(peaks, [40, none]) == Order.chase(2)
  expect choice(peaks, [none, none]) == Order.chase(2)
}

test "a hunter moves on from a herd in which everyone leaps high" {
  expect choice([80, 100], [150, 200]) == Order.go(Pasture.kopje.place)
  expect choice([70, 100], [150, 200]) == Order.chase(2)
}

test "a new player doesn't start where a hunter is about to strike" {
  var savanna = Savanna(), wildlife = Wildlife(), rng = random.new(1)
  wildlife.restock(edit savanna, edit rng)
  expect wildlife.starting_pasture(savanna) == :acacia
  wildlife.plans[25].beats_watched = 19
  expect wildlife.starting_pasture(savanna) == :kopje
}

test "a high leap on the run makes a hunter give up, and a low one doesn't" {
  var savanna = Savanna(), events = List<Event>()
  place = Pasture.acacia.place
  cheetah = savanna.admit(none, Body(:cheetah, place, 0, 90 * percent))
  gazelle = savanna.admit(none, Body(:gazelle, place.moved(0, 30 * meter), 0, full_strength))
  savanna.obey(cheetah, :chase(gazelle), edit events)
  savanna.run_beat(edit events)
  height = each(149, 150)
  savanna.obey(gazelle, :leap(height), edit events)

  var plan = Plan { pasture: :acacia }, rng = random.new(1)
  order = hunter.decide(savanna.view(cheetah), edit plan, edit rng)
  expect order == if height == 150 { Order.stop } else { Order.pace(:sprint) }
}
