import ./duel { Dodges, DodgesByBeat, Duel, track_after }
import ./savanna { steps_per_beat }

fn ending(gazelle_percent: Int, swerve_gap: Int) -> Ending {
  Duel { gazelle_percent, swerve_gap }.run().ending
}

test "a swerve has to come neither too late nor too early" {
  expect ending(80, 0) == :caught
  expect ending(80, 3 * meter) == :caught
  expect ending(80, each(5, 6, 7, 8) * meter) == :spent
  expect ending(80, 15 * meter) == :caught
}

test "no timing saves the weakest gazelle" { expect ending(35, each(0..=20) * meter) == :caught }

test "a cheetah that eases off reads a swerve that would beat a sprint" {
  expect Duel { gazelle_percent: 65, swerve_gap: 8 * meter }.run().ending == :spent
  expect Duel { gazelle_percent: 65, swerve_gap: 8 * meter, pace: :ease }.run().ending == :caught
}

test "a cheetah with strength left still stops after 20 seconds" {
  hunter = Body(:cheetah, Point { east: 0, north: 0 }, 0, body.full_strength)
  prey = Body(:gazelle, Point { east: 151, north: 0 }, 0, body.full_strength)
  var pursuit = Chase(Figure(1, none, hunter, true), Figure(2, none, prey, true))
  for _ in 0..199 {
    :going(longer) = pursuit.advance(hunter, prey) else panic("it ended early")
    pursuit = longer
  }

  expect pursuit.advance(hunter, prey) is :ended(track) and track.ending == :overheated
}

test "being where the other one was is no catch" {
  (here, there) = (Point { east: 0, north: 0 }, Point { east: 280, north: 0 })
  hunter = Body(:cheetah, here, 900, body.full_strength)
  prey = Body(:gazelle, there, 900, body.full_strength)
  pursuit = Chase(Figure(1, none, hunter, true), Figure(2, none, prey, true))
  hunter_after = Body(:cheetah, there, 900, body.full_strength)
  expect pursuit.advance(hunter_after, Body(:gazelle, there.moved(900, 151), 900, 5000))
    is :going(_)
  expect pursuit.advance(hunter_after, Body(:gazelle, there.moved(900, 150), 900, 5000))
      is :ended(track)
    and track.ending == :caught
}

test "a gazelle that's out of sight has got away" {
  expect Duel { gazelle_percent: 90, head_start: 101 * meter }.run().ending == :lost_sight
}

// ## A track's swerves

fn swerves_after(beats: List<Dodges>) -> List<(Int, Side)> {
  track_after(beats).swerves_made.map(swerve => (Int(swerve.step), swerve.side))
}

test swerves_after {
  [[:left], []]                  => [(0, :left)]
  [[:left, :right], []]          => [(0, :right)]
  [[:left, :right, :left], []]   => [(0, :left)]
  [[:left, :leap], []]           => []
  [[:leap, :left], []]           => []
  [[:left], [:leap], []]         => [(0, :left)]
  [[:left], [:right]]            => [(0, :left)]
  [[:left], [:right, :left], []] => [(0, :left)]
  [[:left], [], [:left], []]     => [(0, :left), (10, :left)]
  [[:left]]                      => []
}

// Which side of its line the gazelle ended up on in the beat after this step, from its places.
fn drift_after(track: Track, step: Int) -> Side? {
  start = track.fixes[step].prey
  line = start.place.offset_to(start.place.moved(start.heading, 100 * meter))
  end = track.fixes[min(step + steps_per_beat, track.steps())].prey
  way = start.place.offset_to(end.place)
  cross = line.east * way.north - line.north * way.east
  if cross > 0 { :left } else if cross < 0 { :right } else { none }
}

fn expect_just_the_swerves_made(beats: [Dodges]) {
  track = track_after(beats)
  for swerve in track.swerves_made {
    dodges = beats[swerve.step / steps_per_beat]
    expect not dodges.has(:leap) and dodges.last()?.name == swerve.side.name
    expect drift_after(track, swerve.step) == swerve.side
  }

  for beat, dodges in beats {
    step = beat * steps_per_beat
    if step >= track.steps() or dodges.is_empty() or dodges.has(:leap) { continue }
    expect track.swerves_made.last_where(swerve => swerve.step <= step)?.side.name
      == dodges.last()?.name
  }
}

test "a track has the swerves that the gazelle made, and no others" (beats: DodgesByBeat) {
  expect_just_the_swerves_made(beats)
}

test "so does the track of a gazelle that wheels round into the cheetah" {
  beats: List<Dodges> = [[], [:right], [:leap], [:leap], [:right], [], [:leap], [:leap]]
  expect track_after(beats).ending == :caught
  expect_just_the_swerves_made(beats)
}
