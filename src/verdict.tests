import ./body { Body, percent }
import ./chase { Side }
import ./duel { Dodges, DodgesByBeat, Duel, spot, track_after }
import ./reflexes { Pace }
import ./savanna { Event, Savanna, steps_per_beat }
import ./stage { north, Stage }

fn last_word(gazelle_percent: Int, swerve_meters: Int, pace: Pace) -> Text {
  explanation(Duel { gazelle_percent, swerve_gap: swerve_meters * meter, pace }.run()).last()
    else ""
}

test last_word {
  80, 0, :sprint  => "The gazelle never swerved, and was run down."
  80, 3, :sprint  => "It came too late."
  80, 9, :ease    => "It wasn't sharp enough, and the cheetah stayed with it."
  80, 15, :sprint => "It bought time, but the cheetah closed in again."
  80, 20, :sprint => "It bought time, but the cheetah closed in again."  // The gap grew by 19 cm.
  80, 25, :sprint => "It came too early, and the cheetah cut the corner."
  35, 10, :sprint => "It bought time, but the cheetah closed in again."
}

test "an escape is put down to its narrowest miss" {
  track = Duel { gazelle_percent: 80, swerve_gap: 6 * meter }.run()
  expect track.swerves_made.size == 4
  closest = track.fixes.find_min_by(fix => fix.gap()) else panic("no fixes")
  swerve = deciding_swerve(track) else panic("no swerve")
  expect swerve.step <= closest <= swerve.step + 15
  expect headline(track) == "gazelle #2 (ann) escaped: cheetah #1 was spent after 18.6 s."
  expect explanation(track) == [
    "At 4.6 s the gazelle swerved left, 6 m ahead.",
    "The gazelle, at 75 km/h, turned 62 degrees on a radius of 16 m.",
    "The cheetah, at 97 km/h, turned 24 degrees on a radius of 56 m.",
    "The cheetah missed by 121 cm.",
  ]
}

const cut_the_corner = "It came too early, and the cheetah cut the corner."
const bought_time = "It bought time, but the cheetah closed in again."

// The distance on the gauge, which is the last of these lines.
fn meters_shown(told: [Text]) -> Int {
  told[told.size - 1].words().get(1)?.to_int() else panic("that's no gauge")
}

test "a cheetah that overshoots and comes back isn't said to have cut the corner" {
  (meters_ahead, ending) = each((14, bought_time), (30, cut_the_corner))
  var stage = Stage.empty()
  stage.add("ann", Body(:gazelle, north(0), 0, 50 * percent))
  stage.add("bo", Body(:cheetah, north(-40 * meter), 0, 85 * percent))
  stage.wait(1)
  var told = stage.tell("ann", stage.chase_ann())
  while meters_shown(told) > meters_ahead { told = stage.tell("ann") }
  _ = stage.ann_does([:swerve(:left)])
  stage.wait(20)
  expect stage.ask("ann", "track").lines().last() == ending
}

// ## Misses and turns

test "a swerve far ahead of the cheetah isn't called a miss" {
  expect explanation(track_after([[:left], []])).last()
    == "The cheetah wasn't close enough to strike."
}

test "a swerve isn't credited with what the next one did" {
  track = track_after([[], [], [], [], [], [], [], [], [:left], [:right], [], []])
  closest = track.fixes.find_min_by(fix => fix.gap()) else panic("no fixes")
  expect closest > 45 and deciding_swerve(track)?.side == Side.right
}

test "a near miss late in a held swerve is told" {
  track = track_after([[:left], [:left], [:left], [:left], [], [], []], 100, 30)
  expect track.fixes.map(fix => fix.gap()).min() == 159
  expect explanation(track).last() == "The cheetah missed by 10 cm."
}

// The cheetah pounces just as the gazelle trots past it, this far off, and the gazelle swerves.
fn track_of_a_pounce(bearing: plain.Heading, gap: plain.Shift, side: Side) -> Track {
  var savanna = Savanna(), events = List<Event>()
  gazelle = savanna.admit(none, Body(:gazelle, spot(0), 900, 80 * percent))
  savanna.obey(gazelle, :go(spot(50)), edit events)
  for _ in 0..4 { savanna.run_beat(edit events) }
  place = savanna.animal(gazelle).body.place.moved(bearing, gap)
  cheetah = savanna.admit(none, Body(:cheetah, place, 0, 80 * percent))
  savanna.obey(cheetah, :chase(gazelle), edit events)
  savanna.obey(gazelle, :swerve(side), edit events)
  savanna.run_beat(edit events)
  savanna.obey(cheetah, :stop, edit events)
  some(:chase_ended(track)) = events.last() else panic("the chase goes on")
  track
}

test "a cheetah that began within reach didn't miss by less than nothing" {
  track = track_of_a_pounce(plain.Compass.w.heading(), meter, :left)
  expect track.ending == :gave_up and miss_told(track) is some(miss) and miss > 0
}

test "a miss is how far short the cheetah fell at a step, from wherever it began" {
  bearing = each(plain.Compass.all).heading()
  track = track_of_a_pounce(bearing, each(0..16) * 20, each(Side.all))
  if track.ending is :caught { return }
  miss = miss_told(track) else panic("it was close enough to strike")
  expect miss > 0 and track.fixes[1..].any(fix => fix.gap() == miss + 149)
}

// The side that these orders have the gazelle swerving to in a beat, if any.
fn side_in(beats: [Dodges], beat: Int) -> Side? {
  is_carried_on = beat > 0 and beats[beat].is_empty()
  dodges = beats[if is_carried_on { beat - 1 } else { beat }]
  if dodges.has(:leap) { none } else { Side.from_name(try dodges.last()?.name) }
}

// The fixes from a swerve's start to its end, going by the orders.
fn fixes_during(swerve: Swerve, track: Track, beats: [Dodges]) -> List<Fix> {
  var end = swerve.step + 1
  while end < track.fixes.size - 1
      and side_in(beats, end / steps_per_beat) == swerve.side
      and not track.swerves_made.any(next => next.step == end) {
    end += 1
  }

  copy track.fixes[swerve.step..end + 1]
}

fn expect_whole_swerves_judged(beats: [Dodges], track: Track) {
  swerve = deciding_swerve(track) else return
  turn = fixes_during(swerve, track, beats).map(fix => fix.prey)
  var angle = 0, length = 0
  for i in 1..turn.size {
    angle += plain.turn_between(turn[i - 1].heading, turn[i].heading) * swerve.side.sign
    length += turn[i - 1].place.distance_to(turn[i].place)
  }

  lines = explanation(track)
  radius = plain.nearest(F64(length) / (F64(angle) / 10.0).to_radians())
  expect lines[0].contains("swerved {swerve.side.name}")
  expect lines[1].ends_with(
    if angle < 5 * plain.degree {
      "hardly turned."
    } else {
      "turned {angle / plain.degree} degrees on a radius of {(radius + 50) / 100} m."
    }
  )

  // However late in a swerve the cheetah came close, the miss that's told is no wider.
  if track.ending is :caught { return }
  for made in track.swerves_made {
    for fix in fixes_during(made, track, beats)[1..] {
      if fix.gap() <= 6 * meter {
        expect miss_told(track) is some(miss) and miss <= fix.gap() - 149
      }
    }
  }
}

fn miss_told(track: Track) -> Int? {
  line = try explanation(track).last()
  (try line.strip_prefix("The cheetah missed by ")).cut(' ').0.to_int()
}

test "the turn that's described is the whole swerve, and no more" (beats: DodgesByBeat) {
  expect_whole_swerves_judged(beats, track_after(beats))
}

test "a swerve is judged to its end, whenever it begins and however long it's held" {
  (waits, holds) = (each(0..8), each(1..6))
  (idle, left, last): (Dodges, Dodges, Dodges) = ([], [:left], each([], [:right], [:leap]))
  beats = List.filled(waits, idle) + List.filled(holds, left) + [last, idle, idle]
  expect_whole_swerves_judged(beats, track_after(beats, each(80, 100), 30))
}
