import random
import ./beat { Input }
import ./body { Species }
import ./commands
import ./describe
import ./improvise { cast }
import ./news
import ./plain { meter, Point }
import ./state { State }
import ./verdict
import ./wildlife

fn spot(meters_east: Int) -> Point { Point { east: meters_east * meter, north: 0 } }

fn Savanna.add(edit self, species: Species, meters_east: Int, peak_percent: Int = 80) -> Tag {
  @admit(none, Body(species, spot(meters_east), plain.Compass.e.heading(), peak_percent * percent))
}

fn Savanna.tell(edit self, tag: Tag, order: Order) {
  var events = List<Event>()
  @obey(tag, order, edit events)
}

fn Savanna.run(edit self, beats: Int) -> List<Event> {
  var events = List<Event>()
  for _ in 0..beats { @run_beat(edit events) }
  events
}

test "an animal trots to a place in any direction, and stops there" {
  var savanna = Savanna()
  tag = savanna.add(each(Species.all), 100)
  place = spot(100).moved(each(plain.Compass.all).heading(), each(5, 40) * meter)
  savanna.tell(tag, :go(place))
  expect savanna.run(20) == [Event.reached_goal(tag)]
  expect savanna.animal(tag).body.speed == 0
  expect savanna.animal(tag).body.place.distance_to(place) <= 4 * meter
}

test "an old gazelle gets to a place just beside its path" {
  var savanna = Savanna()
  tag = savanna.add(:gazelle, 0, 50)
  savanna.tell(tag, :go(spot(100)))
  _ = savanna.run(4)
  savanna.tell(tag, :go(savanna.animal(tag).body.place.moved(plain.Compass.s.heading(), 5 * meter)))
  expect savanna.run(200) == [Event.reached_goal(tag)]
}

test "a leap is seen by those in sight, and by nobody who comes later" {
  var savanna = Savanna()
  gazelle = savanna.add(:gazelle, 0)
  near = savanna.add(:cheetah, 100)
  far = savanna.add(:cheetah, 101)
  savanna.tell(gazelle, :leap(200))
  savanna.tell(far, :go(spot(20)))
  _ = savanna.run(30)
  expect savanna.view(near).memory.leap_of(gazelle)?.height == 160
  expect savanna.view(far).find(gazelle) is not none
  expect savanna.view(far).memory.leap_of(gazelle) is none
}

test "only a gazelle leaps, once a beat, and it can't turn in the air" {
  var savanna = Savanna()
  gazelle = savanna.add(:gazelle, 50)
  expect savanna.tell(savanna.add(:cheetah, 0), :leap(50)) fails Refusal.not_a_gazelle

  savanna.tell(gazelle, :go(spot(0)))
  savanna.tell(gazelle, :leap(50))
  expect savanna.tell(gazelle, :leap(50)) fails Refusal.in_the_air
  _ = savanna.run(1)
  expect savanna.animal(gazelle).body.heading == plain.Compass.e.heading()
  expect savanna.tell(gazelle, :leap(50)) succeeds
}

test "a newcomer doesn't inherit the leap of an animal that had its tag" {
  var savanna = Savanna()
  tags = List.filled_by(101, _ => savanna.add(:gazelle, 0))
  expect tags == List.filled_by(101, i => i + 1)

  savanna.tell(7, :leap(100))
  _ = savanna.release(7)
  _ = savanna.run(61)
  expect savanna.add(:gazelle, 0) == 7
  expect savanna.view(1).memory.leap_of(7) is none
}

// A cheetah, with the tag 1, has just begun to chase the gazelle with the tag 2.
fn chase_begun(gazelle_percent: Int, meters_apart: Int = 30) -> Savanna {
  var savanna = Savanna()
  hunter = savanna.add(:cheetah, 0)
  savanna.tell(hunter, :chase(savanna.add(:gazelle, meters_apart, gazelle_percent)))
  savanna
}

fn endings(events: [Event]) -> List<chase.Ending> {
  events.filter_map(event => if event is :chase_ended(track) { track.ending } else { none })
}

test "a catch removes the gazelle, and feeds the cheetah" {
  var savanna = chase_begun(50)
  expect endings(savanna.run(12)) == [chase.Ending.caught]
  expect not savanna.has(2) and savanna.chases.is_empty()
  expect savanna.animal(1).body.peak == 95 * percent
  expect savanna.animal(1).body.strength < 70 * percent
}

test "an escape wears both down, and the cheetah can't start again at once" {
  var savanna = chase_begun(100, 70)
  var events = List<Event>()
  while events.is_empty() { events = savanna.run(1) }
  expect endings(events) == [chase.Ending.spent]
  expect savanna.animal(1).body.peak == 76 * percent
  expect savanna.animal(2).body.peak == 96 * percent
  expect savanna.animal(2).body.strength < 85 * percent

  expect savanna.tell(1, :chase(2)) fails Refusal.winded
  _ = savanna.run(12)
  expect savanna.tell(1, :chase(2)) fails Refusal.too_tired
}

test "a cheetah that guesses the swerve catches a gazelle that would have got by" {
  guess = each(Side.all)
  var savanna = chase_begun(80)
  while savanna.chases[0].latest().gap() > 6 * meter { _ = savanna.run(1) }
  savanna.tell(2, :swerve(:left))
  var unguessed = copy savanna
  savanna.tell(1, :swerve(guess))
  expect endings(unguessed.run(3)).is_empty()
  expect endings(savanna.run(3)).has(:caught) == (guess == :left)
}

test "a chase needs a free gazelle in sight" {
  var savanna = chase_begun(80)
  cheetah = savanna.add(:cheetah, 10)
  hidden = savanna.add(:gazelle, 111)
  expect savanna.tell(cheetah, :chase(2)) fails Refusal.already_chased
  expect savanna.tell(cheetah, :chase(1)) fails Refusal.not_prey
  expect savanna.tell(cheetah, :chase(each(hidden, cheetah, 77))) fails Refusal.not_in_sight
  expect savanna.tell(hidden, :chase(2)) fails Refusal.not_a_cheetah
  expect savanna.tell(hidden, :swerve(:left)) fails Refusal.not_in_a_chase
}

test "only the cheetah can call a chase off, and neither can walk out of it" {
  var savanna = chase_begun(80)
  expect savanna.tell(2, each(Order.stop, :go(spot(9)))) fails Refusal.in_a_chase
  expect savanna.release(1) is none and savanna.release(2) is none

  savanna.tell(1, :stop)
  expect savanna.chases.is_empty()
  expect savanna.release(1) is none and savanna.release(2) is not none
  _ = savanna.run(12)
  expect savanna.release(1) is not none
}

test "gazelles age, and cheetahs don't" {
  var savanna = Savanna()
  (gazelle, cheetah) = (savanna.add(:gazelle, 0), savanna.add(:cheetah, 0))
  _ = savanna.run(120)
  expect savanna.animal(gazelle).body.peak == 78 * percent
  expect savanna.animal(cheetah).body.peak == 80 * percent
}

test "whenever one of the computer's gazelles is born, it first ages 60 beats later" {
  var savanna = Savanna()
  _ = savanna.run(each(0..=60))
  gazelle = savanna.add(:gazelle, 0)
  _ = savanna.run(59)
  expect savanna.animal(gazelle).body.peak == 80 * percent
  _ = savanna.run(1)
  expect savanna.animal(gazelle).body.peak == 79 * percent
}

test "false starts don't wear a gazelle down, and hunger has a floor" {
  var savanna = chase_begun(80)
  for _ in 0..4 {
    savanna.tell(1, :stop)
    _ = savanna.run(12)
    savanna.tell(1, :chase(2))
  }

  expect savanna.animal(2).body.peak == 80 * percent
  expect savanna.animal(1).body.peak == 72 * percent
}

test "a held swerve counts once, and none starts in the air" {
  var savanna = chase_begun(80)
  for side in [Side.left, :left, :right] {
    savanna.tell(2, :swerve(side))
    _ = savanna.run(1)
  }

  expect savanna.chases[0].give_up().swerves.map(swerve => (swerve.step, swerve.side))
    == [(0, Side.left), (10, Side.right)]
  savanna.tell(2, :leap(50))
  expect savanna.tell(2, :swerve(:left)) fails Refusal.in_the_air
}

type Dodge = left | right | leap
type Dodges = List<Dodge> where it.size <= 4
type DodgesByBeat = List<Dodges> where 1 <= it.size <= 8

// The gazelle gives these orders, a list for each beat. In the last, the cheetah gives up,
// unless it has caught the gazelle by then.
fn track_after(beats: [Dodges], gazelle_percent: Int = 80, meters_apart: Int = 70) -> Track {
  var savanna = chase_begun(gazelle_percent, meters_apart), events = List<Event>()
  for beat, dodges in beats {
    if beat > 0 { savanna.run_beat(edit events) }
    if savanna.chases.is_empty() { break }
    for dodge in dodges {
      order = if Side.from_name(dodge.name) is some(side) { Order.swerve(side) } else { :leap(10) }
      savanna.obey(2, order, edit events) catch :in_the_air {}
    }
  }

  savanna.obey(1, :stop, edit events)
  some(:chase_ended(track)) = events.last() else panic("the chase goes on")
  track
}

fn swerves_after(beats: List<Dodges>) -> List<(Int, Side)> {
  track_after(beats).swerves.map(swerve => (Int(swerve.step), swerve.side))
}

test swerves_after {
  [[:left], []]                  => [(0, :left)]
  [[:left, :right], []]          => [(0, :right)]
  [[:left, :right, :left], []]   => [(0, :left)]
  [[:left, :leap], []]           => []
  [[:leap, :left], []]           => []
  [[:left], [:leap], []]         => [(0, :left)]
  [[:left], [:right]]            => [(0, :left)]
  [[:left], [:right, :left], []] => [(0, :left)]
  [[:left], [], [:left], []]     => [(0, :left), (10, :left)]
  [[:left]]                      => []
}

test "a swerve far ahead of the cheetah isn't called a miss" {
  expect verdict.explanation(track_after([[:left], []])).last()
    == "The cheetah wasn't close enough to strike."
}

test "a swerve isn't credited with what the next one did" {
  track = track_after([[], [], [], [], [], [], [], [], [:left], [:right], [], []])
  closest = track.fixes.find_min_by(fix => fix.gap()) else panic("no fixes")
  expect closest > 45 and verdict.deciding_swerve(track)?.side == Side.right
}

test "a near miss late in a held swerve is told" {
  track = track_after([[:left], [:left], [:left], [:left], [], [], []], 100, 30)
  expect track.fixes.map(fix => fix.gap()).min() == 159
  expect verdict.explanation(track).last() == "The cheetah missed by 10 cm."
}

// The cheetah pounces just as the gazelle trots past it, this far off, and the gazelle swerves.
fn track_of_a_pounce(bearing: plain.Heading, gap: plain.Shift, side: Side) -> Track {
  var savanna = Savanna(), events = List<Event>()
  gazelle = savanna.add(:gazelle, 0)
  savanna.tell(gazelle, :go(spot(50)))
  _ = savanna.run(4)
  place = savanna.animal(gazelle).body.place.moved(bearing, gap)
  cheetah = savanna.admit(none, Body(:cheetah, place, 0, 80 * percent))
  savanna.tell(cheetah, :chase(gazelle))
  savanna.tell(gazelle, :swerve(side))
  savanna.run_beat(edit events)
  savanna.obey(cheetah, :stop, edit events)
  some(:chase_ended(track)) = events.last() else panic("the chase goes on")
  track
}

test "a cheetah that began within reach didn't miss by less than nothing" {
  track = track_of_a_pounce(plain.Compass.w.heading(), meter, :left)
  expect track.ending == :gave_up and miss_told(track) is some(miss) and miss > 0
}

test "a miss is how far short the cheetah fell at a step, from wherever it began" {
  bearing = each(plain.Compass.all).heading()
  track = track_of_a_pounce(bearing, each(0..16) * 20, each(Side.all))
  if track.ending is :caught { return }
  miss = miss_told(track) else panic("it was close enough to strike")
  expect miss > 0 and track.fixes[1..].any(fix => fix.gap() == miss + 149)
}

// The side that these orders have the gazelle swerving to in a beat, if any.
fn side_in(beats: [Dodges], beat: Int) -> Side? {
  is_carried_on = beat > 0 and beats[beat].is_empty()
  dodges = beats[if is_carried_on { beat - 1 } else { beat }]
  if dodges.has(:leap) { none } else { Side.from_name(try dodges.last()?.name) }
}

// The fixes from a swerve's start to its end, going by the orders.
fn fixes_during(swerve: chase.Swerve, track: Track, beats: [Dodges]) -> List<chase.Fix> {
  var end = swerve.step + 1
  while end < track.fixes.size - 1
      and side_in(beats, end / steps_per_beat) == swerve.side
      and not track.swerves.any(next => next.step == end) {
    end += 1
  }

  copy track.fixes[swerve.step..end + 1]
}

fn expect_whole_swerves_judged(beats: [Dodges], track: Track) {
  swerve = verdict.deciding_swerve(track) else return
  turn = fixes_during(swerve, track, beats).map(fix => fix.prey)
  var angle = 0, length = 0
  for i in 1..turn.size {
    angle += plain.turn_between(turn[i - 1].heading, turn[i].heading) * swerve.side.sign
    length += turn[i - 1].place.distance_to(turn[i].place)
  }

  lines = verdict.explanation(track)
  radius = plain.nearest(F64(length) / (F64(angle) / 10.0).to_radians())
  expect lines[0].contains("swerved {swerve.side.name}")
  expect lines[1].ends_with(
    if angle < 5 * plain.degree {
      "hardly turned."
    } else {
      "turned {angle / plain.degree} degrees on a radius of {(radius + 50) / 100} m."
    }
  )

  // However late in a swerve the cheetah came close, the miss that's told is no wider.
  if track.ending is :caught { return }
  for made in track.swerves {
    for fix in fixes_during(made, track, beats)[1..] {
      if fix.gap() <= 6 * meter {
        expect miss_told(track) is some(miss) and miss <= fix.gap() - 149
      }
    }
  }
}

fn miss_told(track: Track) -> Int? {
  line = try verdict.explanation(track).last()
  (try line.strip_prefix("The cheetah missed by ")).cut(' ').0.to_int()
}

test "the turn that's described is the whole swerve, and no more" (beats: DodgesByBeat) {
  expect_whole_swerves_judged(beats, track_after(beats))
}

test "a swerve is judged to its end, whenever it begins and however long it's held" {
  (waits, holds) = (each(0..8), each(1..6))
  (idle, left, last): (Dodges, Dodges, Dodges) = ([], [:left], each([], [:right], [:leap]))
  beats = List.filled(waits, idle) + List.filled(holds, left) + [last, idle, idle]
  expect_whole_swerves_judged(beats, track_after(beats, each(80, 100), 30))
}

// Which side of its line the gazelle ended up on in the beat after this step, from its places.
fn drift_after(track: Track, step: Int) -> Side? {
  start = track.fixes[step].prey
  line = start.place.offset_to(start.place.moved(start.heading, 100 * meter))
  end = track.fixes[min(step + steps_per_beat, track.fixes.size - 1)].prey
  way = start.place.offset_to(end.place)
  cross = line.east * way.north - line.north * way.east
  if cross > 0 { :left } else if cross < 0 { :right } else { none }
}

fn expect_just_the_swerves_made(beats: [Dodges]) {
  track = track_after(beats)
  for swerve in track.swerves {
    dodges = beats[swerve.step / steps_per_beat]
    expect not dodges.has(:leap) and dodges.last()?.name == swerve.side.name
    expect drift_after(track, swerve.step) == swerve.side
  }

  for beat, dodges in beats {
    step = beat * steps_per_beat
    if step >= track.fixes.size - 1 or dodges.is_empty() or dodges.has(:leap) { continue }
    expect track.swerves.last_where(swerve => swerve.step <= step)?.side.name == dodges.last()?.name
  }
}

test "a track has the swerves that the gazelle made, and no others" (beats: DodgesByBeat) {
  expect_just_the_swerves_made(beats)
}

test "so does the track of a gazelle that wheels round into the cheetah" {
  beats: List<Dodges> = [[], [:right], [:leap], [:leap], [:right], [], [:leap], [:leap]]
  expect track_after(beats).ending == :caught
  expect_just_the_swerves_made(beats)
}

test "a chase at the very edge of sight has its rival in view, or is over" {
  var savanna = chase_begun(100, 100)
  expect savanna.view(1).rival?.tag == 2 and savanna.view(2).rival?.tag == 1
  savanna.tell(1, :swerve(:left))
  expect endings(savanna.run(1)) == [chase.Ending.lost_sight]
  expect savanna.view(1).rival is none and savanna.view(2).rival is none
}

// ## Secrets
// These tests are here since only this module can change an animal's condition behind its back.

fn weaken(edit body: Body) {
  if body.species is :gazelle and body.fawn is none and body.peak >= 65 * percent {
    body.carry_fawn()
  }

  body.change_peak(-100 * percent)
  body.change_peak(percent)
}

fn with_weaker(state: State, name: Name) -> State {
  var changed = copy state
  for edit animal in changed.savanna.animals {
    if animal.player == name { weaken(edit animal.body) }
  }

  if changed.player(name).whereabouts is :in_den(waiting) {
    var body = waiting
    weaken(edit body)
    changed.set_whereabouts(name, :in_den(body))
  }

  changed
}

// What a beat comes to for everyone but the keeper of a secret.
data Witnessed {
  keeper: Figure?,
  tracks: List<Track>,
  decisions: List<Event>,  // The leaps and chases that were begun.
  refusals: List<Refusal?>,
  other_animals: List<Animal>,
  wildlife: wildlife.Wildlife,
  told: List<Text>,
}

fn witness(before: State, input: Input, keeper: Name, seed: Int) -> Witnessed {
  var after = copy before, rng = random.new(seed), told = List<Text>()
  outcome = beat.run(edit after, input, edit rng)
  names = cast.map(((name, _)) => name)
  for name in names {
    if name == keeper { continue }
    told.append(news.for_player(name, before, outcome, after))
    for line in ["look", "me", "track", "go {after.savanna.tag_of(keeper) else 0}"] {
      told.push("{commands.read(after, name, line)}")
    }
  }

  told.push(describe.scoreboard(after.scores(names)))
  Witnessed {
    keeper: after.view_of(keeper)?.me,
    tracks: outcome.tracks.map(each => each.track),
    decisions: outcome.events.filter(event => event is :leapt(_, _) | :chase_began(_, _)),
    refusals: outcome.answers.map(answer => answer.refusal),
    other_animals: after.savanna.animals.filter(animal => animal.player != keeper),
    wildlife: after.wildlife,
    told,
  }
}

// Each beat of a game is played again with one player weaker, and without that player's orders.
test "nobody, player or computer, acts on or is told a condition that hasn't shown" (seed: Int) {
  var rng = random.stream(seed, 2)
  improvise.play(seed, 50, false, played => {
    keeper = cast[rng.below(cast.size)].0
    requests = played.input.requests.filter(((name, _)) => name != keeper)
    input = Input { ..played.input, requests }
    actual = witness(played.before, input, keeper, seed)
    weaker = witness(with_weaker(played.before, keeper), input, keeper, seed)
    expect actual.decisions == weaker.decisions and actual.refusals == weaker.refusals

    // Condition shows in how an animal runs. Until it has, nothing else may differ.
    if actual.keeper == weaker.keeper and actual.tracks == weaker.tracks { expect actual == weaker }
  })
}
