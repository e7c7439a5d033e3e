import random
import ./beat { Input }
import ./body { Species }
import ./commands
import ./describe
import ./duel { chase_begun, spot }
import ./improvise { cast }
import ./news
import ./plain { meter }
import ./state { State }
import ./wildlife

fn Savanna.add(edit self, species: Species, meters_east: Int, peak_percent: Int = 80) -> Tag {
  @admit(none, Body(species, spot(meters_east), plain.Compass.e.heading(), peak_percent * percent))
}

fn Savanna.tell(edit self, tag: Tag, order: Order) {
  var events = List<Event>()
  @obey(tag, order, edit events)
}

fn Savanna.run(edit self, beats: Int) -> List<Event> {
  var events = List<Event>()
  for _ in 0..beats { @run_beat(edit events) }
  events
}

test "an animal trots to a place in any direction, and stops there" {
  var savanna = Savanna()
  tag = savanna.add(each(Species.all), 100)
  place = spot(100).moved(each(plain.Compass.all).heading(), each(5, 40) * meter)
  savanna.tell(tag, :go(place))
  expect savanna.run(20) == [Event.reached_goal(tag)]
  expect savanna.animal(tag).body.speed == 0
  expect savanna.animal(tag).body.place.distance_to(place) <= 4 * meter
}

test "an old gazelle gets to a place just beside its path" {
  var savanna = Savanna()
  tag = savanna.add(:gazelle, 0, 50)
  savanna.tell(tag, :go(spot(100)))
  _ = savanna.run(4)
  savanna.tell(tag, :go(savanna.animal(tag).body.place.moved(plain.Compass.s.heading(), 5 * meter)))
  expect savanna.run(200) == [Event.reached_goal(tag)]
}

test "a leap is seen by those in sight, and by nobody who comes later" {
  var savanna = Savanna()
  gazelle = savanna.add(:gazelle, 0)
  near = savanna.add(:cheetah, 100)
  far = savanna.add(:cheetah, 101)
  savanna.tell(gazelle, :leap(200))
  savanna.tell(far, :go(spot(20)))
  _ = savanna.run(30)
  expect savanna.view(near).memory.leap_of(gazelle)?.height == 160
  expect savanna.view(far).find(gazelle) is not none
  expect savanna.view(far).memory.leap_of(gazelle) is none
}

test "only a gazelle leaps, once a beat, and it can't turn in the air" {
  var savanna = Savanna()
  gazelle = savanna.add(:gazelle, 50)
  expect savanna.tell(savanna.add(:cheetah, 0), :leap(50)) fails Refusal.not_a_gazelle

  savanna.tell(gazelle, :go(spot(0)))
  savanna.tell(gazelle, :leap(50))
  expect savanna.tell(gazelle, :leap(50)) fails Refusal.in_the_air
  _ = savanna.run(1)
  expect savanna.animal(gazelle).body.heading == plain.Compass.e.heading()
  expect savanna.tell(gazelle, :leap(50)) succeeds
}

test "a newcomer doesn't inherit the leap of an animal that had its tag" {
  var savanna = Savanna()
  tags = List.filled_by(101, _ => savanna.add(:gazelle, 0))
  expect tags == List.filled_by(101, i => i + 1)

  savanna.tell(7, :leap(100))
  _ = savanna.release(7)
  _ = savanna.run(61)
  expect savanna.add(:gazelle, 0) == 7
  expect savanna.view(1).memory.leap_of(7) is none
}

fn endings(events: [Event]) -> List<chase.Ending> {
  events.filter_map(event => if event is :chase_ended(track) { track.ending } else { none })
}

test "a catch removes the gazelle, and feeds the cheetah" {
  var savanna = chase_begun(50)
  expect endings(savanna.run(12)) == [chase.Ending.caught]
  expect not savanna.has(2) and savanna.chases.is_empty()
  expect savanna.animal(1).body.peak == 95 * percent
  expect savanna.animal(1).body.strength < 70 * percent
}

test "an escape wears both down, and the cheetah can't start again at once" {
  var savanna = chase_begun(100, 70)
  var events = List<Event>()
  while events.is_empty() { events = savanna.run(1) }
  expect endings(events) == [chase.Ending.spent]
  expect savanna.animal(1).body.peak == 76 * percent
  expect savanna.animal(2).body.peak == 96 * percent
  expect savanna.animal(2).body.strength < 85 * percent

  expect savanna.tell(1, :chase(2)) fails Refusal.winded
  _ = savanna.run(12)
  expect savanna.tell(1, :chase(2)) fails Refusal.too_tired
}

test "a cheetah that guesses the swerve catches a gazelle that would have got by" {
  guess = each(Side.all)
  var savanna = chase_begun(80)
  while savanna.chases[0].latest().gap() > 6 * meter { _ = savanna.run(1) }
  savanna.tell(2, :swerve(:left))
  var unguessed = copy savanna
  savanna.tell(1, :swerve(guess))
  expect endings(unguessed.run(3)).is_empty()
  expect endings(savanna.run(3)).has(:caught) == (guess == :left)
}

test "a chase needs a free gazelle in sight" {
  var savanna = chase_begun(80)
  cheetah = savanna.add(:cheetah, 10)
  hidden = savanna.add(:gazelle, 111)
  expect savanna.tell(cheetah, :chase(2)) fails Refusal.already_chased
  expect savanna.tell(cheetah, :chase(1)) fails Refusal.not_prey
  expect savanna.tell(cheetah, :chase(each(hidden, cheetah, 77))) fails Refusal.not_in_sight
  expect savanna.tell(hidden, :chase(2)) fails Refusal.not_a_cheetah
  expect savanna.tell(hidden, :swerve(:left)) fails Refusal.not_in_a_chase
}

test "only the cheetah can call a chase off, and neither can walk out of it" {
  var savanna = chase_begun(80)
  expect savanna.tell(2, each(Order.stop, :go(spot(9)))) fails Refusal.in_a_chase
  expect savanna.release(1) is none and savanna.release(2) is none

  savanna.tell(1, :stop)
  expect savanna.chases.is_empty()
  expect savanna.release(1) is none and savanna.release(2) is not none
  _ = savanna.run(12)
  expect savanna.release(1) is not none
}

test "gazelles age, and cheetahs don't" {
  var savanna = Savanna()
  (gazelle, cheetah) = (savanna.add(:gazelle, 0), savanna.add(:cheetah, 0))
  _ = savanna.run(120)
  expect savanna.animal(gazelle).body.peak == 78 * percent
  expect savanna.animal(cheetah).body.peak == 80 * percent
}

test "whenever one of the computer's gazelles is born, it first ages 60 beats later" {
  var savanna = Savanna()
  _ = savanna.run(each(0..=60))
  gazelle = savanna.add(:gazelle, 0)
  _ = savanna.run(59)
  expect savanna.animal(gazelle).body.peak == 80 * percent
  _ = savanna.run(1)
  expect savanna.animal(gazelle).body.peak == 79 * percent
}

test "false starts don't wear a gazelle down, and hunger has a floor" {
  var savanna = chase_begun(80)
  for _ in 0..4 {
    savanna.tell(1, :stop)
    _ = savanna.run(12)
    savanna.tell(1, :chase(2))
  }

  expect savanna.animal(2).body.peak == 80 * percent
  expect savanna.animal(1).body.peak == 72 * percent
}

test "a held swerve counts once, and none starts in the air" {
  var savanna = chase_begun(80)
  for side in [Side.left, :left, :right] {
    savanna.tell(2, :swerve(side))
    _ = savanna.run(1)
  }

  expect savanna.chases[0].give_up().swerves_made.map(swerve => (swerve.step, swerve.side))
    == [(0, Side.left), (10, Side.right)]
  savanna.tell(2, :leap(50))
  expect savanna.tell(2, :swerve(:left)) fails Refusal.in_the_air
}

test "a chase at the very edge of sight has its rival in view, or is over" {
  var savanna = chase_begun(100, 100)
  expect savanna.view(1).rival?.tag == 2 and savanna.view(2).rival?.tag == 1
  savanna.tell(1, :swerve(:left))
  expect endings(savanna.run(1)) == [chase.Ending.lost_sight]
  expect savanna.view(1).rival is none and savanna.view(2).rival is none
}

// ## Secrets
// These tests are here since only this module can change an animal's condition behind its back.

fn weaken(edit body: Body) {
  if body.species is :gazelle and body.fawn is none and body.peak >= 65 * percent {
    body.carry_fawn()
  }

  body.change_peak(-100 * percent)
  body.change_peak(percent)
}

fn with_weaker(state: State, name: Name) -> State {
  var changed = copy state
  for edit animal in changed.savanna.animals {
    if animal.player == name { weaken(edit animal.body) }
  }

  if changed.player(name).whereabouts is :in_den(waiting) {
    var body = waiting
    weaken(edit body)
    changed.set_whereabouts(name, :in_den(body))
  }

  changed
}

// What a beat comes to for everyone but the keeper of a secret.
data Witnessed {
  keeper: Figure?,
  tracks: List<Track>,
  decisions: List<Event>,  // The leaps and chases that were begun.
  refusals: List<Refusal?>,
  other_animals: List<Animal>,
  wildlife: wildlife.Wildlife,
  told: List<Text>,
}

fn witness(before: State, input: Input, keeper: Name, seed: Int) -> Witnessed {
  var after = copy before, rng = random.new(seed), told = List<Text>()
  outcome = beat.run(edit after, input, edit rng)
  names = cast.map(((name, _)) => name)
  for name in names {
    if name == keeper { continue }
    told.append(news.for_player(name, before, outcome, after))
    for line in ["look", "me", "track", "go {after.savanna.tag_of(keeper) else 0}"] {
      told.push("{commands.read(after, name, line)}")
    }
  }

  told.push(describe.scoreboard(after.scores(names)))
  Witnessed {
    keeper: after.view_of(keeper)?.me,
    tracks: outcome.tracks.map(each => each.track),
    decisions: outcome.events.filter(event => event is :leapt(_, _) | :chase_began(_, _)),
    refusals: outcome.answers.map(answer => answer.refusal),
    other_animals: after.savanna.animals.filter(animal => animal.player != keeper),
    wildlife: after.wildlife,
    told,
  }
}

// Each beat of a game is played again with one player weaker, and without that player's orders.
test "nobody, player or computer, acts on or is told a condition that hasn't shown" (seed: Int) {
  var rng = random.stream(seed, 2)
  improvise.play(seed, 50, false, played => {
    keeper = cast[rng.below(cast.size)].0
    requests = played.input.requests.filter(((name, _)) => name != keeper)
    input = Input { ..played.input, requests }
    actual = witness(played.before, input, keeper, seed)
    weaker = witness(with_weaker(played.before, keeper), input, keeper, seed)
    expect actual.decisions == weaker.decisions and actual.refusals == weaker.refusals

    // Condition shows in how an animal runs. Until it has, nothing else may differ.
    if actual.keeper == weaker.keeper and actual.tracks == weaker.tracks { expect actual == weaker }
  })
}
