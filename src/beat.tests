import ./body { Body, percent }
import ./chase { Chase }
import ./improvise { cast, Played }
import ./plain { Point }
import ./player { Player }
import ./reflexes { Pace }
import ./sight { Figure }
import ./stage { Stage }

test "a catch is scored and drawn, and the gazelle stays out until it asks for a new life" {
  var stage = Stage()
  _ = stage.play(stage.chase_ann())
  stage.wait(15)
  (ann, bo) = (stage.state.player("ann"), stage.state.player("bo"))
  expect (ann.whereabouts, ann.wins, ann.losses, ann.last_track) == (:caught, 0, 1, 1)
  expect (bo.wins, bo.losses, bo.last_track) == (1, 0, 1)
  expect stage.state.tracks.get(1) is some(track) and track.contains("(bo) caught gazelle")

  _ = stage.play([("ann", :order(:leap(200))), ("ann", :again)])
  expect stage.view("ann").body.strength >= 65 * percent
}

test "asking for a new life does nothing for the living" {
  var stage = Stage(40)
  _ = stage.play([("ann", :again)])
  expect stage.view("ann").body.peak == 40 * percent
}

test "time away neither rests nor ages an animal" {
  var stage = Stage()
  stage.leave("ann")
  _ = stage.play([("ann", :order(:leap(100)))])
  :in_den(left) = stage.state.player("ann").whereabouts else panic("she's still out")
  expect left.strength == 7630

  stage.wait(130)
  stage.connect("ann")
  stage.wait(1)
  expect stage.view("ann").body == left
}

// Ann lives this many beats on the plain, and goes home at the end of the last.
fn Stage.visit(edit self, beats: Int) {
  if @state.view_of("ann") is none {
    @present = ["ann"]
    @wait(1)
  }

  @wait(beats - 1)
  @present = []
  @wait(1)
}

fn Stage.anns_peak(self) -> Int {
  body_of(@state, "ann")?.peak else panic("she has been caught")
}

test "a gazelle that steps out for one beat in every 60 still ages" {
  var stage = Stage(76)
  stage.visit(58)
  for _ in 0..6 { stage.visit(59) }
  expect stage.anns_peak() == 70 * percent
}

test "a gazelle's beats on the plain add up through leaving and a restart" {
  var stage = Stage()
  stage.visit(59)
  stage.restart()
  stage.wait(100)
  stage.connect("ann")
  stage.wait(1)
  expect stage.anns_peak() == 80 * percent
  stage.visit(1)
  expect stage.anns_peak() == 79 * percent
  for _ in 0..10 { stage.visit(54) }
  expect stage.anns_peak() == 70 * percent
}

type Percent = Int where 35 <= it <= 100

test "however its visits are split, a gazelle loses 1% for each 60 beats on the plain, down to 35%" (
  born_with: Percent,
  seed: Int,
) {
  var stage = Stage(born_with), rng = random.new(seed), beats_lived = 0
  while beats_lived < 130 {
    beats = rng.between(1, if rng.chance(0.5) { 3 } else { 70 })
    stage.visit(beats)
    beats_lived += beats
    if rng.chance(0.3) { stage.restart() }
    stage.wait(rng.below(10))
    expect stage.anns_peak() == max(born_with - beats_lived / 60, 35) * percent
  }
}

test "a new life counts its beats from zero" {
  var stage = Stage()
  stage.wait(60 + 39)
  _ = stage.play(stage.chase_ann())
  stage.wait(9)
  expect stage.anns_peak() == 79 * percent
  stage.wait(1)
  expect stage.state.player("ann").whereabouts == :caught

  _ = stage.play([("ann", :again)])
  born_with = stage.anns_peak()
  _ = stage.play([("ann", :order(:go(Point { east: 0, north: 0 })))])  // Away from the hunters.
  stage.wait(58)
  expect stage.anns_peak() == born_with
  stage.wait(1)
  expect stage.anns_peak() == born_with - percent
}

test "leaving doesn't save a gazelle from a chase" {
  var stage = Stage(35)
  _ = stage.play(stage.chase_ann())
  stage.leave("ann")
  stage.wait(40)
  expect stage.state.player("ann").whereabouts == :caught
}

test "a cheetah that leaves gives up, and it counts" {
  var stage = Stage()
  _ = stage.play(stage.chase_ann())
  stage.leave("bo")
  stage.wait(15)
  expect stage.state.player("ann").wins == 1 and stage.state.player("bo").losses == 1
  expect stage.state.player("bo").whereabouts is :in_den(body) and body.peak == 86 * percent
}

test "after a restart, a cheetah runs the very chase that it would have, at the pace that it had" {
  var stage = Stage(each(35, 80, 100))
  _ = stage.play(stage.chase_ann() + [("bo", :order(:pace(each(Pace.all))))])
  stage.wait(1)
  var unbroken = copy stage
  unbroken.leave("ann")
  unbroken.wait(40)
  stage.restart()
  stage.wait(40)
  expect stage.state.tracks.get(1) is some(track) and track.contains("(bo)")
  expect stage.state.tracks.get(1) == unbroken.state.tracks.get(1)
}

test "when two cheetahs pick one gazelle in the same beat, the first gets it" {
  var stage = Stage()
  stage.bring_on("cy", Body(:cheetah, Point { east: 0, north: 500 }, 0, 90 * percent))
  order = Request.order(:chase(stage.tag("ann")))
  outcome = stage.play([("cy", order), ("bo", order)])
  expect outcome.answers.map(answer => answer.refusal) == [none, Refusal.already_chased]
}

test "only the latest tracks are kept" {
  var stage = Stage()
  stage.state.track_count = tracks_kept
  for number in [1, 2] { stage.state.tracks.insert(number, "old") }
  _ = stage.play(stage.chase_ann() + [("bo", :order(:stop))])
  expect stage.state.tracks.all().keys() == [2, 1001]
}

const faded = "There's no such track, or it has faded."

// Records a chase that was called off at once. An animal with no name is the computer's.
fn Stage.record_chase(edit self, hunter: Name?, prey: Name?) -> Int {
  cheetah = Body(:cheetah, Point { east: 0, north: 0 }, 0, 90 * percent)
  gazelle = Body(:gazelle, Point { east: 3000, north: 0 }, 0, 90 * percent)
  track = Chase(Figure(1, hunter, cheetah, true), Figure(2, prey, gazelle, true)).give_up()
  record(edit @state, track)
}

test "a player's last track is kept for them until their next chase ends" {
  var stage = Stage()
  stage.add("cy", Body(:cheetah, Point { east: 0, north: 500 }, 0, 90 * percent))
  _ = stage.play(stage.chase_ann())
  stage.wait(15)
  first = stage.ask("ann", "track")
  expect first.starts_with("Track 1: cheetah #31 (bo) caught")

  for _ in 0..1001 { _ = stage.record_chase(none, none) }
  expect stage.ask("ann", "track") == first and stage.ask("ann", "track 1") == first
  expect stage.ask("ann", "track 2") == faded and stage.ask("cy", "track 1") == faded

  _ = stage.record_chase(none, "ann")
  expect stage.ask("ann", "track").starts_with("Track 1003: ")
  expect stage.ask("ann", "track 1") == faded and stage.ask("bo", "track 1") == first
}

table Cheetah | player: Name? {
  wild        | none
  bo          | "bo"
  cy          | "cy"
}

table Gazelle | player: Name? {
  wild        | none
  ann         | "ann"
  di          | "di"
}

// Two lulls add up to just short of a track's life, so the chases around them cross that edge.
type Spell = chase(Cheetah, Gazelle) | lull
type Spells = List<Spell> where it.size <= 10

test "whoever chases whom, a player can draw their last track and the latest thousand, and no more" (
  spells: Spells,
) {
  var stage = Stage(), drawings = Map<Int, Text>(), lasts = Map<Name, Int>()
  for (name, species) in cast[2..] { stage.state.players.insert(name, Player("key", species)) }
  for spell in [Spell.chase(:bo, :ann), :lull, :chase(:cy, :di), :lull] + spells {
    if spell is :chase(hunter, prey) {
      number = stage.record_chase(hunter.player, prey.player)
      drawings[number] = stage.state.tracks.get(number) else panic("a new track is kept")
      for player in [hunter.player, prey.player] {
        if player is some(name) { lasts[name] = number }
      }
    } else {
      for _ in 0..498 { _ = stage.record_chase(none, none) }
    }

    newest_faded = max(stage.state.track_count - 1000, 0)
    for name, last in lasts {
      expect stage.ask(name, "track") == drawings[last]
      for number, drawing in drawings {
        is_shown = number == last or number > newest_faded
        expect stage.ask(name, "track {number}") == if is_shown { drawing } else { faded }
      }
    }

    // Nothing is kept that nobody can draw.
    expect Set.of(stage.state.tracks.all().through(newest_faded).keys())
      == Set.of(lasts.values().filter(last => last <= newest_faded))
  }
}

type Who = ann | bo | cy
type Step = request(Who, Request) | chase_nearest(Who) | come_or_go(Who) | wait
type Steps = List<Step> where it.size <= 30

test "whatever players do, each is in one place and no strength comes from nowhere" (
  steps: Steps,
  seed: Int,
) {
  var stage = Stage(seed: seed)
  stage.state.players.insert("cy", Player("key", :cheetah))
  for step in steps {
    ann_before = stage.state.view_of("ann")
    match step {
      :request(who, request) => _ = stage.play([(who.name, request)])
      :chase_nearest(who) => if stage.state.view_of(who.name)?.nearest(:gazelle) is some(prey) {
        _ = stage.play([(who.name, :order(:chase(prey.tag)))])
      }
      :come_or_go(who) => {
        stage.come_or_go(who.name)
        stage.wait(1)
      }
      :wait => stage.wait(4)
    }

    if ann_before is some(before) and stage.state.view_of("ann") is some(after) {
      expect after.body.strength <= before.body.strength + 4 * 30
    }

    for who in Who.all {
      tags =
        stage.state.savanna.animals.filter(each => each.player == who.name).map(each => each.tag)
      if stage.state.player(who.name).whereabouts is :on_plain(tag) {
        expect tags == [tag]
      } else {
        expect tags.is_empty()
      }
    }
  }
}

test "in any game, each player's record matches the plain, and their orders reach their animal" (
  seed: Int,
  is_crowded: Bool,
) {
  improvise.play(seed, 60, is_crowded, played => {
    for (name, species) in cast {
      own = played.after.savanna.animals.filter(animal => animal.player == name)
      if played.after.player(name).whereabouts is :on_plain(tag) {
        expect own.map(animal => (animal.tag, animal.body.species)) == [(tag, species)]
      } else {
        expect own.is_empty()
      }
    }

    given = played.input.requests.filter(((name, request)) => {
      request is :order(_) and played.before.player(name).whereabouts is :on_plain(_)
    })

    expect played.outcome.answers.map(answer => (answer.name, Request.order(answer.order))) == given
  })
}

test "in any game, the two in a chase are each other's rivals, and nobody else has one" (
  seed: Int,
) {
  improvise.play(seed, 60, false, played => {
    savanna = played.after.savanna
    expect savanna.animals.count(animal => animal.is_in_chase()) == 2 * savanna.chases.size
    for chase in savanna.chases {
      (hunter, prey) = (savanna.view(chase.hunter.tag), savanna.view(chase.prey.tag))
      expect hunter.rival == prey.me and prey.rival == hunter.me
      expect (hunter.me.species, prey.me.species) == (:cheetah, :gazelle)
      expect (hunter.me.player, prey.me.player) == (chase.hunter.player, chase.prey.player)
      expect chase.latest().hunter.place == hunter.me.place
      expect chase.latest().prey.place == prey.me.place
    }
  })
}

// The body of a player's living animal, whether it's out or in its den.
fn body_of(state: State, name: Name) -> Body? {
  match state.player(name).whereabouts {
    :on_plain(tag) => state.savanna.animal(tag).body
    :in_den(body) => body
    :unborn | :caught => none
  }
}

fn peak_before_eating(played: Played, name: Name, was: Body) -> Int {
  var peak = Int(was.peak)
  if played.has_conceived(name) { peak -= 3000 }
  for track in played.tracks_of(name) {
    if was.species is :gazelle {
      peak -= 4 * min(track.fixes.size - 1, 100)
    } else if track.ending is :caught {
      peak += 1500
    } else if peak >= 7400 {
      peak -= 400
    }
  }

  if was.species is :gazelle and (was.age + 1) % 60 == 0 { peak -= 100 }
  peak.clamp(3500, 10_000)
}

// The peak that the rules give an animal after a beat on the plain, in hundredths of a percent.
fn peak_after(played: Played, name: Name, was: Body, end: Point) -> Int {
  peak = peak_before_eating(played, name, was)
  if not played.has_eaten(name, end) or was.fawn is not none or played.has_conceived(name) {
    return peak
  }

  min(peak + 100, max(10_000 - (was.age + 1) / 60 * 100, 3500))
}

fn expect_a_beat_on_the_plain(played: Played, name: Name, was: Body) {
  is_caught =
    was.species is :gazelle and played.tracks_of(name).any(track => track.ending is :caught)
  expect (played.after.player(name).whereabouts == :caught) == is_caught
  if is_caught { return }

  now = body_of(played.after, name) else panic("it has vanished")
  leapt = played.outcome.events.sum(event => {
    if event is :leapt(leaper, height) and leaper.player == name { Int(height) } else { 0 }
  })

  rest = if was.species is :cheetah { 80 } else if played.chewed(name) is none { 30 } else { 0 }
  expect now.age == was.age + 1 and now.peak == peak_after(played, name, was, now.place)
  expect now.strength <= was.strength - 4 * leapt + rest
  if was.speed == 0 and now.place == was.place and now.peak == was.peak {
    expect now.strength
      == min(was.strength - 4 * leapt + rest, peak_before_eating(played, name, was))
  }

  // Only a chase, or getting over one, keeps an animal out once its player has gone.
  if played.after.savanna.tag_of(name) is some(tag) {
    animal = played.after.savanna.animal(tag)
    expect played.input.present.has(name) or animal.is_in_chase() or animal.winded_beats > 0
  } else {
    expect not played.input.present.has(name)
  }
}

test "in any game, each player's strength and peak carry over from every beat to the next" (
  seed: Int,
  is_crowded: Bool,
) {
  improvise.play(seed, 70, is_crowded, played => {
    for (name, _) in cast {
      is_out = played.after.view_of(name) is not none
      match played.before.player(name).whereabouts {
        :on_plain(tag) =>
          expect_a_beat_on_the_plain(played, name, played.before.savanna.animal(tag).body)
        :in_den(left) => {
          expect body_of(played.after, name) == left and is_out == played.input.present.has(name)
        }
        :caught => expect is_out == played.input.requests.has((name, :again))
        :unborn => panic("a new life begins in the beat that it's asked for")
      }
    }
  })
}

// What a gazelle has paid for fawns in this life.
data Ledger { begun: Int = 0, mouthfuls: Int = 0 }

test "in any game, a score has just the fawns that were paid for in that life" (seed: Int) {
  var ledgers = Map<Name, Ledger>(), bests = Map<Name, Int>()
  improvise.play(seed, 70, false, played => {
    for (name, _) in cast {
      // Some begin the game with a fawn.
      fawn = body_of(played.before, name)?.fawn
      opening = if fawn is some(mouthfuls) { Ledger { begun: 1, mouthfuls } } else { Ledger {} }
      edit ledger = ledgers.get_or_insert(name, opening)
      if body_of(played.after, name) is some(now) {
        if played.has_conceived(name) { ledger.begun += 1 }
        if played.has_eaten(name, now.place) and ledger.mouthfuls < 20 * ledger.begun {
          ledger.mouthfuls += 1
        }

        is_carrying = ledger.mouthfuls < 20 * ledger.begun
        expect if is_carrying { now.fawn == ledger.mouthfuls % 20 } else { now.fawn is none }
      } else {
        ledger = Ledger {}
      }

      bests[name] = max(bests.get(name) else 0, ledger.mouthfuls / 20)
      score = played.after.scores([name])[0]
      expect score.fawns == ledger.mouthfuls / 20 and score.best.fawns == bests[name]
    }
  })
}
