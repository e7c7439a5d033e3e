// Long games in which four players do anything at all, for tests that check a rule at every beat.
import random
import ./animal { Order }
import ./beat { Answer, Input, Outcome, Request }
import ./body { Body, percent, Species }
import ./chase
import ./news
import ./plain { meter, Pasture, Point }
import ./player { Name }
import ./savanna { Event }
import ./sight { Figure }
import ./stage { Stage }
import ./state { State }

pub const cast: List<(Name, Species)> = [
  ("ann", :gazelle),
  ("bo", :cheetah),
  ("cy", :cheetah),
  ("di", :gazelle),
]

pub data Played { before: State, input: Input, outcome: Outcome, after: State }

pub fn play_beat(edit stage: Stage, requests: List<(Name, Request)>) -> Played {
  before = copy stage.state
  outcome = stage.play(requests)
  input = Input { present: stage.present, requests }
  Played { before, input, outcome, after: copy stage.state }
}

// The players start among a herd on green grass, and the rain may soon move. In a crowded game
// every short tag is taken, so one that's freed is given out again as soon as it may be. That takes
// 60 beats, and the game goes on for that much longer.
pub fn play(seed: Int, beats: Int, is_crowded: Bool, check: fn(Played)) {
  var stage = Stage.empty(seed), rng = random.stream(seed, 1)
  var no_events = List<Event>()
  for _ in 0..rng.between(245, 290) { stage.state.savanna.run_beat(edit no_events) }
  for (name, species) in cast {
    place = Pasture.acacia.place.moved(rng.below(plain.full_turn), rng.below(30 * meter))
    var body = Body(species, place, 0, rng.between(35, 100) * percent)
    for _ in 0..rng.below(60) { body.pass_beat() }
    if species is :gazelle and body.peak >= 65 * percent and rng.chance(0.7) {
      body.carry_fawn()
      for _ in 0..rng.between(18, 19) { body.eat_mouthful() }
    }

    stage.add(name, body)
  }

  stage.wait(1)
  if is_crowded { stage.fill_to(99) }

  length = if is_crowded { beats + 60 } else { beats }
  for _ in 0..length {
    var requests = List<(Name, Request)>()
    for (name, species) in cast {
      // One that fidgeted as much would hardly ever finish a chase or a mouthful.
      view = stage.state.view_of(name)
      is_hunting = species is :cheetah and view?.rival is not none
      if is_hunting and rng.chance(0.8) { continue }
      if rng.chance(restlessness(stage.state, name)) { stage.come_or_go(name) }
      if view?.me.is_grazing == true and rng.chance(0.8) { continue }
      while stage.present.has(name) and rng.chance(0.4) {
        requests.push((name, any_request(stage.state, name, edit rng)))
      }
    }

    check(play_beat(edit stage, requests))
  }
}

// The chance that a player comes or goes in a beat. A cheetah's is soon back, and mostly sits out
// its wait, or it would seldom get to chase.
fn restlessness(state: State, name: Name) -> F64 {
  if state.player(name).species is :gazelle { return 0.1 }
  tag = state.savanna.tag_of(name) else return 0.7
  if state.savanna.animal(tag).is_just_out_of_den() { 0.02 } else { 0.1 }
}

fn any_request(state: State, name: Name, edit rng: random.Rng) -> Request {
  view = state.view_of(name)
  other = rng.choice(view?.others else [])
  order: Order = match rng.below(if view?.me.species == Species.gazelle { 20 } else { 14 }) {
    0 => return :again
    1 => :stop
    2 => :go(other?.place else Pasture.acacia.place)
    3 | 4 => :leap(rng.between(1, 200))
    5 => :swerve(:left)
    6 => :swerve(:right)
    7 => :pace(if rng.chance(0.5) { :ease } else { :sprint })
    8 => :chase(view?.nearest(:gazelle)?.tag else 1)
    9..=11 => :chase(state.savanna.tag_of(if rng.chance(0.5) { "ann" } else { "di" }) else 1)
    12 => :fawn
    else => :graze
  }

  :order(order)
}

pub fn Played.told(self, name: Name) -> List<Text> {
  news.for_player(name, @before, @outcome, @after)
}

// How the chases ended that a player's animal was in during this beat.
pub fn Played.tracks_of(self, name: Name) -> List<chase.Track> {
  @outcome.tracks
    .map(each => each.track)
    .filter(track => track.hunter.player == name or track.prey.player == name)
}

// ## A model of grazing, which goes by the orders that were obeyed

// How many beats into a mouthful a player's animal is after these orders, or none if its head is
// up.
pub fn Played.chewed_after(self, name: Name, answers: [Answer]) -> Int? {
  tag = try @before.savanna.tag_of(name)
  var chewed: Int? = if @before.savanna.animal(tag).goal is :graze(beats) { beats } else { none }
  for answer in answers {
    if answer.refusal is not none { continue }
    if answer.name == name and answer.order is :graze { chewed = chewed else 0 }
    if answer.name == name and answer.order is :stop | :go(_) | :leap(_) { chewed = none }
    if answer.order == Order.chase(tag) { chewed = none }
  }

  chewed
}

// The same while the beat's time passes. The computer's hunters go after all the players.
pub fn Played.chewed(self, name: Name) -> Int? {
  is_hunted = @outcome.events.any(event => {
    event is :chase_began(hunter, prey) and hunter.player is none and prey.player == name
  })

  if is_hunted { none } else { @chewed_after(name, @outcome.answers) }
}

// The computer's gazelles leap after all the players have given their orders.
pub fn Played.sight_range_at_leap(self, name: Name, leaper: Figure) -> plain.Coordinate {
  answers = @outcome.answers
  at = answers.find_where(each => each.name == leaper.player and each.order is :leap(_))
  if @chewed_after(name, answers[..(at else answers.size)]) is none {
    100 * meter
  } else {
    20 * meter
  }
}

pub fn is_green(state: State, place: Point) -> Bool {
  place.is_within(40 * meter, Pasture.all[state.savanna.beats / 300 % 3].place)
}

// `end` is where the beat left the animal.
pub fn Played.has_eaten(self, name: Name, end: Point) -> Bool {
  @chewed(name) == 3 and @input.present.has(name) and is_green(@before, end)
}

pub fn Played.has_conceived(self, name: Name) -> Bool {
  @outcome.answers.any(each => each.name == name and each.order is :fawn and each.refusal is none)
}

test "these games have fawns begun and raised, and grazing that's ended by rain or a chase" {
  var begun = 0, raised = 0, rained_off = 0, chased_off = 0
  for seed in 0..32 {
    play(seed, 60, false, played => {
      for (name, _) in cast {
        if played.has_conceived(name) { begun += 1 }
        if played.after.player(name).best != played.before.player(name).best { raised += 1 }
      }

      for event in played.outcome.events {
        if event is :ran_out_of_grass(_) { rained_off += 1 }
        if event is :chase_began(_, prey) and prey.is_grazing { chased_off += 1 }
      }
    })
  }

  expect begun >= 3 and raised >= 3 and rained_off >= 3 and chased_off >= 3
}

test "these games have catches, escapes, comebacks and tags that change hands" {
  var catches = 0, escapes = 0, comebacks = 0, handovers = 0
  for seed in 0..32 {
    var holders = Map<Int, Name>()
    play(seed, 60, true, played => {
      for track in played.tracks_of("ann") + played.tracks_of("di") {
        if track.ending is :caught { catches += 1 } else { escapes += 1 }
      }

      for now in played.after.savanna.animals {
        name = now.player else continue
        if played.before.player(name).whereabouts is :in_den(_) { comebacks += 1 }
        if holders.get(now.tag) is some(holder) and holder != name { handovers += 1 }
        holders[now.tag] = name
      }
    })
  }

  expect catches >= 3 and escapes >= 3 and comebacks >= 3 and handovers >= 3
}
