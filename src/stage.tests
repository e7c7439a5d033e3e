// A game to play in tests, far from the computer's animals.
import random
import ./animal { Order }
import ./beat { Input, Outcome, Request }
import ./body { Body, percent, Species }
import ./commands
import ./news
import ./plain { meter, Pasture, Point }
import ./player { Name, Player }
import ./sight { Tag, View }
import ./state { State }
import ./wildlife { Wildlife }

pub data Stage {
  state: State = State {},
  present: List<Name> = [],
  awaited: List<Name> = [],
  newcomers: List<(Name, Body)> = [],
  rng: random.Rng,
  has_wildlife: Bool,
}

// No player has joined, and no beat has run.
pub fn Stage.empty(seed: Int = 1, has_wildlife: Bool = true) -> Stage {
  Stage { rng: random.new(seed), has_wildlife }
}

// The cheetah bo stands west of the gazelle ann, and both face east.
pub fn Stage.new(gazelle_percent: Int = 80, seed: Int = 1, meters_apart: Int = 30) -> Stage {
  var stage = Stage.empty(seed)
  stage.add(
    "ann",
    Body(:gazelle, Point { east: meters_apart * meter, north: 0 }, 900, gazelle_percent * percent),
  )
  stage.add("bo", Body(:cheetah, Point { east: 0, north: 0 }, 900, 90 * percent))
  _ = stage.play()
  stage
}

// A place this far north of the plain's corner, or south of it if that's negative.
pub fn north(distance: plain.Shift) -> Point { Point { east: 0, north: 0 }.moved(0, distance) }

pub fn east_of_acacia(distance: plain.Shift) -> Point { Pasture.acacia.place.moved(900, distance) }

// These two stand this far east of acacia, and face west.
pub fn cheetah_at(east: plain.Shift) -> Body {
  Body(:cheetah, east_of_acacia(east), 2700, 90 * percent)
}

pub fn gazelle_at(east: plain.Shift) -> Body {
  Body(:gazelle, east_of_acacia(east), 2700, 80 * percent)
}

// Ann has the plain to herself. She faces east, on or near the first green pasture.
pub fn Stage.at_acacia(peak_percent: Int = 80, east: plain.Shift = 0, age: Int = 0) -> Stage {
  var stage = Stage.empty(has_wildlife: false)
  var ann = Body(:gazelle, east_of_acacia(east), 900, (peak_percent + age / 60) * percent)
  for _ in 0..age { ann.pass_beat() }
  stage.add("ann", ann)
  _ = stage.play()
  stage
}

// ## Coming and going

// A new player arrives as the next beat ends, with this body in place of a random one.
pub fn Stage.add(edit self, name: Name, body: Body) { @newcomers.push((name, body)) }

fn Stage.admit_newcomers(edit self) {
  for (name, body) in replace(edit @newcomers, []) {
    @state.players.insert(name, Player("key", body.species))
    tag = @state.savanna.admit(name, body)
    @state.set_whereabouts(name, :on_plain(tag))
    @present.push(name)
  }
}

// Adds a player, and plays the beat that brings them on.
pub fn Stage.bring_on(edit self, name: Name, body: Body) {
  @add(name, body)
  @wait(1)
}

pub fn Stage.leave(edit self, name: Name) { @present.retain(other => other != name) }

pub fn Stage.connect(edit self, name: Name) { @present.push(name) }

pub fn Stage.come_or_go(edit self, name: Name) {
  if @present.has(name) { @leave(name) } else { @connect(name) }
}

pub fn Stage.restart(edit self) {
  @present = []
  @awaited = @state.savanna.players()
}

// Idle animals take the numbers that are left, up to this one. They're out of sight of the pastures
// and of the plain's corner.
pub fn Stage.fill_to(edit self, last: Tag, species: Species = :cheetah) {
  idler = Body(species, north(-150 * meter), 0, 80 * percent)
  while not @state.savanna.has(last) { _ = @state.savanna.admit(none, idler) }
}

// ## Playing

pub fn Stage.play(edit self, requests: List<(Name, Request)> = []) -> Outcome {
  input = Input { present: @present, requests, awaited: @awaited }
  outcome = beat.run(edit @state, input, edit @rng)
  @admit_newcomers()
  if not @has_wildlife { @clear_wildlife() }
  outcome
}

// A beat restocks the plain as it ends, so these animals never get to act.
fn Stage.clear_wildlife(edit self) {
  @state.wildlife = Wildlife()
  for figure in @state.savanna.figures() {
    if figure.player is none { _ = @state.savanna.release(figure.tag) }
  }
}

pub fn Stage.wait(edit self, beats: Int) {
  for _ in 0..beats { _ = @play() }
}

pub fn Stage.wait_for_rain(edit self, beats_left: Int) {
  @wait(@state.savanna.rain.beats_left - beats_left)
}

// Plays one beat, and returns what one player is told.
pub fn Stage.tell(edit self, name: Name, requests: List<(Name, Request)> = []) -> List<Text> {
  before = copy @state
  outcome = @play(requests)
  news.for_player(name, before, outcome, @state)
}

// Plays one beat in which ann gives these orders, and returns what she's told.
pub fn Stage.ann_does(edit self, orders: [Order]) -> List<Text> {
  ann: Name = "ann"
  @tell(ann, orders.map(order => (ann, Request.order(order))))
}

pub fn Stage.ann_waits(edit self, beats: Int) -> List<Text> {
  var lines = List<Text>()
  for _ in 0..beats { lines.append(@tell("ann")) }
  lines
}

// What the next beat is given, if a player types this line now.
pub fn Stage.typed(self, name: Name, line: Str) -> (Name, Request) {
  :request(request) = commands.read(@state, name, line) else panic("that's not an order")
  (name, request)
}

pub fn Stage.ask(self, name: Name, line: Str) -> Text {
  :say(text) = commands.read(@state, name, line) else panic("that's not a question")
  text
}

pub fn Stage.view(self, name: Name) -> View { @state.view_of(name) else panic("{name} isn't here") }

pub fn Stage.tag(self, name: Name) -> Tag { @view(name).me.tag }

pub fn Stage.chase_ann(self) -> List<(Name, Request)> { [("bo", :order(:chase(@tag("ann"))))] }
