// A game to play in tests, far from the computer's animals.
import random
import ./beat { Input, Outcome, Request }
import ./body { Body, percent }
import ./commands
import ./news
import ./plain { meter, Point }
import ./player { Name, Player }
import ./sight { Tag, View }
import ./state { State }

pub data Stage {
  state: State = State {},
  present: List<Name> = [],
  awaited: List<Name> = [],
  rng: random.Rng,
}

// The cheetah bo stands west of the gazelle ann, and both face east.
pub fn Stage.new(gazelle_percent: Int = 80, seed: Int = 1, meters_apart: Int = 30) -> Stage {
  var stage = Stage { rng: random.new(seed) }
  stage.add(
    "ann",
    Body(:gazelle, Point { east: meters_apart * meter, north: 0 }, 900, gazelle_percent * percent),
  )
  stage.add("bo", Body(:cheetah, Point { east: 0, north: 0 }, 900, 90 * percent))
  _ = stage.play()
  stage
}

pub fn Stage.add(edit self, name: Name, body: Body) {
  @state.players.insert(name, Player { ..Player("key", body.species), whereabouts: :in_den(body) })
  @present.push(name)
}

pub fn Stage.play(edit self, requests: List<(Name, Request)> = []) -> Outcome {
  beat.run(edit @state, Input { present: @present, requests, awaited: @awaited }, edit @rng)
}

pub fn Stage.wait(edit self, beats: Int) {
  for _ in 0..beats { _ = @play() }
}

pub fn Stage.wait_for_rain(edit self, beats_left: Int) {
  @wait(@state.savanna.rain.beats_left - beats_left)
}

// Plays one beat, and returns what one player is told.
pub fn Stage.tell(edit self, name: Name, requests: List<(Name, Request)> = []) -> List<Text> {
  before = copy @state
  outcome = @play(requests)
  news.for_player(name, before, outcome, @state)
}

pub fn Stage.ask(self, name: Name, line: Str) -> Text {
  :say(text) = commands.read(@state, name, line) else panic("that's not a question")
  text
}

pub fn Stage.restart(edit self) {
  @present = []
  @awaited = @state.savanna.players()
}

pub fn Stage.view(self, name: Name) -> View { @state.view_of(name) else panic("{name} isn't here") }

pub fn Stage.tag(self, name: Name) -> Tag { @view(name).me.tag }

pub fn Stage.chase_ann(self) -> List<(Name, Request)> { [("bo", :order(:chase(@tag("ann"))))] }
