// Long games in which four players do anything at all, for tests that check a rule at every beat.
import random
import ./animal { Order }
import ./beat { Input, Outcome, Request }
import ./body { Body, percent, Species }
import ./chase
import ./plain { meter, Pasture, Point }
import ./player { Name }
import ./stage { Stage }
import ./state { State }

pub const cast: List<(Name, Species)> = [
  ("ann", :gazelle),
  ("bo", :cheetah),
  ("cy", :cheetah),
  ("di", :gazelle),
]

pub data Played { before: State, input: Input, outcome: Outcome, after: State }

// The players start among a herd. In a crowded game every short tag is taken, so one that's freed
// is given out again at once.
pub fn play(seed: Int, beats: Int, is_crowded: Bool, check: fn(Played)) {
  var stage = Stage { rng: random.new(seed) }, rng = random.stream(seed, 1)
  for (name, species) in cast {
    place = Pasture.acacia.place.moved(rng.below(plain.full_turn), rng.below(30 * meter))
    var body = Body(species, place, 0, rng.between(35, 100) * percent)
    for _ in 0..rng.below(60) { body.pass_beat() }
    stage.add(name, body)
  }

  stage.wait(1)
  while is_crowded and stage.state.savanna.animals.size < 99 {
    _ = stage.state.savanna.admit(
      none,
      Body(:cheetah, Point { east: 0, north: 0 }, 0, 90 * percent),
    )
  }

  for _ in 0..beats {
    var requests = List<(Name, Request)>()
    for (name, species) in cast {
      // A cheetah that fidgeted as much in a chase would hardly ever finish one.
      is_hunting = species is :cheetah and stage.state.view_of(name)?.rival is not none
      if is_hunting and rng.chance(0.8) { continue }
      if rng.chance(0.1) { come_or_go(edit stage.present, name) }
      while stage.present.has(name) and rng.chance(0.4) {
        requests.push((name, any_request(stage.state, name, edit rng)))
      }
    }

    before = copy stage.state
    outcome = stage.play(requests)
    check(Played {
      before,
      input: Input { present: stage.present, requests },
      outcome,
      after: copy stage.state,
    })
  }
}

fn come_or_go(edit present: List<Name>, name: Name) {
  if present.has(name) { present.retain(other => other != name) } else { present.push(name) }
}

fn any_request(state: State, name: Name, edit rng: random.Rng) -> Request {
  view = state.view_of(name)
  other = rng.choice(view?.others else [])
  order: Order = match rng.below(12) {
    0 => return :again
    1 => :stop
    2 => :go(other?.place else Pasture.acacia.place)
    3 | 4 => :leap(rng.between(1, 200))
    5 => :swerve(:left)
    6 => :swerve(:right)
    7 => :pace(if rng.chance(0.5) { :ease } else { :sprint })
    8 => :chase(view?.nearest(:gazelle)?.tag else 1)
    else => :chase(state.savanna.tag_of(if rng.chance(0.5) { "ann" } else { "di" }) else 1)
  }

  :order(order)
}

// How the chases ended that a player's animal was in during this beat.
pub fn Played.tracks_of(self, name: Name) -> List<chase.Track> {
  @outcome.tracks
    .map(each => each.track)
    .filter(track => track.hunter.player == name or track.prey.player == name)
}

test "these games have catches, escapes, comebacks and tags that change hands" {
  var catches = 0, escapes = 0, comebacks = 0, handovers = 0
  for seed in 0..12 {
    play(seed, 60, true, played => {
      for track in played.tracks_of("ann") + played.tracks_of("di") {
        if track.ending is :caught { catches += 1 } else { escapes += 1 }
      }

      for now in played.after.savanna.animals {
        name = now.player else continue
        if played.before.player(name).whereabouts is :in_den(_) { comebacks += 1 }
        if played.before.savanna.has(now.tag)
            and played.before.savanna.animal(now.tag).player != name {
          handovers += 1
        }
      }
    })
  }

  expect catches >= 3 and escapes >= 3 and comebacks >= 3 and handovers >= 3
}
