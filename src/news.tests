import random
import ./beat { Request }
import ./body { Body, percent, Speed }
import ./improvise { cast, play_beat, Played }
import ./plain { meter, Pasture, Point }
import ./sight { Tag }
import ./stage { cheetah_at, gazelle_at, Stage }

test "a leap is told to the leaper and to those in sight, and shows in a look" {
  var stage = Stage()
  stage.bring_on("cy", Body(:cheetah, Point { east: 131 * meter, north: 0 }, 0, 90 * percent))
  (name, expected) =
    each(("ann", "You leap 160 cm."), ("bo", "#30 (ann) leaps 160 cm."), ("cy", ""))
  expect stage.tell(name, [("ann", :order(:leap(200)))]).join("\n") == expected
  expect describe.look(stage.view("bo")) == """
    You are cheetah #31 (bo), lying still. Strength 90%, peak 90%. You could reach 104 km/h.
    Pastures: acacia 262 m northeast (green for 297 beats), kopje 262 m northwest, waterhole 297 m southwest.
      gazelle #30 (ann)  30 m east  standing  leapt 160 cm ||||||||||||||||  1 beat ago
    """
}

test "in any game, a gazelle whose head is down is told of no animal beyond 20 m" (seed: Int) {
  improvise.play(seed, 60, false, played => {
    for (name, _) in cast {
      was = played.before.view_of(name) else continue
      now = played.after.view_of(name) else continue
      if not now.me.is_grazing { continue }

      // Animals move during the beat, so each may have been near at its start or its end, or as a
      // chase ended.
      var near = Set<Int>()
      for (savanna, me) in [(played.before.savanna, was.me), (played.after.savanna, now.me)] {
        for other in savanna.figures() {
          if me.place.is_within(20 * meter, other.place) { near.add(other.tag) }
        }
      }

      for track in played.outcome.tracks.map(each => each.track) {
        end = track.last_fix()
        if was.me.place.is_within(20 * meter, end.hunter.place) { near.add(track.hunter.tag) }
        if was.me.place.is_within(20 * meter, end.prey.place) { near.add(track.prey.tag) }
      }

      lines = played.told(name) + [describe.look(now)]
      lowered_at = lines.find_last_where(line => line == "You put your head down.") else 0
      for mention in lines[lowered_at..].join("\n").split('#').list()[1..] {
        digits = mention[..mention.bytes.skip(0, ascii_set("0123456789"))]
        expect digits.to_int() is some(tag) and near.has(tag)
      }
    }
  })
}

test "in any game, a player is told of just the leaps in sight, at their real heights" (seed: Int) {
  improvise.play(seed, 60, false, played => {
    for (name, _) in cast {
      was = played.before.view_of(name) else continue
      told = played.told(name).join("\n")
      now = played.after.view_of(name)
      is_free = now is some(view) and view.rival is none
      var count = 0
      for event in played.outcome.events {
        :leapt(leaper, height) = event else continue
        is_near = was.me.place.is_within(played.sight_range_at_leap(name, leaper), leaper.place)
        words = if leaper.player == name {
          "You leap {height} cm."
        } else if is_free and is_near {
          "{label(leaper)} leaps {height} cm"
        } else if now?.rival?.tag == leaper.tag {
          "It leaps {height} cm"
        } else {
          continue
        }

        expect told.contains(words)
        count += 1
        if now?.find(leaper.tag) is some(seen) and seen.player == leaper.player {
          expect now?.memory.leap_of(leaper.tag)?.height == height
        }
      }

      expect told.count("You leap ") + told.count(" leaps ") == count
    }
  })
}

test "a hunter is told of a leap in the beat when its chase begins, and so is a bystander" {
  var stage = Stage(70, meters_apart: 60)
  stage.bring_on("cy", Body(:cheetah, Point { east: 90 * meter, north: 0 }, 0, 90 * percent))
  var requests = stage.chase_ann()
  requests.insert(each(0, 1), stage.typed("ann", "leap"))
  var watched = copy stage
  expect watched.tell("cy", requests)[0] == "#30 (ann) leaps 140 cm."
  expect stage.tell("bo", requests) == [
    "You burst after gazelle #30 (ann)! Guess its swerve with l or r, or ease, or stop.",
    "It leaps 140 cm as it runs.",
    "C----------------G  59 m   90%  you 18 km/h",
  ]
}

test "a hunter that also stops in that beat is told the height once" {
  var stage = Stage(70, meters_apart: 60)
  var requests = stage.chase_ann() + [stage.typed("bo", "stop")]
  requests.insert(each(0, 1, 2), stage.typed("ann", "leap"))
  expect stage.tell("bo", requests).join("\n").count("leaps 140 cm") == 1
}

fn with_rival_at(speed: Speed, view: View) -> View {
  var changed = copy view
  edit rival = changed.rival else return changed
  rival.speed = speed
  for edit other in changed.others {
    if other.tag == rival.tag { other.speed = speed }
  }

  changed
}

// The digits in all that a player in a chase is told after a beat, or is shown on looking.
fn figures_told(name: Name, played: Played, was: View, now: View) -> List<u8> {
  answers = played.outcome.answers.filter(answer => answer.name == name)
  noticed = notice.events_noticed(was.me, played.outcome.events)
  experience = Experience {
    was,
    now,
    answers,
    noticed,
    ended: played.outcome.tracks,
    drawings: played.after.tracks,
  }

  lines = experience.report() + [describe.look(now)]
  lines.join("\n").bytes.filter(byte => byte.is_digit())
}

// That none depends on the rival's strength is proved in secrecy.stet.
test "in any game, no figure that's told in a chase depends on the rival's speed" (seed: Int) {
  var rng = random.stream(seed, 2)
  improvise.play(seed, 60, false, played => {
    for (name, _) in cast {
      was = played.before.view_of(name) else continue
      now = played.after.view_of(name) else continue
      if now.rival is none { continue }
      speed = rng.between(0, 3000)
      expect figures_told(name, played, with_rival_at(speed, was), with_rival_at(speed, now))
        == figures_told(name, played, was, now)
    }
  })
}

test "a gazelle that's let go by one cheetah as another starts isn't told to rest" {
  var stage = Stage()
  stage.add("cy", Body(:cheetah, Point { east: 0, north: 5 * meter }, 900, 90 * percent))
  _ = stage.play(stage.chase_ann())
  lines = stage.tell("ann", [("bo", :order(:stop)), ("cy", :order(:chase(stage.tag("ann"))))])
  expect not lines.any(line => line.contains("Rest here"))
  expect lines[0].starts_with("Track 1: ") and lines[1].starts_with("RUN! cheetah #32 (cy)")
}

// Whether a player who reads these lines in order is left thinking that they're in a chase, or none
// if the lines don't say.
fn is_left_racing(lines: [Text]) -> Bool? {
  last = try lines.last_where(line => {
    ["RUN!", "You burst after", "Track ", "Strength ", after_catch].any(
      lead => line.starts_with(lead)
    )
  })

  last.starts_with("RUN!") or last.starts_with("You burst after")
}

type Hunter = bo | cy | di
type Antic = leap | chase(Hunter) | stop(Hunter)
type Antics = List<Antic> where it.size <= 6
type AnticsByBeat = List<Antics> where it.size <= 6

fn Antic.request(self, prey: Tag) -> (Name, Request) {
  match self {
    :leap => ("ann", :order(:leap(200)))
    :chase(hunter) => (hunter.name, :order(:chase(prey)))
    :stop(hunter) => (hunter.name, :order(:stop))
  }
}

// Ann leaps, while three cheetahs start after her and stop. Di is close enough to make a catch in
// the beat when she starts.
fn play_antics(beats: [Antics], check: fn(Played)) {
  var stage = Stage()
  stage.add("cy", Body(:cheetah, Point { east: 0, north: 5 * meter }, 900, 90 * percent))
  stage.add("di", Body(:cheetah, Point { east: 28 * meter, north: 0 }, 900, 90 * percent))
  stage.wait(1)
  prey = stage.tag("ann")
  for antics in beats {
    check(play_beat(edit stage, antics.map(antic => antic.request(prey))))
  }
}

test "however chases begin and end, the last word on a player's is the true one" (
  beats: AnticsByBeat,
) {
  play_antics(beats, played => {
    for name in played.input.present {
      lines = played.told(name)
      (was, now) = (played.before.view_of(name), played.after.view_of(name))
      was_racing = was?.rival is not none
      expect (is_left_racing(lines) else was_racing) == (now?.rival is not none)
      is_just_caught = was is not none and now is none
      expect lines.count(line => line == after_catch) == if is_just_caught { 1 } else { 0 }
    }
  })
}

test "however chases begin and end, a hunter is told each of its prey's leaps exactly once" (
  beats: AnticsByBeat,
) {
  play_antics(beats, played => {
    for event in played.outcome.events {
      :leapt(leaper, height) = event else continue
      if leaper.player != "ann" { continue }
      hunters = played.tracks_of("ann").map(track => track.hunter.player)
        + [played.after.view_of("ann")?.rival?.player]
      for hunter in hunters {
        told = played.told(hunter else continue).join("\n")
        expect told.count(" leaps ") == 1 and told.contains(" leaps {height} cm")
      }
    }
  })
}

test "a cheetah is told of the nearest gazelle as a herd comes into sight, and not of the rest" {
  var stage = Stage.empty()
  stage.bring_on(
    "bo",
    Body(:cheetah, Pasture.acacia.place.moved(3150, 150 * meter), 0, 90 * percent),
  )
  var told = stage.tell("bo", [stage.typed("bo", "go herd")])
  while stage.view("bo").nearest(:gazelle) is none {
    expect not told.any(line => line.contains("You spot"))
    told = stage.tell("bo")
  }

  expect stage.view("bo").nearest(:gazelle)?.tag == 3
  expect told == ["You spot gazelle #3, 97 m southeast."]
  for _ in 0..15 {
    expect not stage.tell("bo").any(line => line.contains("You spot"))
  }

  expect stage.view("bo").others.count(other => other.species is :gazelle) >= 8
}

test "of two gazelles that come into sight together, he spots the nearer" {
  var stage = Stage.empty(has_wildlife: false)
  stage.bring_on("bo", cheetah_at(0))
  stage.add("ann", gazelle_at(90 * meter))
  stage.add("di", gazelle_at(80 * meter))
  expect stage.tell("bo") == ["You spot gazelle #{stage.tag("di")} (di), 80 m east."]
}

test "a cheetah is told once that he's fully rested, and a gazelle never is" {
  var stage = Stage()
  _ = stage.play(stage.chase_ann())
  stage.wait(3)
  _ = stage.play([stage.typed("bo", "stop")])

  name: Name = each("ann", "bo")
  var recoveries = 0
  for _ in 0..40 {
    was = stage.view(name).body
    told = stage.tell(name)
    now = stage.view(name).body
    has_recovered = was.strength < was.peak and now.strength == now.peak
    expect told.has("You're fully rested.") == (has_recovered and name == "bo")
    if has_recovered { recoveries += 1 }
  }

  expect recoveries == 1
}

type Percent = Int where 50 <= it <= 100

test "a watcher learns nothing from two gazelles that act alike and differ in strength" (
  strength: Percent,
) {
  var told = List<Text>()
  for percentage in [50, strength] {
    var stage = Stage(percentage)
    var lines = stage.tell("bo", [("ann", :order(:leap(90)))])
    lines.append(stage.tell("bo", [("ann", :order(:go(Point { east: 60 * meter, north: 0 })))]))
    for _ in 0..10 {
      lines.append(stage.tell("bo") + [describe.look(stage.view("bo"))])
    }

    told.push(lines.join("\n"))
  }

  expect told[0] == told[1]
}
