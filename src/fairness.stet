// What a beat may do to the animals. These are the terms that claims use, and none of it is built.
import ./animal { Animal }
import ./body { Body, highest_leap, is_fair_step, is_no_better }
import ./chase { Chase }
import ./plain { are_within }
import ./player { Name, Whereabouts }
import ./rain { Rain }
import ./savanna { Event, Savanna }
import ./sight { Leap, Tag }
import ./state { State }

pub spec fn is_same_animal(a: Animal, b: Animal) -> Bool {
  a.tag == b.tag and a.player == b.player and a.age_leaving_den == b.age_leaving_den
}

pub spec fn leaps_in(events: [Event]) -> [Event] { events.filter(event => event is :leapt(_, _)) }

// ## Grass and fawns

// All the mouthfuls that have gone to a body's fawns.
pub spec fn mouthfuls_fed(body: Body) -> Int { 20 * body.fawns_raised + (body.fawn else 0) }

pub spec fn beats_chewed(animal: Animal) -> Int {
  if animal.goal is :graze(beats) { beats } else { 0 }
}

// It has fed no fawn, and is no nearer to a mouthful.
pub spec fn ate_nothing(was: Animal, now: Animal) -> Bool {
  mouthfuls_fed(now.body) == mouthfuls_fed(was.body) and beats_chewed(now) <= beats_chewed(was)
}

// A fawn gets one mouthful at most, and only as its mother ends a fourth beat on green grass.
pub spec fn has_fed_fairly(was: Animal, body: Body, rain: Rain) -> Bool {
  fed = mouthfuls_fed(body) - mouthfuls_fed(was.body)
  fed == 0
    or (fed == 1 and beats_chewed(was) == 3 and are_within(body.place, rain.pasture.place, 4000))
}

// A beat also counts once at most toward a mouthful, and the count starts again after a fawn's.
pub spec fn has_grazed_fairly(was: Animal, now: Animal, rain: Rain) -> Bool {
  has_fed_fairly(was, now.body, rain)
    and if mouthfuls_fed(now.body) == mouthfuls_fed(was.body) {
      beats_chewed(now) <= beats_chewed(was) + 1
    } else {
      beats_chewed(now) == 0
    }
}

pub spec fn all_ate_nothing(before: [Animal], after: [Animal]) -> Bool {
  every now in after {
    any was in before { was.tag == now.tag and ate_nothing(was, now) }
  }
}

pub spec fn all_grazed_fairly(before: [Animal], after: [Animal], rain: Rain) -> Bool {
  every now in after {
    any was in before { was.tag == now.tag and has_grazed_fairly(was, now, rain) }
  }
}

// ## While orders are given

// All that an animal is said to have leapt, in centimeters.
pub spec fn height_told(leaps: [Event], tag: Tag) -> Int {
  claim result >= 0

  leaps.sum(event => if event is :leapt(leaper, height) and leaper.tag == tag {
    Int(height)
  } else {
    0
  })
}

// Each leap is told of a gazelle that was in that place, and could leap that high.
pub spec fn are_honest(leaps: [Event], animals: [Animal]) -> Bool {
  every event in leaps {
    if event is :leapt(leaper, height) {
      any animal in animals {
        body = animal.body
        animal.tag == leaper.tag
          and body.species is :gazelle
          and body.place == leaper.place
          and height <= highest_leap(body.strength, body.speed)
      }
    }
  }
}

// The body hasn't moved, and has lost at least the price of leaping that high.
pub spec fn has_paid(before: Body, after: Body, height: Int) -> Bool {
  is_no_better(before, after)
    and after.strength <= before.strength - 4 * height
    and after.age == before.age
}

pub spec fn could_see(watcher: Animal, leap: Leap, leaps: [Event]) -> Bool {
  any event in leaps {
    event is :leapt(leaper, height)
      and leaper.tag == leap.tag
      and height == leap.height
      and are_within(watcher.body.place, leaper.place, 10_000)
  }
}

// Whatever is new in its memory is one of these leaps, at its real height, from within 100 m.
pub spec fn learned_only(was: Animal, now: Animal, leaps: [Event]) -> Bool {
  every leap in now.memory.leaps {
    was.memory.holds(leap.tag, leap.height) or could_see(was, leap, leaps)
  }
}

// The animals are as they were at the start of the beat, but for these leaps and a loss of peak.
pub spec fn all_obeyed(start: [Animal], animals: [Animal], leaps: [Event]) -> Bool {
  animals.size == start.size and are_honest(leaps, start) and every i, was in start {
    now = animals[i]
    is_same_animal(was, now)
      and has_paid(was.body, now.body, height_told(leaps, was.tag))
      and learned_only(was, now, leaps)
      and ate_nothing(was, now)
  }
}

// Whatever the beat started from, if its orders were fair before this change, then they still are.
// No event, chase or use of a tag is lost.
pub spec fn is_fair_order(
  before: Savanna,
  earlier: [Event],
  after: Savanna,
  events: [Event],
) -> Bool {
  keeps_all(earlier, events)
    and after.rain == before.rain
    and keeps_tags(before, after)
    and all_went_on(before.chases, after.chases, events, 0)
    and every start: Savanna {
      if all_obeyed(start.animals, before.animals, leaps_in(earlier)) {
        all_obeyed(start.animals, after.animals, leaps_in(events))
      }
    }
}

// ## While time passes

// The body got from `before` to `after` by just this many fair steps.
pub spec fn is_fair_run(before: Body, after: Body, steps: Int) -> Bool {
  if steps <= 0 { return is_no_better(before, after) }
  any earlier: Body {
    is_fair_run(before, earlier, steps - 1) and is_fair_step(earlier, after)
  }
}

// Nobody has appeared, learned of a leap, moved, aged or gained strength.
pub spec fn all_stayed(before: [Animal], after: [Animal]) -> Bool {
  every now in after {
    any was in before {
      learned_nothing(was, now)
        and is_no_better(was.body, now.body)
        and now.body.age == was.body.age
    }
  }
}

// Nobody has appeared or learned of a leap. Each has taken just this many fair steps, and is just
// this many beats older.
pub spec fn all_ran(before: [Animal], after: [Animal], steps: Int, beats: Int) -> Bool {
  every now in after {
    any was in before {
      learned_nothing(was, now)
        and is_fair_run(was.body, now.body, steps)
        and now.body.age == was.body.age + beats
    }
  }
}

pub spec fn all_stepped(before: [Animal], after: [Animal]) -> Bool {
  every now in after {
    any was in before {
      learned_nothing(was, now)
        and is_fair_step(was.body, now.body)
        and now.body.age == was.body.age
    }
  }
}

pub spec fn learned_nothing(was: Animal, now: Animal) -> Bool {
  is_same_animal(was, now)
    and every leap in now.memory.leaps { was.memory.holds(leap.tag, leap.height) }
}

// Some may have gone, and the rest may have forgotten leaps, but no body or goal has changed.
pub spec fn all_only_forgot(before: [Animal], after: [Animal]) -> Bool {
  every now in after {
    any was in before {
      learned_nothing(was, now)
        and now.memory.leaps.size <= was.memory.leaps.size
        and now.body == was.body
        and now.goal == was.goal
    }
  }
}

// ## Chases

pub spec fn was_caught(events: [Event], tag: Tag) -> Bool {
  any event in events {
    event is :chase_ended(track) and track.ending is :caught and track.prey.tag == tag
  }
}

pub spec fn player_was_caught(events: [Event], name: Name) -> Bool {
  any event in events {
    event is :chase_ended(track) and track.ending is :caught and track.prey.player == name
  }
}

// Each animal is still on the plain, unless a track shows it being caught.
pub spec fn only_the_caught_are_gone(before: [Animal], after: [Animal], events: [Event]) -> Bool {
  every was in before {
    after.any(now => now.tag == was.tag) or was_caught(events, was.tag)
  }
}

pub spec fn has_ended(chase: Chase, events: [Event]) -> Bool {
  any event in events {
    event is :chase_ended(track) and track.hunter == chase.hunter and track.prey == chase.prey
  }
}

pub spec fn has_gone_on(chase: Chase, later: [Chase], steps: Int) -> Bool {
  any longer in later {
    longer.hunter == chase.hunter
      and longer.prey == chase.prey
      and longer.fixes.size == chase.fixes.size + steps
  }
}

// Each chase has taken this many more steps, or has ended with a track.
pub spec fn all_went_on(before: [Chase], after: [Chase], events: [Event], steps: Int) -> Bool {
  every chase in before { has_gone_on(chase, after, steps) or has_ended(chase, events) }
}

pub spec fn keeps_all(earlier: [Event], events: [Event]) -> Bool {
  every event in earlier { events.has(event) }
}

pub spec fn has_last_track(state: State, name: Name) -> Bool {
  if state.last_track(name) is some(number) { state.tracks.row(number) is not none } else { true }
}

// Each player's last track is saved, unless it's the same one and was already gone.
pub spec fn keeps_last_tracks(before: State, after: State) -> Bool {
  every name: Name {
    if has_last_track(before, name) or after.last_track(name) != before.last_track(name) {
      has_last_track(after, name)
    }
  }
}

// ## Tags

// No use of a tag is forgotten until more than 60 beats have passed.
pub spec fn keeps_tags(before: Savanna, after: Savanna) -> Bool {
  after.beats >= before.beats and every tag: Tag {
    if before.last_use(tag) is some(beat) and after.beats - beat <= 60 {
      after.last_use(tag) is some(latest) and latest >= beat
    }
  }
}

// ## A whole beat

// The body paid for a leap of this height where it stood, took five fair steps, and is a beat
// older.
pub spec fn is_fair_beat(before: Body, after: Body, height: Int) -> Bool {
  after.age == before.age + 1 and any ready: Body {
    has_paid(before, ready, height) and is_fair_run(ready, after, 5)
  }
}

// This is one of the animals that began the beat, and nothing unfair has happened to it.
pub spec fn has_played(start: [Animal], now: Animal, leaps: [Event], rain: Rain) -> Bool {
  any was in start {
    is_same_animal(was, now)
      and learned_only(was, now, leaps)
      and is_fair_beat(was.body, now.body, height_told(leaps, was.tag))
      and has_grazed_fairly(was, now, rain)
  }
}

// This animal has just come onto the plain, and knows nothing. Nobody had its tag in this beat or
// in the 60 before.
pub spec fn has_arrived(start: State, now: Animal) -> Bool {
  if start.savanna.last_use(now.tag) is some(beat) and start.savanna.beats + 1 - beat <= 60 {
    return false
  }

  if not now.memory.leaps.is_empty() { return false }
  if now.player is some(name) { return may_come_out(start.whereabouts(name), now) }
  is_newborn(now.body)
}

// A player comes back just as they left. They only get a new body if they have no living animal.
pub spec fn may_come_out(from: Whereabouts?, now: Animal) -> Bool {
  match from {
    some(:in_den(waiting)) => now.body == waiting and now.age_leaving_den == waiting.age
    some(:unborn | :caught) => is_newborn(now.body) and now.age_leaving_den is none
    some(:on_plain(_)) | none => false
  }
}

pub spec fn is_newborn(body: Body) -> Bool {
  body.speed == 0
    and body.strength == body.peak
    and body.age == 0
    and body.fawn is none
    and body.fawns_raised == 0
}

pub spec fn all_played_or_arrived(start: State, end: State, events: [Event]) -> Bool {
  every now in end.savanna.animals {
    has_played(start.savanna.animals, now, leaps_in(events), start.savanna.rain)
      or has_arrived(start, now)
  }
}

// This body is the one that the player's animal was left with, after a fair beat on the plain.
pub spec fn has_gone_home(
  start: [Animal],
  name: Name,
  body: Body,
  leaps: [Event],
  rain: Rain,
) -> Bool {
  any was in start {
    was.player == name
      and is_fair_beat(was.body, body, height_told(leaps, was.tag))
      and has_fed_fairly(was, body, rain)
  }
}
