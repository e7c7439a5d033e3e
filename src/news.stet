// What a player is told after each beat, which is only what their animal could see or feel.
import server/store
import ./animal { Refusal }
import ./beat { Answer, NumberedTrack, Outcome }
import ./body { Body, Height, mouthfuls_per_fawn, peak_for_fawn }
import ./chase { Track }
import ./describe { way_to }
import ./gauge
import ./notice
import ./plain { degree, meter, turn_between }
import ./player { Name }
import ./savanna { Event, strength_to_chase }
import ./sight { Figure, View }
import ./state { State }
import ./verdict
import ./warnings
import ./words { km_per_hour, label, meters, percentage, title }

const head_lifted = "You lift your head."
pub const after_catch = "You have been caught. Type again for a new life, or track to see why."

// Returns the lines for one player, given the states on either side of a beat.
pub fn for_player(name: Name, before: State, outcome: Outcome, after: State) -> List<Text> {
  now = after.view_of(name)
  was = before.view_of(name) else return if now is some(view) { arrival(view) } else { [] }
  answers = outcome.answers.filter(answer => answer.name == name)
  events = notice.events_noticed(was.me, outcome.events)
  report(was, answers, events, now, outcome.tracks, after.tracks)
}

// This is given only what the player may know.
fn report(
  was: View,
  answers: [Answer],
  events: [Event],
  now: View?,
  ended: [NumberedTrack],
  tracks: store.Table<Int, Text>,
) -> List<Text> {
  // What a gazelle saw before its head went down is told before that.
  lowered_at = events.find_where(event => event is :lowered_head(_)) else 0
  var lines = happenings(was, events[..lowered_at], now, ended, tracks)
    + replies(was, answers)
    + happenings(was, events[lowered_at..], now, ended, tracks)

  if ended.any(each => each.track.involves(was.me.tag)) and now?.rival is none {
    lines.push(if now is some(view) { after_chase(view) } else { after_catch })
  }

  view = now else return lines
  lines + match view.rival {
    some(rival) => leaps_of(rival, events) + [gauge.line(was, view, rival)]
    none if view.me.species is :gazelle => warnings.for_gazelle(was, view)
    none => cheetahs_news(was, view)
  }
}

fn replies(was: View, answers: [Answer]) -> List<Text> {
  var lines = List<Text>()
  for answer in answers {
    if answer.has_lifted_head { lines.push(head_lifted) }
    if answer.refusal is some(refusal) {
      lines.push(refusal_text(refusal))
    } else if acknowledgment(was, answer) is some(text) {
      lines.push(text)
    }
  }

  lines
}

// Puts into words some of the events that the animal noticed.
fn happenings(
  was: View,
  events: [Event],
  now: View?,
  ended: [NumberedTrack],
  tracks: store.Table<Int, Text>,
) -> List<Text> {
  var lines = List<Text>()

  // In a chase, there's no time to read about anyone else.
  is_busy = now is none or now?.rival is not none
  if not is_busy and leaps_seen(was, events) is some(text) { lines.push(text) }

  // One chase may end and another begin in the same beat, so they're told in order.
  for event in events {
    if event is :chase_ended(track) {
      number = ended.first_where(each => each.track == track)?.number
        else panic("each chase that ends has its track")
      if track.involves(was.me.tag) {
        lines.push(tracks.get(number) else panic("a new track is kept"))
      } else if not is_busy {
        lines.push("{verdict.headline(track)} (track {number})")
      }
    } else if event is :ate(_) and now is some(view) {
      lines.push(mouthful(was.body, view.body))
    } else if event_text(was, event, is_busy) is some(text) {
      lines.push(text)
    }
  }

  lines
}

pub fn arrival(view: View) -> List<Text> {
  advice = match view.me.species {
    :gazelle => """
      Type go green, and graze to raise your peak. To score, type fawn, and graze to raise it.
      With your head down you see only 20 m, so stop now and then to look around.
      When a cheetah watches, leap to put it off. If it comes, swerve late, with l or r.
      """
    :cheetah => "Type go herd, watch who leaps low or not at all, and then chase its number."
  }

  [describe.look(view), "{advice}\nType help for the rest."]
}

fn after_chase(view: View) -> Text {
  "{describe.condition(view)}\nRest here, or type go herd to head back."
}

fn mouthful(was: Body, now: Body) -> Text {
  match now.fawn {
    some(eaten) => "A mouthful for your fawn, {eaten} of {mouthfuls_per_fawn}."
    none if now.fawns_raised > was.fawns_raised =>
      "Your fawn is raised, number {now.fawns_raised} of this life."
    none => "A mouthful. Peak {percentage(now.peak)}."
  }
}

table refusal_text(refusal: Refusal) -> Text {
  :not_a_gazelle  => "Only a gazelle can do that."
  :not_a_cheetah  => "Only a cheetah can do that."
  :in_a_chase     => "Not in the middle of a chase!"
  :not_in_a_chase => "That's for a chase."
  :in_the_air     => "You're still in the air."
  :not_in_sight   => "You can't see that one."
  :not_prey       => "That's a cheetah."
  :already_chased => "That one is already being chased."
  :too_tired      => "You need {percentage(strength_to_chase)} strength to start a chase."
  :winded         => "You're still panting from the last chase."
  :just_left_den  => "You've only just left your den."
  :no_green_grass => "There's no green grass here."
  :has_a_fawn     => "You already carry a fawn."
  :peak_too_low   => "You need a peak of {percentage(peak_for_fawn)} for that."
}

fn acknowledgment(view: View, answer: Answer) -> Text? {
  match answer.order {
    :stop => if view.rival is none { "You stop and rest." } else { none }
    :go(place) => "You trot off, to a spot {way_to(view, place)}."
    :swerve(side) => "You swerve {side.name}!"
    :pace(:sprint) => "You sprint flat out."
    :pace(:ease) => "You ease off, ready to turn."
    :graze => "You put your head down."
    :fawn => "You carry a fawn. Peak {percentage(answer.peak)}."
    :leap(_) | :chase(_) => none  // These have events of their own.
  }
}

fn event_text(view: View, event: Event, is_busy: Bool) -> Text? {
  me = view.me.tag
  match event {
    :leapt(leaper, height) if leaper.tag == me => "You leap {height} cm."
    :reached_goal(_) => "You get there, and stop."
    :chase_began(hunter, prey) if hunter.tag == me => {
      "You burst after {title(prey)}! Guess its swerve with l or r, or ease, or stop."
    }
    :chase_began(hunter, prey) if prey.tag == me => {
      "RUN! {title(hunter)} is after you. When it's on your heels, swerve: l or r."
    }
    :chase_began(hunter, prey) if not is_busy => "{title(hunter)} bursts after {title(prey)}."
    :ran_out_of_grass(_) => head_lifted
    :rain_moved(pasture) if not is_busy => "The rain moves to {pasture.name}."
    else => none
  }
}

fn leaps_seen(view: View, events: [Event]) -> Text? {
  var leaps = List<Text>()
  for event in events {
    if event is :leapt(leaper, height) and leaper.tag != view.me.tag {
      leaps.push("{label(leaper)} leaps {height} cm")
    }
  }

  if leaps.is_empty() { none } else { "{leaps.join(", ")}." }
}

// A leap lasts the whole beat, so it counts even if it was ordered before the chase was.
fn leaps_of(rival: Figure, events: [Event]) -> List<Text> {
  events.filter_map(event => match event {
    :leapt(leaper, height) if leaper.tag == rival.tag => "It leaps {height} cm as it runs."
    else => none
  })
}

fn cheetahs_news(was: View, view: View) -> List<Text> {
  var lines = List<Text>()
  if was.nearest(:gazelle) is none and view.nearest(:gazelle) is some(gazelle) {
    lines.push("You spot {title(gazelle)}, {way_to(view, gazelle.place)}.")
  }

  if was.body.strength < was.body.peak and view.body.strength == view.body.peak {
    lines.push("You're fully rested.")
  }

  lines
}
