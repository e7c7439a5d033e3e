// What a player is told after each beat, which is only what their animal could see or feel.
import server/store
import ./beat { Answer, NumberedTrack, Outcome }
import ./body { Body, mouthfuls_per_fawn }
import ./chase { Track }
import ./describe { way_to }
import ./gauge
import ./notice
import ./player { Name }
import ./replies
import ./savanna { Event }
import ./sight { View }
import ./state { State }
import ./verdict
import ./warnings
import ./words { label, percentage, title }

pub const after_catch = "You have been caught. Type again for a new life, or track to see why."

// A beat as one player lived it. The news is made from this, so it has only what they may know.
data Experience {
  was: View,
  now: View?,  // This is none if the animal has been caught.
  answers: List<Answer>,
  noticed: List<Event>,
  ended: [NumberedTrack],
  drawings: read store.Table<Int, Text>,
}

// Returns the lines for one player, given the states on either side of a beat.
pub fn for_player(name: Name, before: State, outcome: Outcome, after: State) -> List<Text> {
  now = after.view_of(name)
  was = before.view_of(name) else return if now is some(view) { arrival(view) } else { [] }
  answers = outcome.answers.filter(answer => answer.name == name)
  noticed = notice.events_noticed(was.me, outcome.events)
  Experience { was, now, answers, noticed, ended: outcome.tracks, drawings: after.tracks }.report()
}

pub fn arrival(view: View) -> List<Text> {
  advice = match view.me.species {
    :gazelle => """
      Type go green, and graze to raise your peak. To score, type fawn, and graze to raise it.
      With your head down you see only 20 m, so stop now and then to look around.
      When a cheetah watches, leap to put it off. If it comes, swerve late, with l or r.
      """
    :cheetah => "Type go herd, watch who leaps low or not at all, and then chase its number."
  }

  [describe.look(view), "{advice}\nType help for the rest."]
}

fn Experience.report(self) -> List<Text> {
  // Replies come first, except for what a gazelle saw before she put her head down.
  (earlier, later) = notice.split_at_lowered_head(@noticed)
  @happenings(earlier)
    + replies.to_orders(@was, @answers)
    + @happenings(later)
    + @after_chase()
    + @outlook()
}

// In a chase, there's no time to read about anyone else.
fn Experience.is_bystander(self) -> Bool { @now is some(view) and view.rival is none }

// ## What happened

// Events are told in order, except for other gazelles' leaps. A bystander gets those first, on one
// line, and a hunter gets just its prey's, last. A leap takes the whole beat, so it counts as made
// on the run even if it was ordered before the chase was.
fn Experience.happenings(self, events: [Event]) -> List<Text> {
  var leaps_around = List<Text>(), lines = List<Text>(), leaps_of_prey = List<Text>()
  for event in events {
    if event is :leapt(leaper, height) {
      if leaper.tag == @was.me.tag {
        lines.push("You leap {height} cm.")
      } else if @is_bystander() {
        leaps_around.push("{label(leaper)} leaps {height} cm")
      } else if @now?.rival?.tag == leaper.tag {
        leaps_of_prey.push("It leaps {height} cm as it runs.")
      }
    } else if @event_text(event) is some(text) {
      lines.push(text)
    }
  }

  if not leaps_around.is_empty() { lines.insert(0, "{leaps_around.join(", ")}.") }
  lines + leaps_of_prey
}

fn Experience.event_text(self, event: Event) -> Text? {
  me = @was.me.tag
  match event {
    :reached_goal(_) => "You get there, and stop."
    :ate(_) => if @now is some(view) { mouthful(@was.body, view.body) } else { none }
    :ran_out_of_grass(_) => replies.head_lifted
    :chase_began(hunter, prey) if hunter.tag == me => {
      "You burst after {title(prey)}! Guess its swerve with l or r, or ease, or stop."
    }
    :chase_began(hunter, prey) if prey.tag == me => {
      "RUN! {title(hunter)} is after you. When it's on your heels, swerve: l or r."
    }
    :chase_ended(track) if track.involves(me) => {
      @drawings.get(@number_of(track)) else panic("a new track is kept")
    }
    else => if @is_bystander() { @bystanders_text(event) } else { none }
  }
}

fn Experience.bystanders_text(self, event: Event) -> Text? {
  match event {
    :chase_began(hunter, prey) => "{title(hunter)} bursts after {title(prey)}."
    :chase_ended(track) => "{verdict.headline(track)} (track {@number_of(track)})"
    :rain_moved(pasture) => "The rain moves to {pasture.name}."
    else => none
  }
}

fn Experience.number_of(self, track: Track) -> Int {
  @ended.first_where(each => each.track == track)?.number
    else panic("each chase that ends has its track")
}

fn mouthful(was: Body, now: Body) -> Text {
  match now.fawn {
    some(eaten) => "A mouthful for your fawn, {eaten} of {mouthfuls_per_fawn}."
    none if now.fawns_raised > was.fawns_raised =>
      "Your fawn is raised, number {now.fawns_raised} of this life."
    none => "A mouthful. Peak {percentage(now.peak)}."
  }
}

// ## Where the beat left the animal

fn Experience.after_chase(self) -> List<Text> {
  if not @ended.any(each => each.track.involves(@was.me.tag)) { return [] }
  view = @now else return [after_catch]

  // One chase may end and another begin in the same beat.
  if view.rival is not none { return [] }
  ["{describe.condition(view)}\nRest here, or type go herd to head back."]
}

fn Experience.outlook(self) -> List<Text> {
  view = @now else return []
  if view.rival is some(rival) { return [gauge.line(@was, view, rival)] }
  match view.me.species {
    :gazelle => warnings.for_gazelle(@was, view)
    :cheetah => cheetahs_news(@was, view)
  }
}

fn cheetahs_news(was: View, view: View) -> List<Text> {
  var lines = List<Text>()
  if was.nearest(:gazelle) is none and view.nearest(:gazelle) is some(gazelle) {
    lines.push("You spot {title(gazelle)}, {way_to(view, gazelle.place)}.")
  }

  if was.body.strength < was.body.peak and view.body.strength == view.body.peak {
    lines.push("You're fully rested.")
  }

  lines
}
