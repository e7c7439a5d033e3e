// One beat of the whole game: players' orders, the computer's, movement, scores, and who is here.
import random { Rng }
import ./animal { Order, Refusal }
import ./body { Peak }
import ./chase { Track }
import ./drawing
import ./fairness {
  all_only_forgot, all_played_or_arrived, all_went_on, are_honest, has_gone_home, has_played,
  is_fair_order, keeps_last_tracks, keeps_tags, leaps_in, may_come_out, only_the_caught_are_gone,
  player_was_caught,
}
import ./herd
import ./player { Name, Whereabouts }
import ./savanna { Event, Savanna }
import ./state { State, tracks_kept }
import ./verdict
import ./wildlife

pub type Request = order(Order) | again

pub data Input {
  present: List<Name>,                   // Who is connected.
  requests: List<(Name, Request)> = [],  // What they've asked for since the last beat.
  awaited: List<Name> = [],              // Who is only away because the server stopped.
}

// What came of a player's order. It's for that player alone.
pub data Answer {
  name: Name,
  order: Order,
  refusal: Refusal?,
  has_lifted_head: Bool,
  peak: Peak,  // As the order left it, before the rest of the beat.
}

pub data NumberedTrack { number: Int, track: Track }

pub data Outcome { answers: List<Answer>, events: List<Event>, tracks: List<NumberedTrack> }

pub fn run(edit state: State, input: Input, edit rng: Rng) -> Outcome {
  // A player who is here has their animal to themselves: it gets only the orders that they gave.
  claim before Savanna.obey(savanna, tag, order, _) {
    if savanna.animal(tag).player is some(name) and input.present.has(name) {
      input.requests.has((name, Request.order(order)))
    }
  }

  // So does a cheetah's player who is awaited, which means that a restart calls no chase off.
  claim before Savanna.obey(savanna, tag, order, _) {
    animal = savanna.animal(tag)
    if animal.body.species is :cheetah and animal.player is some(name) and input.awaited.has(name) {
      input.requests.has((name, Request.order(order)))
    }
  }

  // Every leap that's told of was possible, and every animal has either just arrived, or
  // has played fair and is a beat older.
  claim are_honest(leaps_in(result.events), old state.savanna.animals)
  claim all_played_or_arrived(old state, state, result.events)

  // An arrival's tag has to be unused, so no use is forgotten early, and a beat only counts once.
  claim keeps_tags(old state.savanna, state.savanna)
  claim state.savanna.beats == old state.savanna.beats + 1

  // An animal goes into its den just as the beat left it, and nothing changes it there.
  claim every name: Name {
    if state.whereabouts(name) is some(:in_den(body)) {
      (old state).whereabouts(name) == Whereabouts.in_den(body)
        or has_gone_home(
          old state.savanna.animals,
          name,
          body,
          leaps_in(result.events),
          old state.savanna.rain,
        )
    }
  }

  // Each chase takes all five steps or ends, and each that ends has its track.
  claim all_went_on(old state.savanna.chases, state.savanna.chases, result.events, 5)
  claim every event in result.events {
    if event is :chase_ended(track) { result.tracks.any(numbered => numbered.track == track) }
  }

  // However old a track is, it isn't dropped while it's somebody's last.
  claim keeps_last_tracks(old state, state)

  // A player is only counted as caught if a track shows it.
  claim every name: Name {
    if state.whereabouts(name) == Whereabouts.caught {
      (old state).whereabouts(name) == Whereabouts.caught or player_was_caught(result.events, name)
    }
  }

  // Nobody gets a fresh start without having been caught.
  claim every name: Name {
    if state.whereabouts(name) == Whereabouts.unborn {
      (old state).whereabouts(name) is some(:unborn | :caught)
    }
  }

  var events = List<Event>()
  answers = play(edit state, input, edit rng, edit events)
  tracks = record_all(edit state, events)
  record_bests(edit state)
  state.wildlife.restock(edit state.savanna, edit rng)

  // These steps keep the proof quick, by taking the rule past one change at a time.
  prove all_played_or_arrived(old state, state, events)
  send_home_the_absent(edit state, input.present)
  prove all_played_or_arrived(old state, state, events)
  bring_out_the_present(edit state, input.present, edit rng)
  Outcome { answers, events, tracks }
}

// Takes everyone's orders, and then lets the beat's time pass.
fn play(edit state: State, input: Input, edit rng: Rng, edit events: List<Event>) -> List<Answer> {
  proved require events.is_empty()

  claim are_honest(leaps_in(events), old state.savanna.animals)
  claim every now in state.savanna.animals {
    has_played(old state.savanna.animals, now, leaps_in(events), old state.savanna.rain)
  }

  claim keeps_last_tracks(old state, state)
  claim only_the_caught_start_again(old state, state)
  claim only_the_caught_are_gone(old state.savanna.animals, state.savanna.animals, events)
  claim all_went_on(old state.savanna.chases, state.savanna.chases, events, 5)
  claim keeps_tags(old state.savanna, state.savanna)
  claim state.savanna.beats == old state.savanna.beats + 1

  answers = carry_out(edit state, input.requests, edit events)
  absent = absentees(state.savanna, input.present)
  state.savanna.drop_mouthfuls_of(absent)
  act_for_the_absent(edit state.savanna, absent, input.awaited, edit rng, edit events)
  state.wildlife.act(edit state.savanna, edit rng, edit events)
  prove fairness.all_obeyed(old state.savanna.animals, state.savanna.animals, leaps_in(events))
  state.savanna.run_beat(edit events)
  answers
}

spec fn only_the_caught_start_again(before: State, after: State) -> Bool {
  every name: Name {
    (was, now) = (before.whereabouts(name), after.whereabouts(name))
    now == was or (was == Whereabouts.caught and now == Whereabouts.unborn)
  }
}

fn carry_out(
  edit state: State,
  requests: [(Name, Request)],
  edit events: List<Event>,
) -> List<Answer> {
  claim is_fair_order(old state.savanna, old events, state.savanna, events)
  claim only_the_caught_start_again(old state, state)
  claim keeps_last_tracks(old state, state)

  // A player's order goes to their own animal, and to no other.
  claim before Savanna.obey(savanna, tag, order, _) {
    savanna.animal(tag).player is some(name) and requests.has((name, Request.order(order)))
  }

  var answers = List<Answer>()
  for (name, request) in requests {
    match request {
      :order(order) => {
        // It may have been overtaken, as by a catch, while it waited for this beat.
        tag = state.savanna.tag_of(name) else continue
        first_event = events.size
        var refusal: Refusal? = none
        state.savanna.obey(tag, order, edit events) catch reason { refusal = reason }
        has_lifted_head = events[first_event..].has(:lifted_head(tag))
        peak = state.savanna.animal(tag).body.peak
        answers.push(Answer { name, order, refusal, has_lifted_head, peak })
      }
      :again => if state.player(name).whereabouts is :caught {
        state.set_whereabouts(name, :unborn)
      }
    }
  }

  answers
}

fn absentees(savanna: Savanna, present: [Name]) -> List<Name> {
  savanna.players().filter(name => not present.has(name))
}

// If its player is away in a chase, a gazelle runs on instinct. A cheetah gives up, unless it was
// the server that stopped, and then it goes on by reflex.
fn act_for_the_absent(
  edit savanna: Savanna,
  absent: [Name],
  awaited: [Name],
  edit rng: Rng,
  edit events: List<Event>,
) {
  claim is_fair_order(old savanna, old events, savanna, events)

  for name in absent {
    tag = savanna.tag_of(name) else panic("no order takes an animal off the plain")
    view = savanna.view(tag)
    rival = view.rival else continue
    order: Order? = match view.me.species {
      :gazelle => herd.dodge(view, rival, edit rng)
      :cheetah => if awaited.has(name) { none } else { :stop }
    }

    wildlife.attempt(edit savanna, tag, order, edit events)
  }
}

fn send_home_the_absent(edit state: State, present: [Name]) {
  claim keeps_tags(old state.savanna, state.savanna)
  claim keeps_last_tracks(old state, state)
  claim all_only_forgot(old state.savanna.animals, state.savanna.animals)
  claim every name: Name {
    now = state.whereabouts(name)
    now == (old state).whereabouts(name)
      or (not present.has(name)
        and now is some(:in_den(body))
        and any was in old state.savanna.animals { was.player == name and was.body == body })
  }

  for name in absentees(state.savanna, present) {
    // This keeps the proof quick.
    invariant all_only_forgot(old state.savanna.animals, state.savanna.animals)

    if state.savanna.tag_of(name) is some(tag) and state.savanna.release(tag) is some(body) {
      state.set_whereabouts(name, :in_den(body))
    }
  }
}

fn bring_out_the_present(edit state: State, present: [Name], edit rng: Rng) {
  claim keeps_tags(old state.savanna, state.savanna)
  claim keeps_last_tracks(old state, state)
  claim every now in state.savanna.animals {
    (old state.savanna.animals).has(now)
      or (now.player is some(name)
        and present.has(name)
        and (old state.savanna).last_use(now.tag) is none
        and (old state).whereabouts(name) != Whereabouts.caught
        and now.memory.leaps.is_empty()
        and may_come_out((old state).whereabouts(name), now))
  }

  claim every name: Name {
    state.whereabouts(name) == (old state).whereabouts(name)
      or state.whereabouts(name) is some(:on_plain(_))
  }

  for name in present { bring_out(edit state, name, edit rng) }
}

fn bring_out(edit state: State, name: Name, edit rng: Rng) {
  player = state.player(name)
  body = match player.whereabouts {
    :on_plain(_) | :caught => return
    :in_den(waiting) => waiting
    :unborn => {
      wildlife.newcomer(player.species, state.wildlife.starting_pasture(state.savanna), edit rng)
    }
  }

  age_leaving_den: Size? = if player.whereabouts is :in_den(_) { body.age } else { none }
  tag = state.savanna.admit(name, body, age_leaving_den)
  state.set_whereabouts(name, :on_plain(tag))
}

fn record_bests(edit state: State) {
  claim identical(state.savanna, old state.savanna) and keeps_last_tracks(old state, state)
  claim every name: Name { state.whereabouts(name) == (old state).whereabouts(name) }

  for i in 0..state.savanna.animals.size {
    name = state.savanna.animals[i].player else continue
    state.count_fawns(name, state.savanna.animals[i].body.fawns_raised)
  }
}

fn record_all(edit state: State, events: [Event]) -> List<NumberedTrack> {
  claim identical(state.savanna, old state.savanna) and keeps_last_tracks(old state, state)
  claim every name: Name {
    state.whereabouts(name) == (old state).whereabouts(name)
      or (state.whereabouts(name) == Whereabouts.caught and player_was_caught(events, name))
  }

  claim every event in events {
    if event is :chase_ended(track) { result.any(numbered => numbered.track == track) }
  }

  var tracks = List<NumberedTrack>()
  for event in events {
    if event is :chase_ended(track) {
      tracks.push(NumberedTrack { number: record(edit state, track), track })
    }
  }

  tracks
}

// Saves the drawing and the scores, and returns the track's number.
fn record(edit state: State, track: Track) -> Int {
  claim keeps_last_tracks(old state, state)

  state.track_count += 1
  number = state.track_count
  state.tracks.insert(number, "Track {number}: {verdict.headline(track)}\n{drawing.draw(track)}")
  state.drop_track_if_unwanted(number - tracks_kept)

  is_caught = track.ending is :caught
  for (figure, has_won) in [(track.hunter, is_caught), (track.prey, not is_caught)] {
    name = figure.player else continue
    state.count_chase(name, number, has_won)
    if is_caught and not has_won { state.set_whereabouts(name, :caught) }
  }

  number
}
