// One beat of the whole game: players' orders, the computer's, movement, scores, and who is here.
import random { Rng }
import ./animal { Order, Refusal }
import ./chase { Track }
import ./drawing
import ./fairness { is_fair_order }
import ./grazer
import ./player { Name }
import ./savanna { Event, Savanna }
import ./state { State }
import ./verdict
import ./wildlife

pub const tracks_kept = 1000

pub type Request = order(Order) | again

// Who is connected, and what they've asked for since the last beat.
pub data Input { present: List<Name>, requests: List<(Name, Request)> = [] }

pub data Answer { name: Name, order: Order, refusal: Refusal? }
pub data NumberedTrack { number: Int, track: Track }

pub data Outcome { answers: List<Answer>, events: List<Event>, tracks: List<NumberedTrack> }

pub fn run(edit state: State, input: Input, edit rng: Rng) -> Outcome {
  // A player who is here has their animal to themselves: it gets only the orders that they gave.
  claim before Savanna.obey(savanna, tag, order, _) {
    if savanna.animal(tag).player is some(name) and input.present.has(name) {
      input.requests.has((name, Request.order(order)))
    }
  }

  var events = List<Event>(), tracks = List<NumberedTrack>()
  answers = carry_out(edit state, input.requests, edit events)
  act_for_the_absent(edit state.savanna, input.present, edit rng, edit events)
  state.wildlife.act(edit state.savanna, edit rng, edit events)
  state.savanna.run_beat(edit events)
  for event in events {
    if event is :chase_ended(track) {
      tracks.push(NumberedTrack { number: record(edit state, track), track })
    }
  }

  state.wildlife.restock(edit state.savanna, edit rng)
  send_home_the_absent(edit state, input.present)
  for name in input.present { bring_out(edit state, name, edit rng) }
  Outcome { answers, events, tracks }
}

fn carry_out(
  edit state: State,
  requests: [(Name, Request)],
  edit events: List<Event>,
) -> List<Answer> {
  claim is_fair_order(old state.savanna, old events, state.savanna, events)

  // A player's order goes to their own animal, and to no other.
  claim before Savanna.obey(savanna, tag, order, _) {
    savanna.animal(tag).player is some(name) and requests.has((name, Request.order(order)))
  }

  var answers = List<Answer>()
  for (name, request) in requests {
    match request {
      :order(order) => {
        // It may have been overtaken, as by a catch, while it waited for this beat.
        tag = state.savanna.tag_of(name) else continue
        var refusal: Refusal? = none
        state.savanna.obey(tag, order, edit events) catch reason { refusal = reason }
        answers.push(Answer { name, order, refusal })
      }
      :again => if state.player(name).whereabouts is :caught {
        state.player_to_edit(name).whereabouts = :unborn
      }
    }
  }

  answers
}

fn absentees(savanna: Savanna, present: [Name]) -> List<Name> {
  savanna.animals.filter_map(animal => animal.player).filter(name => not present.has(name))
}

// If its player leaves in a chase, a cheetah gives up, and a gazelle runs on instinct.
fn act_for_the_absent(
  edit savanna: Savanna,
  present: [Name],
  edit rng: Rng,
  edit events: List<Event>,
) {
  claim is_fair_order(old savanna, old events, savanna, events)

  for name in absentees(savanna, present) {
    tag = savanna.tag_of(name) else panic("no order takes an animal off the plain")
    view = savanna.view(tag)
    rival = view.rival else continue
    order = if view.me.species is :cheetah { :stop } else { grazer.dodge(view, rival, edit rng) }
    wildlife.attempt(edit savanna, tag, order, edit events)
  }
}

fn send_home_the_absent(edit state: State, present: [Name]) {
  for name in absentees(state.savanna, present) {
    if state.savanna.tag_of(name) is some(tag) and state.savanna.release(tag) is some(body) {
      state.player_to_edit(name).whereabouts = :in_den(body)
    }
  }
}

fn bring_out(edit state: State, name: Name, edit rng: Rng) {
  player = state.player(name)
  body = match player.whereabouts {
    :on_plain(_) | :caught => return
    :in_den(waiting) => waiting
    :unborn => {
      wildlife.newcomer(player.species, state.wildlife.starting_pasture(state.savanna), edit rng)
    }
  }

  tag = state.savanna.admit(name, body)
  state.player_to_edit(name).whereabouts = :on_plain(tag)
}

// Saves the drawing and the scores, and returns the track's number.
fn record(edit state: State, track: Track) -> Int {
  state.track_count += 1
  number = state.track_count
  state.tracks.insert(number, "Track {number}: {verdict.headline(track)}\n{drawing.draw(track)}")
  state.tracks.remove(number - tracks_kept)

  is_caught = track.ending is :caught
  for (figure, has_won) in [(track.hunter, is_caught), (track.prey, not is_caught)] {
    name = figure.player else continue
    edit player = state.player_to_edit(name)
    player.last_track = number
    if has_won { player.wins += 1 } else { player.losses += 1 }
    if is_caught and not has_won { player.whereabouts = :caught }
  }

  number
}
