// When a chase may begin, how it ends, and what it costs the two animals.
part of savanna

pub const strength_to_chase = 30 * percent
const beats_winded = 12

// What a chase does to an animal's peak.
const meal = 15 * percent
const missed_meal = -4 * percent
const hungriest_peak = 70 * percent  // Much lower, and a cheetah could never eat again.
const wear_of_escape = -4 * percent

// A shorter chase wears the gazelle less, or a cheetah could ruin one for free with false starts.
const steps_for_full_wear = 100

fn Savanna.index_of_chase(self, tag: Tag) -> Size {
  @chases.find_where(chase => chase.involves(tag)) else panic("that animal isn't in a chase")
}

// ## Beginning

// These are all the reasons to refuse a chase, and the first that applies is given. `sighting` is
// the animal that was named, if the hunter can see it.
fn check_chase(hunter: Animal, take sighting: Figure?) -> Figure {
  if hunter.is_in_chase() { fail Refusal.in_a_chase }
  if hunter.winded_beats > 0 { fail Refusal.winded }
  if hunter.body.species is not :cheetah { fail Refusal.not_a_cheetah }
  if hunter.is_just_out_of_den() { fail Refusal.just_left_den }
  prey = sighting else fail Refusal.not_in_sight
  if prey.species is not :gazelle { fail Refusal.not_prey }
  if prey.is_in_chase { fail Refusal.already_chased }
  if hunter.body.strength < strength_to_chase { fail Refusal.too_tired }
  prey
}

fn Savanna.begin_chase(edit self, hunter_tag: Tag, prey_tag: Tag, edit events: List<Event>) {
  spec me = (old @animal(hunter_tag))
  claim if refusal_for(:chase(prey_tag), me, me.figure().sightings(old @figures()), old @rain)
      is some(reason) {
    fails Refusal(given) and given == reason
  } else {
    succeeds
  }

  at = @index_of(hunter_tag)
  hunter = @animals[at].figure()
  prey = check_chase(@animals[at], @sighting(hunter, prey_tag))

  @animals[at].goal = :race(prey_tag)
  @animals[at].pace = :sprint
  @set_goal(@index_of(prey_tag), :race(hunter_tag), edit events)
  @chases.push(Chase(hunter, prey))
  events.push(:chase_began(hunter, prey))
}

// ## Ending

fn Savanna.give_up(edit self, tag: Tag, edit events: List<Event>) {
  claim is_fair_order(old self, old events, self, events)
  claim @animals.size == old @animals.size
  claim every i, was in old @animals {
    @animals[i] == was
      or (old @chases).any(chase => chase.involves(tag) and chase.involves(was.tag))
  }

  @end_chase(@chases.remove(@index_of_chase(tag)).give_up(), edit events)
}

fn Savanna.advance_chases(edit self, edit events: List<Event>) {
  claim all_stayed(old @animals, @animals) and leaps_in(events) == leaps_in(old events)
  claim only_the_caught_are_gone(old @animals, @animals, events) and keeps_all(old events, events)
  claim all_went_on(old @chases, @chases, events, 1)
  claim all_ate_nothing(old @animals, @animals) and @rain == old @rain

  chases = replace(edit @chases, [])
  for done, chase in take chases {
    invariant all_went_on((old @chases)[..done], @chases, events, 1)

    hunter = @animal(chase.hunter.tag).body
    prey = @animal(chase.prey.tag).body
    match chase.advance(hunter, prey) {
      :going(longer) => @chases.push(longer)
      :ended(track) => @end_chase(track, edit events)
    }
  }
}

// This is the only way that a gazelle dies.
fn Savanna.end_chase(edit self, take track: Track, edit events: List<Event>) {
  // Both are in the same place now, and not just somewhere on the track.
  proved require if track.ending is :caught {
    are_within(@animal(track.hunter.tag).body.place, @animal(track.prey.tag).body.place, 150)
  }

  claim all_stayed(old @animals, @animals) and leaps_in(events) == leaps_in(old events)
  claim only_the_caught_are_gone(old @animals, @animals, events) and keeps_all(old events, events)
  claim @chases == old @chases and events == old events + [Event.chase_ended(old track)]
  claim all_ate_nothing(old @animals, @animals) and @rain == old @rain

  is_caught = track.ending is :caught
  edit hunter = @animals[@index_of(track.hunter.tag)]
  is_hungry = hunter.body.peak + missed_meal < hungriest_peak
  hunter.finish_chase(if is_caught { meal } else if is_hungry { 0 } else { missed_meal })
  hunter.winded_beats = beats_winded
  if is_caught {
    _ = @remove(track.prey.tag)
  } else {
    steps = min(track.steps(), steps_for_full_wear)
    @animals[@index_of(track.prey.tag)].finish_chase(wear_of_escape * steps / steps_for_full_wear)
  }

  events.push(:chase_ended(track))
}
