// What each order does, and when it's refused.
part of savanna

// Why an order is refused, if it is. That depends only on the animal itself and on what it sees, so
// a refusal gives nothing away.
spec fn refusal_for(order: Order, me: Animal, in_sight: [Figure], rain: Rain) -> Refusal? {
  (is_gazelle, is_in_the_air) = (me.body.species is :gazelle, me.move is some(:leaping))
  match order {
    :leap(_) | :graze | :fawn if not is_gazelle => :not_a_gazelle
    :leap(_) => if is_in_the_air { :in_the_air } else { none }
    :stop if not is_gazelle => none
    :stop | :go(_) | :chase(_) | :graze | :fawn if me.is_in_chase() => :in_a_chase
    :stop | :go(_) => none
    :swerve(_) | :pace(_) if not me.is_in_chase() => :not_in_a_chase
    :swerve(_) => if is_in_the_air { :in_the_air } else { none }
    :pace(_) => if is_gazelle { :not_a_cheetah } else { none }
    :graze | :fawn if is_in_the_air => :in_the_air
    :graze => if are_within(me.body.place, rain.pasture.place, 4000) {
      none
    } else {
      :no_green_grass
    }
    :fawn if me.body.fawn is not none => :has_a_fawn
    :fawn => if me.body.peak < 65 * percent { :peak_too_low } else { none }
    :chase(_) if me.winded_beats > 0 => :winded
    :chase(_) if is_gazelle => :not_a_cheetah
    :chase(_) if me.age_leaving_den is some(age) and me.body.age - age < 12 => :just_left_den
    :chase(tag) => match in_sight.first_where(other => other.tag == tag) {
      none => :not_in_sight
      some(prey) if prey.species is :cheetah => :not_prey
      some(prey) if prey.is_in_chase => :already_chased
      some(_) => if me.body.strength < 30 * percent { :too_tired } else { none }
    }
  }
}

pub fn Savanna.obey(edit self, tag: Tag, order: Order, edit events: List<Event>) {
  spec me = (old @animal(tag))
  claim if refusal_for(order, me, me.figure().sightings(old @figures()), old @rain)
      is some(reason) {
    fails Refusal(given) and given == reason
  } else {
    succeeds
  }

  claim if fails { identical(self, old self) and events == old events }
  claim is_fair_order(old self, old events, self, events)

  // No other animal carries out the order. One may see the leap, be chased, or be let go.
  claim @animals.size == old @animals.size
  claim every i, was in old @animals {
    now = @animals[i]
    was.tag == tag or match order {
      :leap(_) => now == Animal { ..was, memory: now.memory }
      :chase(prey) if succeeds and prey == was.tag => now == Animal { ..was, goal: :race(tag) }
      :stop =>
        now == was or (old @chases).any(chase => chase.involves(tag) and chase.involves(was.tag))
      else => now == was
    }
  }

  at = @index_of(tag)
  is_in_chase = @animals[at].is_in_chase()
  match order {
    :leap(wanted) => @leap(at, wanted, edit events)
    :chase(prey) => @begin_chase(tag, prey, edit events)
    :stop if is_in_chase and @animals[at].body.species is :cheetah => @give_up(tag, edit events)
    :stop | :go(_) if is_in_chase => fail Refusal.in_a_chase
    :swerve(_) | :pace(_) if not is_in_chase => fail Refusal.not_in_a_chase
    :stop => @set_goal(at, :rest, edit events)
    :go(place) => @set_goal(at, :travel(place), edit events)
    :swerve(side) => @swerve(at, side)
    :pace(pace) => {
      if @animals[at].body.species is not :cheetah { fail Refusal.not_a_cheetah }
      @animals[at].pace = pace
    }
    :graze => @graze(at, edit events)
    :fawn => @carry_fawn(at)
  }
}

fn Savanna.set_goal(edit self, at: Size, goal: Goal, edit events: List<Event>) {
  edit animal = @animals[at]
  lift_head(edit animal, edit events)
  animal.goal = goal
}

fn check_gazelle_is_free(animal: Animal) {
  if animal.body.species is not :gazelle { fail Refusal.not_a_gazelle }
  if animal.is_in_chase() { fail Refusal.in_a_chase }
  if animal.move is some(:leaping) { fail Refusal.in_the_air }
}

fn Savanna.carry_fawn(edit self, at: Size) {
  edit gazelle = @animals[at]
  check_gazelle_is_free(gazelle)
  if gazelle.body.fawn is not none { fail Refusal.has_a_fawn }
  if gazelle.body.peak < peak_for_fawn { fail Refusal.peak_too_low }
  gazelle.body.carry_fawn()
}

fn Savanna.leap(edit self, at: Size, wanted: Height, edit events: List<Event>) {
  claim is_fair_order(old self, old events, self, events)

  // The height that's told is exactly the one that was paid for, and all who are in sight remember
  // it.
  claim if succeeds {
    (was, now) = ((old @animals)[at], @animals[at])
    height = min(wanted, highest_leap(was.body.strength, was.body.speed))
    leapt = Event.leapt(now.figure(), height)
    is_told = if was.is_grazing() {
      events == old events + [Event.lifted_head(was.tag), leapt]
    } else {
      events == old events + [leapt]
    }

    is_told and now.body.strength == was.body.strength - 4 * height and every watcher in @animals {
      if is_in_sight(watcher.body.place, watcher.is_grazing(), was.body.place) {
        watcher.memory.holds(was.tag, height)
      }
    }
  }

  // Nobody whose head stays down learns of it from beyond 20 m.
  claim every i, watcher in @animals {
    if watcher.is_grazing() and not are_within(watcher.body.place, @animals[at].body.place, 2000) {
      watcher.memory == (old @animals)[i].memory
    }
  }

  edit gazelle = @animals[at]
  if gazelle.body.species is not :gazelle { fail Refusal.not_a_gazelle }
  if gazelle.move is some(:leaping) { fail Refusal.in_the_air }

  lift_head(edit gazelle, edit events)
  height = gazelle.body.leap(wanted)
  gazelle.move = :leaping
  leaper = gazelle.figure()
  for edit animal in @animals { animal.memory.witness(animal.figure(), leaper, height) }
  events.push(:leapt(leaper, height))

  // The proof has to be shown that a lifted head adds no leap.
  prove leaps_in(events) == leaps_in(old events) + [Event.leapt(@animals[at].figure(), height)]
}

// A cheetah's swerve is a guess at its prey's, and only has to last until its reflexes catch up.
fn Savanna.swerve(edit self, at: Size, side: Side) {
  edit animal = @animals[at]
  if animal.move is some(:leaping) { fail Refusal.in_the_air }
  is_prey = animal.body.species is :gazelle
  animal.move = :swerving(side, if is_prey { 2 } else { 1 })
  if is_prey { @chases[@index_of_chase(animal.tag)].note_swerve(side) }
}
