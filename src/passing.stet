// How a beat's time passes: five steps of movement, and then aging, mouthfuls and the rain.
part of savanna

// Orders are given between beats. A beat is half a second of the animals' time.
pub const steps_per_beat = 5

pub fn Savanna.run_beat(edit self, edit events: List<Event>) {
  claim all_ran(old @animals, @animals, 5, 1) and leaps_in(events) == leaps_in(old events)
  claim only_the_caught_are_gone(old @animals, @animals, events) and keeps_all(old events, events)
  claim all_went_on(old @chases, @chases, events, 5)
  claim all_grazed_fairly(old @animals, @animals, old @rain)
  claim @beats == old @beats + 1

  // The count goes up first, so that a catch has the same beat as going home at its end.
  @beats += 1
  @free_old_tags()

  for done in 0..steps_per_beat {
    invariant all_ran(old @animals, @animals, done, 0) and leaps_in(events) == leaps_in(old events)

    invariant only_the_caught_are_gone(old @animals, @animals, events)
      and keeps_all(old events, events)
    invariant all_went_on(old @chases, @chases, events, done)
    invariant all_ate_nothing(old @animals, @animals) and @rain == old @rain

    @run_step(edit events)
  }

  @age_and_feed(edit events)
  @advance_rain(edit events)
}

fn Savanna.age_and_feed(edit self, edit events: List<Event>) {
  claim leaps_in(events) == leaps_in(old events) and keeps_all(old events, events)
  claim @animals.size == old @animals.size
  claim every i, was in old @animals {
    now = @animals[i]
    learned_nothing(was, now)
      and is_no_better(was.body, now.body)
      and now.body.age == was.body.age + 1
      and has_grazed_fairly(was, now, old @rain)
  }

  for edit animal in @animals {
    animal.pass_beat()
    animal.body.pass_beat()
    chew(edit animal, @rain, edit events)
  }
}

fn Savanna.run_step(edit self, edit events: List<Event>) {
  claim all_stepped(old @animals, @animals) and leaps_in(events) == leaps_in(old events)
  claim only_the_caught_are_gone(old @animals, @animals, events) and keeps_all(old events, events)
  claim all_went_on(old @chases, @chases, events, 1)
  claim all_ate_nothing(old @animals, @animals) and @rain == old @rain

  efforts = @animals.map(animal => @effort_of(animal))
  move_everyone(edit @animals, efforts)

  // Catches are judged only once everyone has moved, so that they compare places at one moment.
  @advance_chases(edit events)
  for edit animal in @animals {
    if animal.goal is :travel(place) and reflexes.has_arrived(animal.body, place) {
      animal.goal = :rest
      events.push(:reached_goal(animal.tag))
    }
  }
}

fn Savanna.effort_of(self, animal: Animal) -> Effort {
  match (animal.move, animal.goal) {
    (some(:leaping), _) => reflexes.fly(animal.body)
    (some(:swerving(side, _)), _) => reflexes.swerve(animal.body, side)
    (none, :rest) => reflexes.stand()
    (none, :graze(_)) => reflexes.graze()
    (none, :travel(place)) => reflexes.trot_toward(animal.body, place)
    (none, :race(rival)) => match animal.body.species {
      :gazelle => reflexes.flee(animal.body, @animal(rival).body.place)
      :cheetah => reflexes.pursue(animal.body, @chases[@index_of_chase(animal.tag)], animal.pace)
    }
  }
}

fn move_everyone(edit animals: [Animal], efforts: [Effort]) {
  require efforts.size == animals.size

  // Whatever it tries, each animal takes one step that its condition and speed allow.
  claim every i in 0..animals.size { is_fair_step((old animals)[i].body, animals[i].body) }
  claim every i in 0..animals.size {
    identical(animals[i], Animal { ..(old animals)[i], body: animals[i].body })
  }

  for i in 0..animals.size { animals[i].body.step(efforts[i]) }
}
