// The animals on the plain, the orders that they obey, and the passing of time. The rules here are
// the same for players and for the computer.
part grazing, hunting, tags, views

import server/store
import ./animal { Animal, beats_per_mouthful, Goal, Order, Refusal }
import ./body {
  Body, Effort, Height, highest_leap, is_fair_step, is_no_better, peak_for_fawn, percent,
}
import ./chase { Chase, Side, Track }
import ./fairness {
  all_ate_nothing, all_grazed_fairly, has_grazed_fairly, all_only_forgot, all_ran, all_stayed,
  all_stepped, all_went_on, is_fair_order, keeps_all, keeps_tags, leaps_in, learned_nothing,
  only_the_caught_are_gone,
}
import ./plain { are_within, Pasture }
import ./player { Name }
import ./rain { Rain }
import ./reflexes
import ./sight { Figure, is_in_sight, Tag, View }

// Orders are given between beats. A beat is half a second of the animals' time.
pub const steps_per_beat = 5

pub type Event =
  | leapt(leaper: Figure, height: Height)
  | reached_goal(Tag)
  | chase_began(hunter: Figure, prey: Figure)
  | chase_ended(Track)
  | lowered_head(Tag)
  | lifted_head(Tag)
  | ate(Tag)
  | rain_moved(Pasture)
  | ran_out_of_grass(Tag)  // It has just lifted its head, since it or the rain had moved on.

pub type Savanna {
  pub readonly beats: Int = 0,
  pub readonly animals: List<Animal> = [],
  pub readonly chases: List<Chase> = [],
  pub readonly rain: Rain = Rain {},
  last_tag: Tag = 0,
  retired: Map<Tag, Int> = Map(),  // Tags that can't be given yet, and the beat that each left in.
}
  // A tag stands for one animal.
  // allow(slow-guard): it's only tested on loading, and the plain holds a few hundred animals.
  claim every i in 0..@animals.size {
    every j in 0..i { @animals[i].tag != @animals[j].tag }
  }
  // Once a tag has stood for an animal, it counts as used for the next 60 beats.
  claim every method { keeps_tags(old self, self) }

pub Savanna is store.Row

pub fn Savanna.new() -> Savanna { Savanna {} }

pub fn Savanna.has(self, tag: Tag) -> Bool { @animals.any(animal => animal.tag == tag) }

fn Savanna.index_of(self, tag: Tag) -> Size {
  claim result < @animals.size and @animals[result].tag == tag

  @animals.find_where(animal => animal.tag == tag) else panic("no animal has that tag")
}

pub fn Savanna.animal(self, tag: Tag) -> read Animal { @animals[@index_of(tag)] }

pub fn Savanna.players(self) -> List<Name> { @animals.filter_map(animal => animal.player) }

// Returns none unless the player's animal is on the plain.
pub fn Savanna.tag_of(self, name: Name) -> Tag? {
  claim if result is some(tag) { @animal(tag).player == name }
  claim (result is none) == not @animals.any(animal => animal.player == name)

  @animals.first_where(animal => animal.player == name)?.tag
}

// ## Coming and going

pub fn Savanna.admit(edit self, player: Name?, body: Body, age_leaving_den: Size? = none) -> Tag {
  claim (old self).last_use(result) is none
  claim @animals == old @animals + [Animal { tag: result, player, body, age_leaving_den }]

  tag = @take_tag()
  @animals.push(Animal { tag, player, body, age_leaving_den })
  tag
}

// Takes an animal off the plain and returns its body, unless it has a chase to finish or get over.
pub fn Savanna.release(edit self, tag: Tag) -> Body? {
  // Nobody gets out of a chase by leaving, and leaving changes nobody's condition.
  claim if old @animal(tag).is_in_chase() { result is none }
  claim if result is some(body) { body == old @animal(tag).body } else { identical(self, old self) }
  claim all_only_forgot(old @animals, @animals)

  animal = @animal(tag)
  if animal.is_in_chase() or animal.winded_beats > 0 { return none }
  @remove(tag)
}

fn Savanna.remove(edit self, tag: Tag) -> Body {
  claim result == old @animal(tag).body
  claim all_only_forgot(old @animals, @animals)
  claim every was in old @animals { was.tag == tag or @has(was.tag) }
  claim @chases == old @chases

  leaver = @animals.remove(@index_of(tag))
  @retire_tag(tag)
  for edit animal in @animals { animal.memory.forget(tag) }
  leaver.body
}

// ## Orders

// Why an order is refused, if it is. That depends only on the animal itself and on what it sees, so
// a refusal gives nothing away.
spec fn refusal_for(order: Order, me: Animal, in_sight: [Figure], rain: Rain) -> Refusal? {
  (is_gazelle, is_in_the_air) = (me.body.species is :gazelle, me.move is some(:leaping))
  match order {
    :leap(_) | :graze | :fawn if not is_gazelle => :not_a_gazelle
    :leap(_) => if is_in_the_air { :in_the_air } else { none }
    :stop if not is_gazelle => none
    :stop | :go(_) | :chase(_) | :graze | :fawn if me.is_in_chase() => :in_a_chase
    :stop | :go(_) => none
    :swerve(_) | :pace(_) if not me.is_in_chase() => :not_in_a_chase
    :swerve(_) => if is_in_the_air { :in_the_air } else { none }
    :pace(_) => if is_gazelle { :not_a_cheetah } else { none }
    :graze | :fawn if is_in_the_air => :in_the_air
    :graze => if are_within(me.body.place, rain.pasture.place, 4000) {
      none
    } else {
      :no_green_grass
    }
    :fawn if me.body.fawn is not none => :has_a_fawn
    :fawn => if me.body.peak < 65 * percent { :peak_too_low } else { none }
    :chase(_) if me.winded_beats > 0 => :winded
    :chase(_) if is_gazelle => :not_a_cheetah
    :chase(_) if me.age_leaving_den is some(age) and me.body.age - age < 12 => :just_left_den
    :chase(tag) => match in_sight.first_where(other => other.tag == tag) {
      none => :not_in_sight
      some(prey) if prey.species is :cheetah => :not_prey
      some(prey) if prey.is_in_chase => :already_chased
      some(_) => if me.body.strength < 30 * percent { :too_tired } else { none }
    }
  }
}

pub fn Savanna.obey(edit self, tag: Tag, order: Order, edit events: List<Event>) {
  spec me = (old @animal(tag))
  claim if refusal_for(order, me, me.figure().sightings(old @figures()), old @rain)
      is some(reason) {
    fails Refusal(given) and given == reason
  } else {
    succeeds
  }

  claim if fails { identical(self, old self) and events == old events }
  claim is_fair_order(old self, old events, self, events)

  // No other animal carries out the order. One may see the leap, be chased, or be let go.
  claim @animals.size == old @animals.size
  claim every i, was in old @animals {
    now = @animals[i]
    was.tag == tag or match order {
      :leap(_) => now == Animal { ..was, memory: now.memory }
      :chase(prey) if succeeds and prey == was.tag => now == Animal { ..was, goal: :race(tag) }
      :stop =>
        now == was or (old @chases).any(chase => chase.involves(tag) and chase.involves(was.tag))
      else => now == was
    }
  }

  at = @index_of(tag)
  is_in_chase = @animals[at].is_in_chase()
  match order {
    :leap(wanted) => @leap(at, wanted, edit events)
    :chase(prey) => @begin_chase(tag, prey, edit events)
    :stop if is_in_chase and @animals[at].body.species is :cheetah => @give_up(tag, edit events)
    :stop | :go(_) if is_in_chase => fail Refusal.in_a_chase
    :swerve(_) | :pace(_) if not is_in_chase => fail Refusal.not_in_a_chase
    :stop => @set_goal(at, :rest, edit events)
    :go(place) => @set_goal(at, :travel(place), edit events)
    :swerve(side) => @swerve(at, side)
    :pace(pace) => {
      if @animals[at].body.species is not :cheetah { fail Refusal.not_a_cheetah }
      @animals[at].pace = pace
    }
    :graze => @graze(at, edit events)
    :fawn => @carry_fawn(at)
  }
}

fn Savanna.set_goal(edit self, at: Size, goal: Goal, edit events: List<Event>) {
  edit animal = @animals[at]
  lift_head(edit animal, edit events)
  animal.goal = goal
}

fn check_gazelle_is_free(animal: Animal) {
  if animal.body.species is not :gazelle { fail Refusal.not_a_gazelle }
  if animal.is_in_chase() { fail Refusal.in_a_chase }
  if animal.move is some(:leaping) { fail Refusal.in_the_air }
}

fn Savanna.carry_fawn(edit self, at: Size) {
  edit gazelle = @animals[at]
  check_gazelle_is_free(gazelle)
  if gazelle.body.fawn is not none { fail Refusal.has_a_fawn }
  if gazelle.body.peak < peak_for_fawn { fail Refusal.peak_too_low }
  gazelle.body.carry_fawn()
}

fn Savanna.leap(edit self, at: Size, wanted: Height, edit events: List<Event>) {
  claim is_fair_order(old self, old events, self, events)

  // The height that's told is exactly the one that was paid for, and all who are in sight remember
  // it.
  claim if succeeds {
    (was, now) = ((old @animals)[at], @animals[at])
    height = min(wanted, highest_leap(was.body.strength, was.body.speed))
    leapt = Event.leapt(now.figure(), height)
    (if was.is_grazing() {
      events == old events + [Event.lifted_head(was.tag), leapt]
    } else {
      events == old events + [leapt]
    })
      and now.body.strength == was.body.strength - 4 * height
      and every watcher in @animals {
        if is_in_sight(watcher.body.place, watcher.is_grazing(), was.body.place) {
          watcher.memory.holds(was.tag, height)
        }
      }
  }

  // Nobody whose head stays down learns of it from beyond 20 m.
  claim every i, watcher in @animals {
    if watcher.is_grazing() and not are_within(watcher.body.place, @animals[at].body.place, 2000) {
      watcher.memory == (old @animals)[i].memory
    }
  }

  edit gazelle = @animals[at]
  if gazelle.body.species is not :gazelle { fail Refusal.not_a_gazelle }
  if gazelle.move is some(:leaping) { fail Refusal.in_the_air }

  lift_head(edit gazelle, edit events)
  height = gazelle.body.leap(wanted)
  gazelle.move = :leaping
  leaper = gazelle.figure()
  for edit animal in @animals { animal.memory.witness(animal.figure(), leaper, height) }
  events.push(:leapt(leaper, height))
}

// A cheetah's swerve is a guess at its prey's, and only has to last until its reflexes catch up.
fn Savanna.swerve(edit self, at: Size, side: Side) {
  edit animal = @animals[at]
  if animal.move is some(:leaping) { fail Refusal.in_the_air }
  is_prey = animal.body.species is :gazelle
  animal.move = :swerving(side, if is_prey { 2 } else { 1 })
  if is_prey { @chases[@index_of_chase(animal.tag)].note_swerve(side) }
}

// ## Time

pub fn Savanna.run_beat(edit self, edit events: List<Event>) {
  claim all_ran(old @animals, @animals, 5, 1) and leaps_in(events) == leaps_in(old events)
  claim only_the_caught_are_gone(old @animals, @animals, events) and keeps_all(old events, events)
  claim all_went_on(old @chases, @chases, events, 5)
  claim all_grazed_fairly(old @animals, @animals, old @rain)
  claim @beats == old @beats + 1

  // The count goes up first, so that a catch has the same beat as going home at its end.
  @beats += 1
  @free_old_tags()

  for done in 0..steps_per_beat {
    invariant all_ran(old @animals, @animals, done, 0) and leaps_in(events) == leaps_in(old events)

    invariant only_the_caught_are_gone(old @animals, @animals, events)
      and keeps_all(old events, events)
    invariant all_went_on(old @chases, @chases, events, done)
    invariant all_ate_nothing(old @animals, @animals) and @rain == old @rain

    @run_step(edit events)
  }

  @age_and_feed(edit events)
  @advance_rain(edit events)
}

fn Savanna.age_and_feed(edit self, edit events: List<Event>) {
  claim leaps_in(events) == leaps_in(old events) and keeps_all(old events, events)
  claim @animals.size == old @animals.size
  claim every i, was in old @animals {
    now = @animals[i]
    learned_nothing(was, now)
      and is_no_better(was.body, now.body)
      and now.body.age == was.body.age + 1
      and has_grazed_fairly(was, now, old @rain)
  }

  for edit animal in @animals {
    animal.pass_beat()
    animal.body.pass_beat()
    chew(edit animal, @rain, edit events)
  }
}

fn Savanna.run_step(edit self, edit events: List<Event>) {
  claim all_stepped(old @animals, @animals) and leaps_in(events) == leaps_in(old events)
  claim only_the_caught_are_gone(old @animals, @animals, events) and keeps_all(old events, events)
  claim all_went_on(old @chases, @chases, events, 1)
  claim all_ate_nothing(old @animals, @animals) and @rain == old @rain

  efforts = @animals.map(animal => @effort_of(animal))
  move_everyone(edit @animals, efforts)

  // Catches are judged only once everyone has moved, so that they compare places at one moment.
  @advance_chases(edit events)
  for edit animal in @animals {
    if animal.goal is :travel(place) and reflexes.has_arrived(animal.body, place) {
      animal.goal = :rest
      events.push(:reached_goal(animal.tag))
    }
  }
}

fn Savanna.effort_of(self, animal: Animal) -> Effort {
  match (animal.move, animal.goal) {
    (some(:leaping), _) => reflexes.fly(animal.body)
    (some(:swerving(side, _)), _) => reflexes.swerve(animal.body, side)
    (none, :rest) => reflexes.stand()
    (none, :graze(_)) => reflexes.graze()
    (none, :travel(place)) => reflexes.trot_toward(animal.body, place)
    (none, :race(rival)) => match animal.body.species {
      :gazelle => reflexes.flee(animal.body, @animal(rival).body.place)
      :cheetah => reflexes.pursue(animal.body, @chases[@index_of_chase(animal.tag)], animal.pace)
    }
  }
}

fn move_everyone(edit animals: [Animal], efforts: [Effort]) {
  require efforts.size == animals.size

  // Whatever it tries, each animal takes one step that its condition and speed allow.
  claim every i in 0..animals.size { is_fair_step((old animals)[i].body, animals[i].body) }
  claim every i in 0..animals.size {
    identical(animals[i], Animal { ..(old animals)[i], body: animals[i].body })
  }

  for i in 0..animals.size { animals[i].body.step(efforts[i]) }
}
