// The animals on the plain, and their coming and going. Each other kind of rule has its own part,
// and all of them are the same for players and for the computer.
part grazing, hunting, orders, passing, tags, views

import server/store
import ./animal { Animal, beats_per_mouthful, Goal, Order, Refusal }
import ./body {
  Body, Effort, Height, highest_leap, is_fair_step, is_no_better, peak_for_fawn, percent,
}
import ./chase { Chase, Side, Track }
import ./fairness {
  all_ate_nothing, all_grazed_fairly, has_grazed_fairly, all_only_forgot, all_ran, all_stayed,
  all_stepped, all_went_on, is_fair_order, keeps_all, keeps_tags, leaps_in, learned_nothing,
  only_the_caught_are_gone,
}
import ./plain { are_within, Pasture }
import ./player { Name }
import ./rain { Rain }
import ./reflexes
import ./sight { Figure, is_in_sight, Tag, View }

pub type Event =
  | leapt(leaper: Figure, height: Height)
  | reached_goal(Tag)
  | chase_began(hunter: Figure, prey: Figure)
  | chase_ended(Track)
  | lowered_head(Tag)
  | lifted_head(Tag)
  | ate(Tag)
  | rain_moved(Pasture)
  | ran_out_of_grass(Tag)  // It has just lifted its head, since it or the rain had moved on.

pub type Savanna {
  pub readonly beats: Int = 0,
  pub readonly animals: List<Animal> = [],
  pub readonly chases: List<Chase> = [],
  pub readonly rain: Rain = Rain {},
  last_tag: Tag = 0,
  retired: Map<Tag, Int> = Map(),  // Tags that can't be given yet, and the beat that each left in.
}
  // A tag stands for one animal.
  // allow(slow-guard): it's only tested on loading, and the plain holds a few hundred animals.
  claim every i in 0..@animals.size {
    every j in 0..i { @animals[i].tag != @animals[j].tag }
  }
  // Once a tag has stood for an animal, it counts as used for the next 60 beats.
  claim every method { keeps_tags(old self, self) }

pub Savanna is store.Row

pub fn Savanna.new() -> Savanna { Savanna {} }

pub fn Savanna.has(self, tag: Tag) -> Bool { @animals.any(animal => animal.tag == tag) }

fn Savanna.index_of(self, tag: Tag) -> Size {
  claim result < @animals.size and @animals[result].tag == tag

  @animals.find_where(animal => animal.tag == tag) else panic("no animal has that tag")
}

pub fn Savanna.animal(self, tag: Tag) -> read Animal { @animals[@index_of(tag)] }

pub fn Savanna.players(self) -> List<Name> { @animals.filter_map(animal => animal.player) }

// Returns none unless the player's animal is on the plain.
pub fn Savanna.tag_of(self, name: Name) -> Tag? {
  claim if result is some(tag) { @animal(tag).player == name }
  claim (result is none) == not @animals.any(animal => animal.player == name)

  @animals.first_where(animal => animal.player == name)?.tag
}

// ## Coming and going

pub fn Savanna.admit(edit self, player: Name?, body: Body, age_leaving_den: Size? = none) -> Tag {
  claim (old self).last_use(result) is none
  claim @animals == old @animals + [Animal { tag: result, player, body, age_leaving_den }]

  tag = @take_tag()
  @animals.push(Animal { tag, player, body, age_leaving_den })
  tag
}

// Takes an animal off the plain and returns its body, unless it has a chase to finish or get over.
pub fn Savanna.release(edit self, tag: Tag) -> Body? {
  // Nobody gets out of a chase by leaving, and leaving changes nobody's condition.
  claim if old @animal(tag).is_in_chase() { result is none }
  claim if result is some(body) { body == old @animal(tag).body } else { identical(self, old self) }
  claim all_only_forgot(old @animals, @animals)

  animal = @animal(tag)
  if animal.is_in_chase() or animal.winded_beats > 0 { return none }
  @remove(tag)
}

fn Savanna.remove(edit self, tag: Tag) -> Body {
  claim result == old @animal(tag).body
  claim all_only_forgot(old @animals, @animals)
  claim every was in old @animals { was.tag == tag or @has(was.tag) }
  claim @chases == old @chases

  at = @index_of(tag)
  @retire_tag(tag)
  leaver = @animals.remove(at)
  for edit animal in @animals { animal.memory.forget(tag) }
  leaver.body
}
