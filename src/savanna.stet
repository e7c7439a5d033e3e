// The animals on the plain, the orders that they obey, and the passing of time. The rules here are
// the same for players and for the computer.
import server/store
import ./animal { Animal, Order, Refusal }
import ./body { Body, Effort, Height, is_fair_step }
import ./plain { Point }
import ./player { Name }
import ./reflexes
import ./sight { Figure, Tag, View }

// Orders are given between beats. A beat is half a second of the animals' time.
pub const steps_per_beat = 5

const short_tags = 99

pub type Event = leapt(leaper: Figure, height: Height) | reached_goal(Tag)

pub type Savanna {
  pub readonly beats: Int = 0,
  pub readonly animals: List<Animal> = [],
  last_tag: Tag = 0,
}

pub Savanna is store.Row

pub fn Savanna.new() -> Savanna { Savanna {} }

pub fn Savanna.has(self, tag: Tag) -> Bool { @animals.any(animal => animal.tag == tag) }

fn Savanna.index_of(self, tag: Tag) -> Size {
  @animals.find_where(animal => animal.tag == tag) else panic("no animal has that tag")
}

pub fn Savanna.animal(self, tag: Tag) -> read Animal { @animals[@index_of(tag)] }

pub fn Savanna.view(self, tag: Tag) -> View {
  animal = @animal(tag)
  me = animal.figure()
  others = me.sightings(@animals.map(each => each.figure()))
  View { me, body: animal.body, memory: animal.memory, others, rival: none }
}

// ## Coming and going

pub fn Savanna.admit(edit self, player: Name?, body: Body) -> Tag {
  tag = @free_tag()
  @last_tag = tag
  @animals.push(Animal { tag, player, body })
  tag
}

// Tags are kept short to type, and taken in turn so that one isn't reused at once.
fn Savanna.free_tag(self) -> Tag {
  for ahead in 0..short_tags {
    tag = (@last_tag + ahead) % short_tags + 1
    if not @has(tag) { return tag }
  }

  var tag = short_tags + 1
  while @has(tag) { tag += 1 }
  tag
}

// Takes an animal off the plain, and returns its body.
pub fn Savanna.release(edit self, tag: Tag) -> Body {
  leaver = @animals.remove(@index_of(tag))
  for edit animal in @animals { animal.memory.forget(tag) }
  leaver.body
}

// ## Orders

pub fn Savanna.obey(edit self, tag: Tag, order: Order, edit events: List<Event>) {
  at = @index_of(tag)
  match order {
    :stop => @animals[at].goal = :rest
    :go(place) => @animals[at].goal = :travel(place)
    :leap(wanted) => @leap(at, wanted, edit events)
    :swerve(_) | :chase(_) | :pace(_) => fail Refusal.not_in_a_chase
  }
}

fn Savanna.leap(edit self, at: Size, wanted: Height, edit events: List<Event>) {
  edit gazelle = @animals[at]
  if gazelle.body.species is not :gazelle { fail Refusal.not_a_gazelle }
  if gazelle.move is some(:leaping) { fail Refusal.in_the_air }

  height = gazelle.body.leap(wanted)
  gazelle.move = :leaping
  leaper = gazelle.figure()
  for edit animal in @animals { animal.memory.witness(animal.figure(), leaper, height) }
  events.push(:leapt(leaper, height))
}

// ## Time

pub fn Savanna.run_beat(edit self, edit events: List<Event>) {
  for _ in 0..steps_per_beat { @run_step(edit events) }

  @beats += 1
  for edit animal in @animals { animal.pass_beat() }
}

fn Savanna.run_step(edit self, edit events: List<Event>) {
  efforts = @animals.map(animal => @effort_of(animal))
  move_everyone(edit @animals, efforts)
  for edit animal in @animals {
    if animal.goal is :travel(place) and reflexes.has_arrived(animal.body, place) {
      animal.goal = :rest
      events.push(:reached_goal(animal.tag))
    }
  }
}

fn Savanna.effort_of(self, animal: Animal) -> Effort {
  match (animal.move, animal.goal) {
    (some(:leaping), _) => reflexes.fly(animal.body)
    (_, :travel(place)) => reflexes.trot_toward(animal.body, place)
    else => reflexes.stand()
  }
}

fn move_everyone(edit animals: [Animal], efforts: [Effort]) {
  require efforts.size == animals.size

  // Whatever it tries, each animal takes one step that its condition and speed allow.
  claim every i in 0..animals.size { is_fair_step((old animals)[i].body, animals[i].body) }

  for i in 0..animals.size { animals[i].body.step(efforts[i]) }
}
