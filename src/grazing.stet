// When a gazelle's head goes down and comes up, and the mouthfuls that it gets in between.
part of savanna

fn Savanna.graze(edit self, at: Size, edit events: List<Event>) {
  edit gazelle = @animals[at]
  check_gazelle_is_free(gazelle)
  if not @rain.is_green_at(gazelle.body.place) { fail Refusal.no_green_grass }
  if gazelle.is_grazing() { return }

  gazelle.goal = :graze(0)
  events.push(:lowered_head(gazelle.tag))
}

// Whatever the cause, this is how a head comes up, so the event is all that anyone needs to look
// for. A part-eaten mouthful is lost.
fn lift_head(edit animal: Animal, edit events: List<Event>) {
  if not animal.is_grazing() { return }
  animal.goal = :rest
  events.push(:lifted_head(animal.tag))
}

// ## As a beat ends

// A beat that was spent head down on green grass counts toward a mouthful.
fn chew(edit animal: Animal, rain: Rain, edit events: List<Event>) {
  :graze(chewed) = animal.goal else return
  if not rain.is_green_at(animal.body.place) { return }

  if chewed + 1 < beats_per_mouthful {
    animal.goal = :graze(chewed + 1)
  } else {
    animal.goal = :graze(0)
    animal.body.eat_mouthful()
    events.push(:ate(animal.tag))
  }
}

fn Savanna.advance_rain(edit self, edit events: List<Event>) {
  claim leaps_in(events) == leaps_in(old events) and keeps_all(old events, events)
  claim @animals.size == old @animals.size
  claim every i, was in old @animals {
    @animals[i] == was or @animals[i] == Animal { ..was, goal: :rest }
  }

  green = @rain.pasture
  @rain.pass_beat()
  if @rain.pasture != green { events.push(:rain_moved(@rain.pasture)) }
  for edit animal in @animals {
    if animal.is_grazing() and not @rain.is_green_at(animal.body.place) {
      lift_head(edit animal, edit events)
      events.push(:ran_out_of_grass(animal.tag))
    }
  }
}

// ## Players who come and go

// A gazelle whose player has left finishes no mouthful in the beat that takes it home. Its head
// stays down, so that beat is no rest either.
pub fn Savanna.drop_mouthfuls_of(edit self, absent: [Name]) {
  for edit animal in @animals {
    if animal.is_grazing() and animal.player is some(name) and absent.has(name) {
      animal.goal = :graze(0)
    }
  }
}

// A player comes back from a restart with their head up, even if no beat has sent their gazelle
// home yet. This happens between beats, so it's in nobody's news.
pub fn Savanna.lift_head_after_restart(edit self, name: Name) {
  tag = @tag_of(name) else return
  var untold = List<Event>()
  lift_head(edit @animals[@index_of(tag)], edit untold)
}
