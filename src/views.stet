// What each animal on the plain knows of the others.
part of savanna

pub fn Savanna.view(self, tag: Tag) -> View {
  // A view has the animal's own body and memory, and of the others only figures that are in sight.
  claim result.body == @animal(tag).body and result.memory == @animal(tag).memory
  claim every other in result.others {
    is_in_sight(result.body.place, @animal(tag).is_grazing(), other.place)
      and other == @animal(other.tag).figure()
  }

  // Each speed in it is the one that the animal really has.
  claim result.me.speed == @animal(tag).body.speed
  claim every other in result.others { other.speed == @animal(other.tag).body.speed }

  // Its rival is one of those, and is the animal that it's in a chase with.
  claim (result.rival is none) == not @animal(tag).is_in_chase()
  claim if result.rival is some(rival) {
    result.others.has(rival) and @animal(tag).goal == Goal.race(rival.tag)
  }

  view_from(@animal(tag), @figures(), @rain)
}

pub fn Savanna.figures(self) -> List<Figure> { @animals.map(animal => animal.figure()) }

fn view_from(animal: Animal, everyone: [Figure], rain: Rain) -> View {
  me = animal.figure()
  others = me.sightings(everyone)
  rival: Figure? = if animal.goal is :race(other) {
    others.first_where(each => each.tag == other) else panic("a chase ends when sight is lost")
  } else {
    none
  }

  is_swerving = animal.move is some(:swerving(_, _))
  View { me, body: animal.body, is_swerving, memory: animal.memory, others, rival, rain }
}

// Returns the other animal with this tag, if the viewer can see it.
fn Savanna.sighting(self, viewer: Figure, tag: Tag) -> Figure? {
  claim if result is some(seen) { viewer.sightings(@figures()).has(seen) and seen.tag == tag }

  other = try @animals.first_where(animal => animal.tag == tag)
  if tag != viewer.tag and viewer.can_see(other.body.place) { other.figure() } else { none }
}
