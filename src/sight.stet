// What one animal can know of another. Players and the computer's animals get the same view.
import server/store
import ./body { Body, Height, Species, Speed }
import ./plain { are_within, Heading, meter, Point }
import ./player { Name }
import ./rain { Rain }

pub const sight_range = 100 * meter
const grazing_sight_range = 20 * meter
const beats_remembered = 90

// The number that players call an animal by.
pub type Tag = Int

// All that shows from outside. An animal's strength and peak must never be added here.
pub data Figure {
  tag: Tag,
  player: Name?,
  species: Species,
  place: Point,
  heading: Heading,
  speed: Speed,
  is_in_chase: Bool,
  is_grazing: Bool = false,
}

pub fn Figure.new(
  tag: Tag,
  player: Name?,
  body: Body,
  is_in_chase: Bool,
  is_grazing: Bool = false,
) -> Figure {
  Figure {
    tag,
    player,
    species: body.species,
    place: body.place,
    heading: body.heading,
    speed: body.speed,
    is_in_chase,
    is_grazing,
  }
}

pub spec fn is_in_sight(from: Point, is_grazing: Bool, place: Point) -> Bool {
  are_within(from, place, 100 * meter) and (not is_grazing or are_within(from, place, 20 * meter))
}

pub fn Figure.can_see(self, place: Point) -> Bool {
  claim result == is_in_sight(@place, @is_grazing, place)

  @place.is_within(if @is_grazing { grazing_sight_range } else { sight_range }, place)
}

// The other animals that this one can see.
pub fn Figure.sightings(self, everyone: [Figure]) -> List<Figure> {
  claim every seen in result {
    everyone.has(seen) and seen.tag != @tag and is_in_sight(@place, @is_grazing, seen.place)
  }

  claim every other in everyone {
    if other.tag != @tag and is_in_sight(@place, @is_grazing, other.place) { result.has(other) }
  }

  everyone.filter(other => other.tag != @tag and @can_see(other.place))
}

pub data Leap { tag: Tag, height: Height, beats_ago: Int = 0 }

// The latest leap that an animal saw each gazelle make, including its own.
pub type Memory { pub readonly leaps: List<Leap> = [] }

pub Memory is store.Row

pub fn Memory.new() -> Memory { Memory {} }

pub spec fn Memory.holds(self, tag: Tag, height: Height) -> Bool {
  any leap in @leaps { leap.tag == tag and leap.height == height }
}

pub fn Memory.witness(edit self, watcher: Figure, leaper: Figure, height: Height) {
  // A leap is remembered as it was, and only by those who were near enough to see it.
  spec is_seen = is_in_sight(watcher.place, watcher.is_grazing, leaper.place)
  claim if is_seen { @leaps.has(Leap { tag: leaper.tag, height }) } else { @leaps == old @leaps }
  claim every leap in @leaps {
    (old @leaps).has(leap) or leap == Leap { tag: leaper.tag, height }
  }

  // A leap that's seen replaces that gazelle's last, in both height and age.
  claim if is_seen {
    @leap_of(leaper.tag) == Leap { tag: leaper.tag, height, beats_ago: 0 }
  }

  if not watcher.can_see(leaper.place) { return }
  @forget(leaper.tag)
  @leaps.push(Leap { tag: leaper.tag, height })
}

pub fn Memory.forget(edit self, tag: Tag) { @leaps.retain(leap => leap.tag != tag) }

pub fn Memory.pass_beat(edit self) {
  claim every leap in @leaps { (old self).holds(leap.tag, leap.height) }

  // Each leap keeps its height, and gets just one beat older.
  claim every leap in @leaps {
    any was in old @leaps {
      was.tag == leap.tag and was.height == leap.height and leap.beats_ago == was.beats_ago + 1
    }
  }

  for edit leap in @leaps { leap.beats_ago += 1 }
  @leaps.retain(leap => leap.beats_ago <= beats_remembered)
}

pub fn Memory.leap_of(self, tag: Tag) -> Leap? { @leaps.first_where(leap => leap.tag == tag) }

// All that an animal has to decide by: its own body, and what it sees and has seen.
pub data View {
  me: Figure,
  body: Body,
  is_swerving: Bool,
  memory: Memory,
  others: List<Figure>,
  rival: Figure?,  // The other animal, in a chase.
  rain: Rain,
}

pub fn View.distance_to(self, other: Figure) -> Int { @me.place.distance_to(other.place) }

pub fn View.find(self, tag: Tag) -> Figure? { @others.first_where(other => other.tag == tag) }

pub fn View.nearest(self, species: Species) -> Figure? {
  @others.filter(other => other.species == species).min_by(other => @distance_to(other))
}
