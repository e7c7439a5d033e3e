// What a gazelle is told of the cheetahs around her.
import ./describe { way_to }
import ./plain { meter }
import ./sight { Figure, View }
import ./words { title }

const watching_distance = 65 * meter
const creeping_distance = 38 * meter

// `was` and `view` are from either side of a beat that left her out of any chase.
pub fn for_gazelle(was: View, view: View) -> List<Text> {
  view.others.filter_map(other => warning(was, view, other))
}

fn warning(was: View, view: View, other: Figure) -> Text? {
  if other.species is not :cheetah or other.is_in_chase { return none }
  if has_come_within(was, view, other, creeping_distance) {
    "{title(other)} is creeping close, {way_to(view, other.place)}."
  } else if has_come_within(was, view, other, watching_distance) {
    "{title(other)} is watching, {way_to(view, other.place)}. {describe.condition(view)}"
  } else {
    none
  }
}

// There are no warnings while either animal is in a chase, so one that ends it close by counts as
// having just come.
fn has_come_within(was: View, view: View, other: Figure, distance: Int) -> Bool {
  was_warned = was.find(other.tag) is some(earlier)
    and was.distance_to(earlier) <= distance
    and not (was.me.is_in_chase or earlier.is_in_chase)
  view.distance_to(other) <= distance and not was_warned
}
