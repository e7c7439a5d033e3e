// How the computer plays a cheetah. It's given a View and never the savanna, so it knows no more
// than a player would in its place.
import random { Rng }
import ./animal { Order }
import ./body { percent }
import ./plain { meter, Pasture }
import ./sight { Figure, View }

const watching_distance = 45 * meter
const striking_distance = 32 * meter
const beats_to_watch = 20
const beats_of_patience = 50

// In centimeters. A gazelle that won't leap probably has something to hide.
const assumed_leap = 80
pub const daunting_leap = 150

pub data Plan { pasture: Pasture, beats_watched: Int = 0, is_wily: Bool = false }

fn leap_seen(view: View, gazelle: Figure) -> Int {
  view.memory.leap_of(gazelle.tag)?.height else assumed_leap
}

// A meter of head start is worth about a centimeter of leap.
fn difficulty(view: View, gazelle: Figure) -> Int {
  leap_seen(view, gazelle) + view.distance_to(gazelle) / meter
}

fn is_worth_chasing(view: View, other: Figure) -> Bool {
  other.species is :gazelle and not other.is_in_chase and leap_seen(view, other) < daunting_leap
}

pub fn choose_target(view: View) -> Figure? {
  claim (result is none) == not view.others.any(other => is_worth_chasing(view, other))
  claim if result is some(target) {
    view.others.has(target) and target.species is :gazelle and every other in view.others {
      if is_worth_chasing(view, other) { difficulty(view, target) <= difficulty(view, other) }
    }
  }

  // Showing off pays: a gazelle isn't picked while its leap of 150 cm is remembered.
  claim if result is some(target) and view.memory.leap_of(target.tag) is some(leap) {
    leap.height < 150
  }

  view.others
    .filter(other => is_worth_chasing(view, other))
    .min_by(other => difficulty(view, other))
}

pub fn decide(view: View, edit plan: Plan, edit rng: Rng) -> Order? {
  claim if result is some(:chase(tag)) { choose_target(view) is some(target) and target.tag == tag }

  if view.rival is some(prey) { return press_on(view, prey, plan.is_wily) }
  if view.body.strength < view.body.peak - 5 * percent { return :stop }

  has_herd_near =
    view.nearest(:gazelle) is some(gazelle) and view.distance_to(gazelle) <= watching_distance
  is_at_pasture = view.me.place.is_within(70 * meter, plan.pasture.place)
  if plan.beats_watched == 0 and not (is_at_pasture and (has_herd_near or view.me.speed == 0)) {
    return :go(plan.pasture.place)
  }

  plan.beats_watched += 1
  if plan.beats_watched <= beats_to_watch { return :stop }
  if plan.beats_watched <= beats_of_patience and choose_target(view) is some(target) {
    if view.distance_to(target) > striking_distance { return :go(target.place) }
    plan = Plan { pasture: plan.pasture.next(), is_wily: rng.chance(0.3) }
    return :chase(target.tag)
  }

  plan = Plan { pasture: plan.pasture.next() }
  :go(plan.pasture.place)
}

// A wily hunter eases off as it closes, ready for the swerve.
pub fn press_on(view: View, prey: Figure, is_wily: Bool) -> Order {
  claim result is not :chase(_)

  gap = view.distance_to(prey)
  is_hopeless = gap > 25 * meter and view.body.strength < 30 * percent
  if is_hopeless or leap_seen(view, prey) >= daunting_leap { return :stop }
  :pace(if is_wily and gap < 14 * meter { :ease } else { :sprint })
}
