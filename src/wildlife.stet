// The animals that the computer runs: keeping up their numbers, and asking each what it wants.
import random { Rng }
import server/store
import ./animal { Order }
import ./body { Body, full_strength, percent, Species }
import ./fairness { is_fair_order, is_newborn, keeps_tags }
import ./herd
import ./hunter { Plan }
import ./plain { meter, Pasture }
import ./savanna { Event, Savanna }
import ./sight { Tag, View }

const herd_size = 8
const hunter_count = 5

pub type Wildlife { homes: Map<Tag, Pasture> = Map(), plans: Map<Tag, Plan> = Map() }

pub Wildlife is store.Row

pub fn Wildlife.new() -> Wildlife { Wildlife {} }

// A gazelle starts among its herd, and a cheetah just within sight of it.
pub fn newcomer(species: Species, pasture: Pasture, edit rng: Rng) -> Body {
  claim is_newborn(result) and result.species == species

  heading = rng.below(plain.full_turn)
  match species {
    :gazelle =>
      Body(species, herd.spot_in(pasture, edit rng), heading, rng.between(65, 100) * percent)
    :cheetah => Body(species, pasture.place.moved(heading, -80 * meter), heading, 85 * percent)
  }
}

// Call this after each beat, so that the dead are forgotten before anyone acts again.
pub fn Wildlife.restock(edit self, edit savanna: Savanna, edit rng: Rng) {
  claim keeps_tags(old savanna, savanna)
  claim every now in savanna.animals {
    (old savanna.animals).has(now)
      or (now.player is none
        and (old savanna).last_use(now.tag) is none
        and now.memory.leaps.is_empty()
        and is_newborn(now.body))
  }

  @homes.retain((tag, _) => savanna.has(tag))
  is_first_day = @plans.is_empty()
  for pasture in Pasture.all {
    for _ in @homes.count((_, home) => home == pasture)..herd_size {
      if not is_first_day and not rng.chance(0.03) { continue }
      var gazelle = newcomer(:gazelle, pasture, edit rng)
      if is_first_day { gazelle.change_peak(-rng.below(35) * percent) }
      @homes[savanna.admit(none, gazelle)] = pasture
    }
  }

  for i in @plans.size..hunter_count {
    pasture = Pasture.all[i % Pasture.all.size]
    @plans[savanna.admit(none, newcomer(:cheetah, pasture, edit rng))] = Plan { pasture }
  }
}

// Where a new player starts. It's best if no hunter there is about to strike, so that there's time
// to look around, and then if a rested one is on its way.
pub fn Wildlife.starting_pasture(self, savanna: Savanna) -> Pasture {
  Pasture.all.min_by(pasture => {
    var longest_watch = 0, least_tired = full_strength
    for tag, plan in @plans {
      if plan.pasture != pasture { continue }
      hunter = savanna.animal(tag)
      longest_watch = max(longest_watch, plan.beats_watched)
      if not hunter.is_in_chase() {
        least_tired = min(least_tired, hunter.body.peak - hunter.body.strength)
      }
    }

    (longest_watch, least_tired)
  }) else panic("there's no pasture")
}

pub fn Wildlife.act(edit self, edit savanna: Savanna, edit rng: Rng, edit events: List<Event>) {
  claim is_fair_order(old savanna, old events, savanna, events)

  // Each animal decides from the view that the savanna gave it, and does just what it decided.
  claim before hunter.decide(seen, _, _) { last Savanna.view returned view and view == seen }
  claim before herd.decide(seen, _, _) { last Savanna.view returned view and view == seen }
  claim before Savanna.obey(_, tag, order, _) {
    (last hunter.decide(seen, _, _) returned wish and seen.me.tag == tag and wish == order)
      or (last herd.decide(seen, _, _) returned wish and seen.me.tag == tag and wish == order)
  }

  for tag, home in @homes {
    attempt(edit savanna, tag, herd.decide(view_of_wild(savanna, tag), home, edit rng), edit events)
  }

  for tag in @plans.keys() {
    order = hunter.decide(view_of_wild(savanna, tag), edit @plans[tag], edit rng)
    attempt(edit savanna, tag, order, edit events)
  }
}

// Tags are given out again, so one that was kept too long could have become a player's.
fn view_of_wild(savanna: Savanna, tag: Tag) -> View {
  require savanna.animal(tag).player is none

  savanna.view(tag)
}

pub fn attempt(edit savanna: Savanna, tag: Tag, order: Order?, edit events: List<Event>) {
  claim is_fair_order(old savanna, old events, savanna, events)

  // A refused order changes nothing, and the animal thinks again at the next beat.
  savanna.obey(tag, order else return, edit events) catch _ {}
}
