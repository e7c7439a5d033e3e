// How the computer plays a gazelle, from the same View that a player has.
import random { Rng }
import ./animal { Order }
import ./body { highest_leap }
import ./plain { meter, Pasture, Point }
import ./pursuer { is_on_heels, side_of }
import ./sight { Figure, View }

const showing_distance = 65 * meter
const flight_distance = 22 * meter
const last_chance = 5 * meter  // A swerve from closer than this is often too late.
const pasture_radius = 20 * meter
const beats_between_leaps = 26

// In centimeters. A lower leap would only draw attention, so it's usually not worth the strength.
const embarrassing_leap = 90

pub fn spot_in(pasture: Pasture, edit rng: Rng) -> Point {
  pasture.place.moved(rng.below(plain.full_turn), rng.below(pasture_radius))
}

pub fn decide(view: View, home: Pasture, edit rng: Rng) -> Order? {
  if view.rival is some(hunter) { return dodge(view, hunter, edit rng) }
  if view.nearest(:cheetah) is some(cheetah) {
    distance = view.distance_to(cheetah)
    if distance < flight_distance {
      return :go(view.me.place.moved(cheetah.place.bearing_to(view.me.place), 15 * meter))
    }

    if distance < showing_distance and not cheetah.is_in_chase and view.me.speed == 0 {
      return show_off(view, edit rng)
    }
  }

  has_strayed = not view.me.place.is_within(2 * pasture_radius, home.place)
  if view.me.speed == 0 and rng.chance(if has_strayed { 0.2 } else { 0.02 }) {
    return :go(spot_in(home, edit rng))
  }

  none
}

fn show_off(view: View, edit rng: Rng) -> Order? {
  if view.memory.leap_of(view.me.tag) is some(leap) and leap.beats_ago < beats_between_leaps {
    return none
  }

  best = highest_leap(view.body.strength, view.body.speed)
  if not rng.chance(if best < embarrassing_leap { 0.02 } else { 0.2 }) { return none }
  :leap(best * rng.between(90, 100) / 100)
}

// The computer's timing is fair, but not perfect.
pub fn dodge(view: View, hunter: Figure, edit rng: Rng) -> Order? {
  if not is_on_heels(view, hunter, last_chance + rng.between(-meter, 2 * meter)) { return none }

  // The best swerve cuts back across the hunter's path, which it doesn't always dare.
  if side_of(view, hunter) is some(side) and rng.chance(0.5) { return :swerve(side) }
  :swerve(if rng.chance(0.5) { :left } else { :right })
}
