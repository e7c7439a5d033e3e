// What a gazelle can make out of the cheetah that's after it.
import ./body { steps_per_second }
import ./chase { Side }
import ./plain { degree, turn_between }
import ./savanna { steps_per_beat }
import ./sight { Figure, View }

// Which side of a gazelle a hunter is on, or none if it's straight behind.
pub fn side_of(view: View, hunter: Figure) -> Side? {
  angle = turn_between(view.me.heading, view.me.place.bearing_to(hunter.place))
  if angle.abs() > 172 * degree { none } else if angle < 0 { :left } else { :right }
}

// Whether a hunter is coming straight for this gazelle, and will be within `margin` after another
// beat. One that has just overshot isn't, and a swerve then would only run back into it.
pub fn is_on_heels(view: View, hunter: Figure, margin: Int) -> Bool {
  off_course = turn_between(hunter.heading, hunter.place.bearing_to(view.me.place)).abs()
  closing = (hunter.speed - view.me.speed) * steps_per_beat / steps_per_second
  not view.is_swerving
    and closing > 0
    and off_course < 45 * degree
    and view.distance_to(hunter) - closing <= margin
}
