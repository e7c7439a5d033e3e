// The line that each player in a chase is told after every beat.
import ./chase
import ./plain { degree, meter, turn_between }
import ./pursuer
import ./sight { Figure, View }
import ./words { km_per_hour, meters, percentage }

const heels_distance = 5 * meter
const pouncing_distance = 8 * meter
const bar_width = 16

// The rival's speed is left out, since flat out it would give its strength away.
pub fn line(was: View, view: View, rival: Figure) -> Text {
  gap = view.distance_to(rival)
  bar = "C{"-".repeat(min(gap / chase.reach, bar_width))}G".pad_start(bar_width + 2)
  speed = "you {km_per_hour(view.me.speed)}"
  turn = if was.rival is some(earlier) { turn_between(earlier.heading, rival.heading) } else { 0 }
  cue = match view.me.species {
    :gazelle if pursuer.is_on_heels(view, rival, heels_distance) =>
      "  ON YOUR HEELS{flank(view, rival)}!"
    :cheetah if turn.abs() >= 15 * degree => "  it cuts {if turn < 0 { "left" } else { "right" }}"
    :cheetah if gap <= pouncing_distance => "  ALMOST!"
    else => ""
  }

  "{bar} {meters(gap).pad_start(5)}  {percentage(view.body.strength).pad_start(4)}  {speed}{cue}"
}

fn flank(view: View, hunter: Figure) -> Text {
  if pursuer.side_of(view, hunter) is some(side) { ", {side.name}" } else { "" }
}
