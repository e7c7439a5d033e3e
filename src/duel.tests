// Runs one chase on an empty plain, for the tests of other modules.
import ./body { Body, percent }
import ./chase { Chase, Side, Track }
import ./plain { meter, Point, turn_between }
import ./reflexes { Pace }
import ./sight { Figure }

// The gazelle swerves for a second each time that the gap closes to `swerve_gap` centimeters:
// first to the left, and after that back across the hunter's path.
pub data Duel {
  gazelle_percent: Int,
  swerve_gap: Int = 0,
  pace: Pace = :sprint,
  head_start: Int = 30 * meter,
  start: Point = Point { east: 10_000, north: 10_000 },
  heading: plain.Heading = 900,
}

pub fn Duel.run(self) -> Track {
  var hunter = Body(:cheetah, @start, @heading, 90 * percent)
  var prey =
    Body(:gazelle, @start.moved(@heading, @head_start), @heading, @gazelle_percent * percent)
  var pursuit = Chase(Figure(1, none, hunter, true), Figure(2, "ann", prey, true))
  var side = Side.left, swerving = 0, gap_before = 0
  loop {
    gap = pursuit.latest().gap()
    if swerving == 0 and gap <= @swerve_gap < gap_before {
      if not pursuit.swerves.is_empty() {
        side = if turn_between(prey.heading, prey.place.bearing_to(hunter.place)) < 0 {
          :left
        } else {
          :right
        }
      }

      pursuit.note_swerve(side)
      swerving = 10
    }

    prey.step(
      if swerving > 0 { reflexes.swerve(prey, side) } else { reflexes.flee(prey, hunter.place) }
    )
    hunter.step(reflexes.pursue(hunter, pursuit, @pace))
    swerving = max(swerving - 1, 0)
    gap_before = gap
    match pursuit.advance(hunter, prey) {
      :going(longer) => pursuit = longer
      :ended(track) => return track
    }
  }
}
