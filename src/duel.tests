// Runs one chase on an empty plain, for the tests of other modules.
import ./animal { Order }
import ./body { Body, percent }
import ./chase { Chase, Side, Track }
import ./plain { meter, Point, turn_between }
import ./reflexes { Pace }
import ./savanna { Event, Savanna }
import ./sight { Figure }

// The gazelle swerves for a second each time that the gap closes to `swerve_gap` centimeters:
// first to the left, and after that back across the hunter's path.
pub data Duel {
  gazelle_percent: Int,
  swerve_gap: Int = 0,
  pace: Pace = :sprint,
  head_start: Int = 30 * meter,
  start: Point = Point { east: 10_000, north: 10_000 },
  heading: plain.Heading = 900,
}

pub fn Duel.run(self) -> Track {
  var hunter = Body(:cheetah, @start, @heading, 90 * percent)
  var prey =
    Body(:gazelle, @start.moved(@heading, @head_start), @heading, @gazelle_percent * percent)
  var pursuit = Chase(Figure(1, none, hunter, true), Figure(2, "ann", prey, true))
  var side = Side.left, swerving = 0, gap_before = 0
  loop {
    gap = pursuit.latest().gap()
    if swerving == 0 and gap <= @swerve_gap < gap_before {
      if not pursuit.swerves_ordered.is_empty() {
        side = if turn_between(prey.heading, prey.place.bearing_to(hunter.place)) < 0 {
          :left
        } else {
          :right
        }
      }

      pursuit.note_swerve(side)
      swerving = 10
    }

    prey.step(
      if swerving > 0 { reflexes.swerve(prey, side) } else { reflexes.flee(prey, hunter.place) }
    )
    hunter.step(reflexes.pursue(hunter, pursuit, @pace))
    swerving = max(swerving - 1, 0)
    gap_before = gap
    match pursuit.advance(hunter, prey) {
      :going(longer) => pursuit = longer
      :ended(track) => return track
    }
  }
}

// ## Chases that go by orders

pub fn spot(meters_east: Int) -> Point { Point { east: meters_east * meter, north: 0 } }

// A cheetah, with the tag 1, has just begun to chase the gazelle with the tag 2. Both face east.
pub fn chase_begun(gazelle_percent: Int, meters_apart: Int = 30) -> Savanna {
  var savanna = Savanna(), events = List<Event>()
  hunter = savanna.admit(none, Body(:cheetah, spot(0), 900, 80 * percent))
  prey = savanna.admit(none, Body(:gazelle, spot(meters_apart), 900, gazelle_percent * percent))
  savanna.obey(hunter, :chase(prey), edit events)
  savanna
}

pub type Dodge = left | right | leap
pub type Dodges = List<Dodge> where it.size <= 4
pub type DodgesByBeat = List<Dodges> where 1 <= it.size <= 8

// The gazelle gives these orders, a list for each beat. In the last, the cheetah gives up,
// unless it has caught the gazelle by then.
pub fn track_after(beats: [Dodges], gazelle_percent: Int = 80, meters_apart: Int = 70) -> Track {
  var savanna = chase_begun(gazelle_percent, meters_apart), events = List<Event>()
  for beat, dodges in beats {
    if beat > 0 { savanna.run_beat(edit events) }
    if savanna.chases.is_empty() { break }
    for dodge in dodges {
      order = if Side.from_name(dodge.name) is some(side) { Order.swerve(side) } else { :leap(10) }
      savanna.obey(2, order, edit events) catch :in_the_air {}
    }
  }

  savanna.obey(1, :stop, edit events)
  some(:chase_ended(track)) = events.last() else panic("the chase goes on")
  track
}
