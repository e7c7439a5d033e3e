// One pursuit, step by step, and how it ends. Only this module can say that a gazelle was caught.
import server/store
import ./body { Body, percent, Speed, steps_per_second }
import ./plain { are_within, Heading, meter, Point, turn_between }
import ./sight { Figure, sight_range, Tag }

pub const reach = 150  // How far a paw reaches, in centimeters.
pub const max_steps = 20 * steps_per_second
pub const swerve_steps = 10
const spent_strength = 10 * percent

pub table Side | sign: Int {
  left         | -1
  right        | 1
}

// Where one animal was, and how it was moving.
pub data Print { place: Point, heading: Heading, speed: Speed }

// Both animals at one moment.
pub data Fix { hunter: Print, prey: Print }

pub fn Fix.gap(self) -> Int { @hunter.place.distance_to(@prey.place) }

fn print_of(figure: Figure) -> Print {
  Print { place: figure.place, heading: figure.heading, speed: figure.speed }
}

// A swerve by the gazelle, which began at the fix with the index `step`.
pub data Swerve { step: Size, side: Side }

// In the step after the swerve began, the gazelle turned to that side.
pub spec fn was_made(swerve: Swerve, fixes: [Fix]) -> Bool {
  if swerve.step + 1 >= fixes.size { return false }
  (before, after) = (fixes[swerve.step].prey, fixes[swerve.step + 1].prey)
  clockwise = (after.heading - before.heading).floor_mod(3600)
  if swerve.side is :right { 0 < clockwise < 1800 } else { clockwise >= 1800 }
}

// A pursuit that's still going. It has a fix for its start, and one for each step since. Its
// swerves are those that were ordered, and a leap or the end of the chase may have come in the way
// of one.
pub type Chase {
  pub readonly hunter: Figure,
  pub readonly prey: Figure,
  pub readonly fixes: List<Fix>,
  pub readonly swerves: List<Swerve> = [],
}
  // No chase is still going after 20 seconds.
  claim 1 <= @fixes.size <= 200

pub Chase is store.Row

pub type Ending = caught | spent | overheated | lost_sight | gave_up

// A pursuit that has ended. Its figures are the animals as they were when it began.
pub type Track {
  pub readonly hunter: Figure,
  pub readonly prey: Figure,
  pub readonly fixes: List<Fix>,
  pub readonly swerves: List<Swerve>,
  pub readonly ending: Ending,
  orders: List<Swerve>,  // Every order to swerve, including those that only held one.
}
  claim @fixes.size >= 1
  // No track shows a catch unless it ends with both animals in the same place.
  claim if @ending is :caught {
    last = @fixes[@fixes.size - 1]
    are_within(last.hunter.place, last.prey.place, 150)
  }
  // No track has a swerve that the gazelle didn't make.
  claim every swerve in @swerves { was_made(swerve, @fixes) }

pub type Progress = going(Chase) | ended(Track)

pub fn Chase.new(hunter: Figure, prey: Figure) -> Chase {
  Chase { hunter, prey, fixes: [Fix { hunter: print_of(hunter), prey: print_of(prey) }] }
}

pub fn Chase.involves(self, tag: Tag) -> Bool { @hunter.tag == tag or @prey.tag == tag }

pub fn Chase.latest(self) -> Fix { @fixes[@fixes.size - 1] }

// This replaces any other swerve that was ordered since the latest step.
pub fn Chase.note_swerve(edit self, side: Side) {
  step = @fixes.size - 1
  @swerves.retain(earlier => earlier.step != step)
  @swerves.push(Swerve { step, side })
}

// An order to the same side during a swerve only holds that swerve for longer.
fn Swerve.is_held_by(self, later: Swerve) -> Bool {
  later.side == @side and 0 < later.step - @step < swerve_steps
}

fn swerves_made(ordered: [Swerve], fixes: [Fix]) -> List<Swerve> {
  claim every swerve in result { ordered.has(swerve) and was_made(swerve, fixes) }
  claim every swerve in ordered {
    if was_made(swerve, fixes) {
      result.has(swerve)
        or ordered.any(earlier => was_made(earlier, fixes) and earlier.is_held_by(swerve))
    }
  }

  made = ordered.filter(swerve => prey_turns(fixes, swerve.step, swerve.side))
  made.filter(swerve => not made.any(earlier => earlier.is_held_by(swerve)))
}

// Whether the gazelle turned to that side in the step after this fix.
fn prey_turns(fixes: [Fix], step: Size, side: Side) -> Bool {
  next = fixes.get(step + 1) else return false
  turn_between(fixes[step].prey.heading, next.prey.heading).sign() == side.sign
}

// How many steps a swerve went on for. Later orders may hold it, and a leap cuts it short.
pub fn Track.duration_of(self, swerve: Swerve) -> Size {
  var end = swerve.step + 1
  while prey_turns(@fixes, end, swerve.side)
      and @orders.any(order => order.step <= end < order.step + swerve_steps)
      and not @swerves.any(next => next.step == end) {
    end += 1
  }

  end - swerve.step
}

// Call this once both animals have taken the same step.
pub fn Chase.advance(take self, hunter: Body, prey: Body) -> Progress {
  // A gazelle is caught if it's within reach, and never otherwise.
  claim (result is :ended(track) and track.ending is :caught)
    == are_within(hunter.place, prey.place, 150)
  claim if result is :going(chase) { chase.fixes.size == (old self).fixes.size + 1 }
  claim if result is :going(_) { are_within(hunter.place, prey.place, 100 * meter) }
  claim if result is :ended(track) { track.hunter == old @hunter and track.prey == old @prey }

  // Each step adds a fix of the two bodies as they are, and no earlier fix is changed.
  claim {
    fix = Fix {
      hunter: Print { place: hunter.place, heading: hunter.heading, speed: hunter.speed },
      prey: Print { place: prey.place, heading: prey.heading, speed: prey.speed },
    }

    match result {
      :going(chase) => chase.fixes == (old self).fixes + [fix]
      :ended(track) => track.fixes == (old self).fixes + [fix]
    }
  }

  Chase { hunter: hunter_at_start, prey: prey_at_start, fixes: earlier, swerves } = take self
  var fixes = earlier
  fixes.push(Fix {
    hunter: Print { place: hunter.place, heading: hunter.heading, speed: hunter.speed },
    prey: Print { place: prey.place, heading: prey.heading, speed: prey.speed },
  })

  ending = ending_after(fixes.size - 1, hunter, prey)
    else return :going(Chase { hunter: hunter_at_start, prey: prey_at_start, fixes, swerves })

  made = swerves_made(swerves, fixes)
  :ended(Track {
    hunter: hunter_at_start,
    prey: prey_at_start,
    fixes,
    swerves: made,
    ending,
    orders: swerves,
  })
}

fn ending_after(steps: Int, hunter: Body, prey: Body) -> Ending? {
  if hunter.place.is_within(reach, prey.place) { return :caught }
  if hunter.strength <= spent_strength { return :spent }
  if steps >= max_steps { return :overheated }
  if not hunter.place.is_within(sight_range, prey.place) { return :lost_sight }
  none
}

pub fn Chase.give_up(self) -> Track {
  claim result.ending is :gave_up and result.fixes == @fixes

  swerves = swerves_made(@swerves, @fixes)
  Track { hunter: @hunter, prey: @prey, fixes: @fixes, swerves, ending: :gave_up, orders: @swerves }
}
