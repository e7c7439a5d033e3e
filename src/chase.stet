// One pursuit, step by step, and how it ends. Only this module can say that a gazelle was caught.
import server/store
import ./body { Body, percent, Speed, steps_per_second }
import ./plain { are_within, Heading, meter, Point, turn_between }
import ./sight { Figure, sight_range, Tag }

pub const reach = 150  // How far a paw reaches, in centimeters.
pub const max_steps = 20 * steps_per_second
pub const swerve_steps = 10
const spent_strength = 10 * percent

pub table Side | sign: Int {
  left         | -1
  right        | 1
}

// Where one animal was, and how it was moving.
pub data Print { place: Point, heading: Heading, speed: Speed }

fn Print.of_figure(figure: Figure) -> Print {
  Print { place: figure.place, heading: figure.heading, speed: figure.speed }
}

fn Print.of_body(body: Body) -> Print {
  Print { place: body.place, heading: body.heading, speed: body.speed }
}

// Both animals at one moment.
pub data Fix { hunter: Print, prey: Print }

pub fn Fix.gap(self) -> Int { @hunter.place.distance_to(@prey.place) }

// A swerve by the gazelle, which began at the fix with the index `step`.
pub data Swerve { step: Size, side: Side }

// In the step after the swerve began, the gazelle turned to that side.
pub spec fn was_made(swerve: Swerve, fixes: [Fix]) -> Bool {
  if swerve.step + 1 >= fixes.size { return false }
  (before, after) = (fixes[swerve.step].prey, fixes[swerve.step + 1].prey)
  clockwise = (after.heading - before.heading).floor_mod(3600)
  if swerve.side is :right { 0 < clockwise < 1800 } else { clockwise >= 1800 }
}

// A pursuit that's still going. It has a fix for its start, and one for each step since.
pub type Chase {
  pub readonly hunter: Figure,
  pub readonly prey: Figure,
  pub readonly fixes: List<Fix>,
  pub readonly swerves_ordered: List<Swerve> = [],  // A leap or the end may come in the way of one.
}
  // No chase is still going after 20 seconds.
  claim 1 <= @fixes.size <= 200

pub Chase is store.Row { swerves_ordered as "swerves" }

pub type Ending = caught | spent | overheated | lost_sight | gave_up

// A pursuit that has ended. Its figures are the animals as they were when it began.
pub type Track {
  pub readonly hunter: Figure,
  pub readonly prey: Figure,
  pub readonly fixes: List<Fix>,
  pub readonly swerves_made: List<Swerve>,
  pub readonly ending: Ending,
  swerves_ordered: List<Swerve>,  // These include the orders that only held a swerve.
}
  claim @fixes.size >= 1
  // No track shows a catch unless it ends with both animals in the same place.
  claim if @ending is :caught {
    last = @fixes[@fixes.size - 1]
    are_within(last.hunter.place, last.prey.place, 150)
  }
  // No track has a swerve that the gazelle didn't make.
  claim every swerve in @swerves_made { was_made(swerve, @fixes) }

pub fn Track.involves(self, tag: Tag) -> Bool { @hunter.tag == tag or @prey.tag == tag }

// How many steps the chase took, which is also the index of its last fix.
pub fn Track.steps(self) -> Size { @fixes.size - 1 }

pub fn Track.last_fix(self) -> Fix { @fixes[@steps()] }

// ## From start to end

pub type Progress = going(Chase) | ended(Track)

pub fn Chase.new(hunter: Figure, prey: Figure) -> Chase {
  start = Fix { hunter: Print.of_figure(hunter), prey: Print.of_figure(prey) }
  Chase { hunter, prey, fixes: [start] }
}

pub fn Chase.involves(self, tag: Tag) -> Bool { @hunter.tag == tag or @prey.tag == tag }

pub fn Chase.steps(self) -> Size { @fixes.size - 1 }

pub fn Chase.latest(self) -> Fix { @fixes[@steps()] }

// Call this once both animals have taken the same step.
pub fn Chase.advance(take self, hunter: Body, prey: Body) -> Progress {
  // A gazelle is caught if it's within reach, and never otherwise.
  claim (result is :ended(track) and track.ending is :caught)
    == are_within(hunter.place, prey.place, 150)
  claim if result is :going(chase) { chase.fixes.size == (old self).fixes.size + 1 }
  claim if result is :going(_) { are_within(hunter.place, prey.place, 100 * meter) }
  claim if result is :ended(track) { track.hunter == old @hunter and track.prey == old @prey }

  // Each step adds a fix of the two bodies as they are, and no earlier fix is changed.
  claim {
    fix = Fix {
      hunter: Print { place: hunter.place, heading: hunter.heading, speed: hunter.speed },
      prey: Print { place: prey.place, heading: prey.heading, speed: prey.speed },
    }

    match result {
      :going(chase) => chase.fixes == (old self).fixes + [fix]
      :ended(track) => track.fixes == (old self).fixes + [fix]
    }
  }

  fix = Fix { hunter: Print.of_body(hunter), prey: Print.of_body(prey) }
  if ending_after(@steps() + 1, hunter, prey) is some(ending) {
    return :ended(@track(@fixes + [fix], ending))
  }

  @fixes.push(fix)
  :going(self)
}

fn ending_after(steps: Int, hunter: Body, prey: Body) -> Ending? {
  if hunter.place.is_within(reach, prey.place) { return :caught }
  if hunter.strength <= spent_strength { return :spent }
  if steps >= max_steps { return :overheated }
  if not hunter.place.is_within(sight_range, prey.place) { return :lost_sight }
  none
}

pub fn Chase.give_up(self) -> Track {
  claim result.ending is :gave_up and result.fixes == @fixes

  @track(@fixes, :gave_up)
}

fn Chase.track(self, take fixes: List<Fix>, ending: Ending) -> Track {
  proved require fixes.last() is some(end)
    and if ending is :caught { are_within(end.hunter.place, end.prey.place, 150) }

  swerves_made = find_swerves_made(@swerves_ordered, fixes)
  Track {
    hunter: @hunter,
    prey: @prey,
    fixes,
    swerves_made,
    ending,
    swerves_ordered: @swerves_ordered,
  }
}

// ## Swerves

// This replaces any other swerve that was ordered since the latest step.
pub fn Chase.note_swerve(edit self, side: Side) {
  step = @steps()
  @swerves_ordered.retain(earlier => earlier.step != step)
  @swerves_ordered.push(Swerve { step, side })
}

// An order to the same side during a swerve only holds that swerve for longer.
fn Swerve.is_held_by(self, later: Swerve) -> Bool {
  later.side == @side and 0 < later.step - @step < swerve_steps
}

fn find_swerves_made(ordered: [Swerve], fixes: [Fix]) -> List<Swerve> {
  claim every swerve in result { ordered.has(swerve) and was_made(swerve, fixes) }
  claim every swerve in ordered {
    if was_made(swerve, fixes) {
      result.has(swerve)
        or ordered.any(earlier => was_made(earlier, fixes) and earlier.is_held_by(swerve))
    }
  }

  made = ordered.filter(swerve => prey_turns(fixes, swerve.step, swerve.side))
  made.filter(swerve => not made.any(earlier => earlier.is_held_by(swerve)))
}

// Whether the gazelle turned to that side in the step after this fix.
fn prey_turns(fixes: [Fix], step: Size, side: Side) -> Bool {
  next = fixes.get(step + 1) else return false
  turn_between(fixes[step].prey.heading, next.prey.heading).sign() == side.sign
}

// How many steps a swerve went on for. Later orders may hold it, and a leap cuts it short.
pub fn Track.duration_of(self, swerve: Swerve) -> Size {
  var end = swerve.step + 1
  while prey_turns(@fixes, end, swerve.side)
      and @swerves_ordered.any(order => order.step <= end < order.step + swerve_steps)
      and not @swerves_made.any(next => next.step == end) {
    end += 1
  }

  end - swerve.step
}
