// How an animal steers from step to step, between the orders that it gets once a beat.
import ./body { Body, Effort, steps_per_second }
import ./chase { Chase, Print, Side }
import ./plain { degree, half_turn, meter, Point, turn_between }

// A hunter acts on what its prey was doing this many steps ago, which is why a swerve can work.
const reaction_steps = 3
const max_lead_steps = 7

const easing_margin = 350    // How much faster than its prey a hunter runs when it eases off.
const wheeling_speed = 1100  // What a hunter that has overshot brakes to, so that it can turn.

pub type Pace = sprint | ease

pub fn stand() -> Effort { Effort { turn: 0, speed: 0 } }

pub fn graze() -> Effort { Effort { ..stand(), is_grazing: true } }

// An animal in the air can't push against anything.
pub fn fly(body: Body) -> Effort { Effort { turn: 0, speed: body.speed } }

// A weak animal's turning circle has a radius of up to 9 m at a trot, so it slows down for a place
// that's close beside it. Otherwise it could circle that for good.
pub fn trot_toward(body: Body, place: Point) -> Effort {
  turn = turn_to(body, place)
  is_close_beside = turn.abs() > 45 * degree and body.place.is_within(10 * meter, place)
  Effort { turn, speed: if is_close_beside { body.species.trot / 2 } else { body.species.trot } }
}

// It takes about this far to stop from a trot.
pub fn has_arrived(body: Body, place: Point) -> Bool { body.place.is_within(4 * meter, place) }

pub fn swerve(body: Body, side: Side) -> Effort {
  Effort { turn: side.sign * half_turn, speed: body.top_speed() * 85 / 100 }
}

// A gazelle runs away from a distant hunter. Once that's close, it holds its line unless it's being
// headed off, so any turn that matters is a swerve that it chose.
pub fn flee(body: Body, hunter: Point) -> Effort {
  away = turn_between(body.heading, hunter.bearing_to(body.place))
  tolerance = if body.place.is_within(15 * meter, hunter) { 90 * degree } else { 30 * degree }
  Effort { turn: if away.abs() > tolerance { away } else { 0 }, speed: body.top_speed() }
}

pub fn pursue(body: Body, chase: Chase, pace: Pace) -> Effort {
  steps_to_close = chase.latest().gap() * steps_per_second / max(body.speed, 1)
  prey = predict_prey(chase, 1 + min(steps_to_close, max_lead_steps))
  turn = turn_to(body, prey.place)
  wanted = if turn.abs() > 60 * degree {
    wheeling_speed
  } else if pace is :ease or turn.abs() > 25 * degree {
    prey.speed + easing_margin
  } else {
    body.top_speed()
  }

  Effort { turn, speed: min(wanted, body.top_speed()) }
}

// Where the prey will be if it goes on turning as it last seemed to. So a hunter cuts the corner on
// a swerve that comes too early.
fn predict_prey(chase: Chase, steps_ahead: Int) -> Print {
  now = chase.steps()
  seen_at = max(now - reaction_steps, 0)
  var prey = chase.fixes[seen_at].prey
  turn = turn_between(chase.fixes[max(seen_at - 1, 0)].prey.heading, prey.heading)
  for _ in seen_at..now + steps_ahead {
    prey.heading = plain.turned(prey.heading, turn)
    prey.place = prey.place.moved(prey.heading, prey.speed / steps_per_second)
  }

  prey
}

fn turn_to(body: Body, place: Point) -> plain.Turn {
  turn_between(body.heading, body.place.bearing_to(place))
}
