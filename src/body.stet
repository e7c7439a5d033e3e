// An animal's body, and what it can do. Players and the computer only ask for moves, and no other
// module can write these fields, so the limits here hold for everyone.
//
// Speeds are in centimeters a second, and a step lasts a tenth of a second.
import server/store
import ./plain { degree, Heading, Point, Turn, turn_between }

pub const steps_per_second = 10
pub const percent = 100
pub const full_strength = 100 * percent
pub const lowest_peak = 35 * percent
pub const max_leap = 200
pub const peak_for_fawn = 65 * percent
pub const mouthfuls_per_fawn = 20

const max_speed = 3000
const max_pivot = 45 * degree
const strength_per_cm_leapt = 4
const beats_per_percent_of_age = 60
const price_of_fawn = 30 * percent

// Sideways acceleration is turning rate times speed. This converts cm/s² to the units of a turn
// in one step times a speed, as a radian is 57 degrees.
const turning_per_grip = 57 * degree / steps_per_second

pub type Strength = Int where 0 <= it <= full_strength
pub type Peak = Int where lowest_peak <= it <= full_strength
pub type Speed = Int where 0 <= it <= max_speed
pub type Height = Int where 0 <= it <= max_leap
pub type Mouthfuls = Int where 0 <= it < mouthfuls_per_fawn

// A limit that falls as strength is spent.
pub data Limit { spent: Int, fresh: Int }

pub fn Limit.at(self, strength: Strength) -> Int {
  @spent + (@fresh - @spent) * strength / full_strength
}

// A cheetah is faster, but tires sooner. `grip` is sideways acceleration, in cm/s², and a higher
// `economy` makes running cheaper. The last three columns are for one step.
pub table Species | trot: Speed | top_speed: Limit | grip: Limit | economy: Int | pickup: Int
    | braking: Int | recovery: Int {
  cheetah | 800 | Limit { spent: 1900, fresh: 3000 } | Limit { spent: 1200, fresh: 1800 } | 120_000 | 100 | 150 | 16
  gazelle | 900 | Limit { spent: 1400, fresh: 2300 } | Limit { spent: 900, fresh: 2400 }  | 250_000 | 70  | 120 | 6
}

// An animal's condition is its strength, which is spent in seconds, and its peak, which is the most
// that rest can restore.
pub type Body {
  pub readonly species: Species,
  pub readonly place: Point,
  pub readonly heading: Heading,
  pub readonly speed: Speed = 0,
  pub readonly strength: Strength,
  pub readonly peak: Peak,
  pub readonly age: Size = 0,            // How many beats it has spent on the plain.
  pub readonly fawn: Mouthfuls? = none,  // What the fawn that it carries has had.
  pub readonly fawns_raised: Size = 0,
} where strength <= peak
  // A gazelle's peak never passes its prime.
  claim if @species is :gazelle { @peak <= max(10_000 - @age / 60 * 100, 3500) }
  // A fawn is only begun for 30% of the peak, and only raised by its twentieth mouthful.
  claim every method {
    match old @fawn {
      none => @fawns_raised == old @fawns_raised
        and (@fawn is none or (@fawn == 0 and @peak == old @peak - 3000))
      some(19) if @fawn is none => @fawns_raised == old @fawns_raised + 1
      some(had) =>
        @fawns_raised == old @fawns_raised and @fawn is some(has) and had <= has <= had + 1
    }
  }

pub Body is store.Row

pub fn Body.new(species: Species, place: Point, heading: Heading, peak: Peak) -> Body {
  Body { species, place, heading, strength: peak, peak }
}

// ## Leaping

// A standing gazelle clears 2 cm for each percent of strength, and loses a fifth of that for each
// 10 m/s.
pub fn highest_leap(strength: Strength, speed: Speed) -> Height {
  strength * (5000 - speed) / 250_000
}

pub proof fn the_weaker_or_faster_never_leaps_higher(a: Body, b: Body) {
  require a.strength <= b.strength, a.speed >= b.speed

  claim highest_leap(a.strength, a.speed) <= highest_leap(b.strength, b.speed)
}

// Leaps as near to `wanted` as the body can, and returns the height.
pub fn Body.leap(edit self, wanted: Height) -> Height {
  claim result == min(wanted, highest_leap(old @strength, old @speed))
  claim @strength == old @strength - 4 * result
  claim identical(self, Body { ..old self, strength: @strength })

  // A leap can't lie: whoever sees one knows that the gazelle had at least this much strength.
  claim old @strength >= result * percent / 2

  height = min(wanted, highest_leap(@strength, @speed))
  @strength -= height * strength_per_cm_leapt
  height
}

// ## Running

// The most that an animal can turn in one step.
pub fn sharpest_turn(species: Species, strength: Strength, speed: Speed) -> Turn {
  claim result > 0

  min(max_pivot, turning_per_grip * species.grip.at(strength) / max(speed, 1))
}

pub proof fn the_weaker_or_faster_never_turns_more_sharply(a: Body, b: Body) {
  require a.species == b.species, a.strength <= b.strength, a.speed >= b.speed

  claim sharpest_turn(a.species, a.strength, a.speed)
    <= sharpest_turn(b.species, b.strength, b.speed)
}

// What an animal tries to do for one step.
pub data Effort { turn: Turn, speed: Speed, is_grazing: Bool = false }

pub fn Body.top_speed(self) -> Speed { @species.top_speed.at(@strength) }

// The turn needed no more grip than the body had, at its speed before the step or after it, and the
// body moved only along its new heading, no faster than its strength allowed. It didn't stop dead,
// to turn on the spot. It gained no more strength than a step's rest gives, and none if it ran.
pub spec fn is_fair_step(before: Body, after: Body) -> Bool {
  turn = turn_between(before.heading, after.heading).abs()
  turn * max(before.speed, after.speed) <= 57 * before.species.grip.at(before.strength)
    and turn <= 45 * degree
    and after.speed <= before.species.top_speed.at(before.strength)
    and after.place == before.place.moved(after.heading, after.speed / 10)
    and after.speed <= before.speed + before.species.pickup
    and after.speed
      >= min(before.speed - before.species.braking, before.species.top_speed.at(before.strength))
    and after.strength
      <= before.strength
        + if after.speed > before.species.trot { 0 } else { before.species.recovery }
    and after.species == before.species
}

// The body is where it was, moving as it was, and no stronger.
pub spec fn is_no_better(before: Body, after: Body) -> Bool {
  after.species == before.species
    and after.place == before.place
    and after.heading == before.heading
    and after.speed == before.speed
    and after.strength <= before.strength
}

// Takes one step, as near to `effort` as the body can.
pub fn Body.step(edit self, effort: Effort) {
  claim is_fair_step(old self, self)
  claim @species == old @species and @peak == old @peak and @age == old @age

  // However weak or fast it is, it turns a little to the side that it tries to.
  claim turn_between(old @heading, @heading).sign() == effort.turn.sign()

  // Running is never free.
  claim if @speed > @species.trot { @strength < old @strength or @strength == 0 }

  // Grazing isn't rest.
  claim if effort.is_grazing { @strength <= old @strength }

  reachable = effort.speed.clamp(@speed - @species.braking, @speed + @species.pickup)
  speed = min(reachable, @top_speed())
  sharpest = sharpest_turn(@species, @strength, max(@speed, speed))
  turn = effort.turn.clamp(-sharpest, sharpest)

  @speed = speed
  @heading = plain.turned(@heading, turn)
  @place = @place.moved(@heading, speed / steps_per_second)
  gain = strength_gained(@species, speed, turn)
  @strength = (@strength + if effort.is_grazing { min(gain, 0) } else { gain }).clamp(0, @peak)
}

// Standing restores strength, and trotting half as much. Running spends it, most of all in a turn.
fn strength_gained(species: Species, speed: Speed, turn: Turn) -> Int {
  if speed == 0 { return species.recovery }
  if speed <= species.trot { return species.recovery / 2 }
  -(speed * speed / species.economy + turn.abs() * speed / 4000)
}

// ## Meals, wear and age

// The most that its peak can be.
pub fn Body.prime(self) -> Peak {
  if @species is :cheetah { return full_strength }
  max(full_strength - @age / beats_per_percent_of_age * percent, lowest_peak)
}

pub fn Body.change_peak(edit self, change: Int) {
  claim @strength <= old @strength
  claim identical(self, Body { ..old self, strength: @strength, peak: @peak })

  peak = (@peak + change).clamp(lowest_peak, @prime())
  self = Body { ..self, strength: min(@strength, peak), peak }
}

// A gazelle ages while it's on the plain, so every herd has its old and its young.
pub fn Body.pass_beat(edit self) {
  claim @age == old @age + 1
  claim @peak
    == if @species is :gazelle and @age % 60 == 0 { max(old @peak - 100, 3500) } else { old @peak }
  claim is_no_better(old self, self)

  // The peak falls first, so that it's never above the prime.
  if @species is :gazelle and (@age + 1) % beats_per_percent_of_age == 0 { @change_peak(-percent) }
  @age += 1
}

// ## Grass and fawns

pub fn Body.carry_fawn(edit self) {
  require @fawn is none, @peak >= peak_for_fawn

  claim @fawn == 0 and @strength == min(old @strength, @peak)

  @change_peak(-price_of_fawn)
  @fawn = 0
}

pub fn Body.eat_mouthful(edit self) {
  claim if old @fawn is none {
    @peak == min(old @peak + 100, @prime())
  } else {
    @peak == old @peak and @fawn != old @fawn
  }

  eaten = @fawn else return @change_peak(percent)
  if eaten + 1 < mouthfuls_per_fawn {
    @fawn = eaten + 1
  } else {
    @fawn = none
    @fawns_raised += 1
  }
}
