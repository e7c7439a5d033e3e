// An animal on the plain, and what it's doing.
import server/store
import ./body { Body, Height }
import ./chase { Side }
import ./fairness { learned_nothing }
import ./plain { Point }
import ./player { Name }
import ./reflexes { Pace }
import ./sight { Figure, Memory, Tag }

pub const beats_per_mouthful = 4
const beats_from_den_to_chase = 12

type BeatsChewed = Int where 0 <= it < beats_per_mouthful

// An animal keeps to its goal until it gets another.
pub type Goal = rest | travel(Point) | race(rival: Tag) | graze(BeatsChewed)

// A move takes the place of the goal for a beat or two.
pub type Move = leaping | swerving(side: Side, beats_left: Int)

pub data Animal {
  tag: Tag,
  player: Name?,
  body: Body,
  memory: Memory = Memory(),
  goal: Goal = :rest,
  move: Move? = none,
  pace: Pace = :sprint,
  winded_beats: Int = 0,          // How long a cheetah still has to pant after a chase.
  age_leaving_den: Size? = none,  // A new life hasn't been in a den.
}

pub Animal is store.Row { age_leaving_den as "left_den_at" }

pub fn Animal.is_in_chase(self) -> Bool { @goal is :race(_) }

pub fn Animal.is_grazing(self) -> Bool { @goal is :graze(_) }

// Only a cheetah is held back, so that it can't pounce from where nobody could see it.
pub fn Animal.is_just_out_of_den(self) -> Bool {
  @body.species is :cheetah
    and @age_leaving_den is some(age)
    and @body.age < age + beats_from_den_to_chase
}

pub fn Animal.figure(self) -> Figure { Figure(@tag, @player, @body, @is_in_chase(), @is_grazing()) }

pub fn Animal.pass_beat(edit self) {
  claim @body == old @body and learned_nothing(old self, self)

  @memory.pass_beat()
  if @winded_beats > 0 { @winded_beats -= 1 }
  @move = match @move {
    some(:swerving(side, beats_left)) if beats_left > 1 => :swerving(side, beats_left - 1)
    else => none
  }
}

pub fn Animal.finish_chase(edit self, change_of_peak: Int) {
  @goal = :rest
  if @move is some(:swerving(_, _)) { @move = none }
  @body.change_peak(change_of_peak)
}

// What a player or the computer can ask of an animal.
pub type Order =
  | stop
  | go(Point)
  | leap(Height)
  | swerve(Side)
  | chase(Tag)
  | pace(Pace)
  | graze
  | fawn

pub type Refusal =
  | not_a_gazelle
  | not_a_cheetah
  | in_a_chase
  | not_in_a_chase
  | in_the_air
  | not_in_sight
  | not_prey
  | already_chased
  | too_tired
  | winded
  | just_left_den
  | no_green_grass
  | has_a_fawn
  | peak_too_low
