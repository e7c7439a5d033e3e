// Reads a track, to find the swerve that decided it and say why.
import ./chase { Fix, Print, Swerve, swerve_steps, Track, was_made }
import ./plain { degree, meter, turn_between }
import ./words { km_per_hour, meters, seconds }

// Whether a swerve has worked is clear this many steps after it begins, which is half a second more
// than it was meant to last.
pub fn steps_to_tell(track: Track, swerve: Swerve) -> Size {
  max(track.duration_of(swerve), swerve_steps) + 5
}

// After a catch it's the last swerve, and after an escape the one with the narrowest miss.
pub fn deciding_swerve(track: Track) -> Swerve? {
  claim if result is some(swerve) { was_made(swerve, track.fixes) }
  claim (result is none) == track.swerves_made.is_empty()

  if track.ending is :caught { return track.swerves_made.last() }
  track.swerves_made.min_by(swerve => narrowest_gap(track, swerve))
}

// The fixes from a swerve on. They stop where the next one begins, which may turn the other way.
fn fixes_from(track: Track, swerve: Swerve, max_steps: Size) -> [Fix] {
  next =
    track.swerves_made.first_where(later => later.step > swerve.step)?.step else track.fixes.size
  track.fixes[swerve.step..].first_items(min(max_steps, next - swerve.step) + 1)
}

// A cheetah only strikes at the end of a step, so the gap that the swerve began with isn't a miss.
fn narrowest_gap(track: Track, swerve: Swerve) -> Int {
  fixes_from(track, swerve, steps_to_tell(track, swerve))[1..].map(fix => fix.gap()).min()
    else panic("a swerve takes a step")
}

pub fn headline(track: Track) -> Text {
  (hunter, prey) = (words.title(track.hunter), words.title(track.prey))
  time = seconds(track.steps())
  match track.ending {
    :caught => "{hunter} caught {prey} after {time}."
    :spent => "{prey} escaped: {hunter} was spent after {time}."
    :overheated => "{prey} escaped: {hunter} overheated after {time}."
    :lost_sight => "{prey} escaped: {hunter} lost sight of it after {time}."
    :gave_up => "{prey} escaped: {hunter} gave up after {time}."
  }
}

pub fn explanation(track: Track) -> List<Text> {
  swerve = deciding_swerve(track) else {
    if track.ending is :caught { return ["The gazelle never swerved, and was run down."] }
    return ["The gazelle never needed to swerve."]
  }

  turn = fixes_from(track, swerve, track.duration_of(swerve))
  [
    "At {seconds(swerve.step)} the gazelle swerved {swerve.side.name}, {meters(turn[0].gap())} ahead.",
    "The gazelle, {describe_turn(turn.map(fix => fix.prey))}.",
    "The cheetah, {describe_turn(turn.map(fix => fix.hunter))}.",
    judge(track, swerve),
  ]
}

fn describe_turn(prints: [Print]) -> Text {
  var angle = 0, length = 0
  for i in 1..prints.size {
    angle += turn_between(prints[i - 1].heading, prints[i].heading)
    length += prints[i - 1].place.distance_to(prints[i].place)
  }

  speed = "at {km_per_hour(prints[0].speed)}"
  if angle.abs() < 5 * degree { return "{speed}, hardly turned" }
  radius = plain.nearest(F64(length) / (F64(angle.abs()) / F64(degree)).to_radians())
  "{speed}, turned {angle.abs() / degree} degrees on a radius of {meters(radius)}"
}

fn never_grows(gaps: [Int]) -> Bool {
  for i in 1..gaps.size {
    if gaps[i] > gaps[i - 1] { return false }
  }

  true
}

fn judge(track: Track, swerve: Swerve) -> Text {
  // A cheetah is only said to have cut the corner if it made its catch without losing any ground.
  spec is_told = result == "It came too early, and the cheetah cut the corner."
  spec only_gained = track.ending is :caught and every step in swerve.step + 1..track.fixes.size {
    track.fixes[step].gap() <= track.fixes[step - 1].gap()
  }

  claim if is_told { only_gained }

  // It always is then, if the swerve began 10 m ahead and over half a second before the catch.
  claim if only_gained
      and swerve.step + 5 < track.fixes.size - 1
      and track.fixes[swerve.step].gap() >= 10 * meter {
    is_told
  }

  if track.ending is not :caught {
    miss = narrowest_gap(track, swerve)
    if miss > 6 * meter { return "The cheetah wasn't close enough to strike." }
    return "The cheetah missed by {miss - chase.reach + 1} cm."
  }

  steps_to_catch = track.steps() - swerve.step
  if steps_to_catch <= 5 { return "It came too late." }

  gaps = track.fixes[swerve.step..].map(fix => fix.gap())
  is_early = gaps[0] >= 10 * meter
  if is_early and never_grows(gaps) { return "It came too early, and the cheetah cut the corner." }

  if is_early or steps_to_catch > steps_to_tell(track, swerve) {
    return "It bought time, but the cheetah closed in again."
  }

  "It wasn't sharp enough, and the cheetah stayed with it."
}
