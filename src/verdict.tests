import ./body { Body, percent }
import ./duel { Duel }
import ./reflexes { Pace }
import ./stage { north, Stage }

fn last_word(gazelle_percent: Int, swerve_meters: Int, pace: Pace) -> Text {
  explanation(Duel { gazelle_percent, swerve_gap: swerve_meters * meter, pace }.run()).last()
    else ""
}

test last_word {
  80, 0, :sprint  => "The gazelle never swerved, and was run down."
  80, 3, :sprint  => "It came too late."
  80, 9, :ease    => "It wasn't sharp enough, and the cheetah stayed with it."
  80, 15, :sprint => "It bought time, but the cheetah closed in again."
  80, 20, :sprint => "It bought time, but the cheetah closed in again."  // The gap grew by 19 cm.
  80, 25, :sprint => "It came too early, and the cheetah cut the corner."
  35, 10, :sprint => "It bought time, but the cheetah closed in again."
}

test "an escape is put down to its narrowest miss" {
  track = Duel { gazelle_percent: 80, swerve_gap: 6 * meter }.run()
  expect track.swerves.size == 4
  closest = track.fixes.find_min_by(fix => fix.gap()) else panic("no fixes")
  swerve = deciding_swerve(track) else panic("no swerve")
  expect swerve.step <= closest <= swerve.step + 15
  expect headline(track) == "gazelle #2 (ann) escaped: cheetah #1 was spent after 18.6 s."
  expect explanation(track) == [
    "At 4.6 s the gazelle swerved left, 6 m ahead.",
    "The gazelle, at 75 km/h, turned 62 degrees on a radius of 16 m.",
    "The cheetah, at 97 km/h, turned 24 degrees on a radius of 56 m.",
    "The cheetah missed by 121 cm.",
  ]
}

const cut_the_corner = "It came too early, and the cheetah cut the corner."
const bought_time = "It bought time, but the cheetah closed in again."

// The distance on the gauge, which is the last of these lines.
fn meters_shown(told: [Text]) -> Int {
  told[told.size - 1].words().get(1)?.to_int() else panic("that's no gauge")
}

test "a cheetah that overshoots and comes back isn't said to have cut the corner" {
  (meters_ahead, ending) = each((14, bought_time), (30, cut_the_corner))
  var stage = Stage.empty()
  stage.add("ann", Body(:gazelle, north(0), 0, 50 * percent))
  stage.add("bo", Body(:cheetah, north(-40 * meter), 0, 85 * percent))
  stage.wait(1)
  var told = stage.tell("ann", stage.chase_ann())
  while meters_shown(told) > meters_ahead { told = stage.tell("ann") }
  _ = stage.ann_does([:swerve(:left)])
  stage.wait(20)
  expect stage.ask("ann", "track").lines().last() == ending
}
