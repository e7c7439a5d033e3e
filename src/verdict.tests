import ./duel { Duel }
import ./reflexes { Pace }

fn last_word(gazelle_percent: Int, swerve_meters: Int, pace: Pace) -> Text {
  explanation(Duel { gazelle_percent, swerve_gap: swerve_meters * meter, pace }.run()).last()
    else ""
}

test last_word {
  80, 0, :sprint  => "The gazelle never swerved, and was run down."
  80, 3, :sprint  => "It came too late."
  80, 9, :ease    => "It wasn't sharp enough, and the cheetah stayed with it."
  80, 15, :sprint => "It came too early, and the cheetah cut the corner."
  35, 10, :sprint => "It bought time, but the cheetah closed in again."
}

test "an escape is put down to its narrowest miss" {
  track = Duel { gazelle_percent: 80, swerve_gap: 6 * meter }.run()
  expect track.swerves.size == 4
  closest = track.fixes.find_min_by(fix => fix.gap()) else panic("no fixes")
  swerve = deciding_swerve(track) else panic("no swerve")
  expect swerve.step <= closest <= swerve.step + 15
  expect headline(track) == "gazelle #2 (ann) escaped: cheetah #1 was spent after 18.6 s."
  expect explanation(track) == [
    "At 4.6 s the gazelle swerved left, 6 m ahead.",
    "The gazelle, at 75 km/h, turned 62 degrees on a radius of 16 m.",
    "The cheetah, at 97 km/h, turned 24 degrees on a radius of 56 m.",
    "The cheetah missed by 121 cm.",
  ]
}
