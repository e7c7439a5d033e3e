import ./duel { Duel }

fn ending(gazelle_percent: Int, swerve_gap: Int) -> Ending {
  Duel { gazelle_percent, swerve_gap }.run().ending
}

test "a swerve has to come neither too late nor too early" {
  expect ending(80, 0) == :caught
  expect ending(80, 3 * meter) == :caught
  expect ending(80, each(5, 6, 7, 8) * meter) == :spent
  expect ending(80, 15 * meter) == :caught
}

test "no timing saves the weakest gazelle" { expect ending(35, each(0..=20) * meter) == :caught }

test "a cheetah that eases off reads a swerve that would beat a sprint" {
  expect Duel { gazelle_percent: 65, swerve_gap: 8 * meter }.run().ending == :spent
  expect Duel { gazelle_percent: 65, swerve_gap: 8 * meter, pace: :ease }.run().ending == :caught
}

test "a cheetah with strength left still stops after 20 seconds" {
  hunter = Body(:cheetah, Point { east: 0, north: 0 }, 0, body.full_strength)
  prey = Body(:gazelle, Point { east: 151, north: 0 }, 0, body.full_strength)
  var pursuit = Chase(Figure(1, none, hunter, true), Figure(2, none, prey, true))
  for _ in 0..199 {
    :going(longer) = pursuit.advance(hunter, prey) else panic("it ended early")
    pursuit = longer
  }

  expect pursuit.advance(hunter, prey) is :ended(track) and track.ending == :overheated
}

test "being where the other one was is no catch" {
  (here, there) = (Point { east: 0, north: 0 }, Point { east: 280, north: 0 })
  hunter = Body(:cheetah, here, 900, body.full_strength)
  prey = Body(:gazelle, there, 900, body.full_strength)
  pursuit = Chase(Figure(1, none, hunter, true), Figure(2, none, prey, true))
  hunter_after = Body(:cheetah, there, 900, body.full_strength)
  expect pursuit.advance(hunter_after, Body(:gazelle, there.moved(900, 151), 900, 5000))
    is :going(_)
  expect pursuit.advance(hunter_after, Body(:gazelle, there.moved(900, 150), 900, 5000))
      is :ended(track)
    and track.ending == :caught
}

test "a gazelle that's out of sight has got away" {
  expect Duel { gazelle_percent: 90, head_start: 101 * meter }.run().ending == :lost_sight
}
