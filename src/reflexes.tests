import ./body { Peak, Species }

type RunUp = Int where 0 <= it <= 200  // In steps.

test "any animal soon gets to any place nearby, however tired it is or fast it's going" (
  species: Species,
  peak: Peak,
  run_up: RunUp,
  is_sprinting: Bool,
) {
  var start = Body(species, Point { east: 0, north: 0 }, 0, peak)
  for _ in 0..run_up {
    start.step(Effort {
      turn: 0,
      speed: if is_sprinting { start.top_speed() } else { species.trot },
    })
  }

  for bearing in 0..plain.full_turn by 15 * degree {
    for meters in 1..=30 {
      place = start.place.moved(bearing, meters * meter)
      var runner = copy start, steps = 0
      while not has_arrived(runner, place) {
        runner.step(trot_toward(runner, place))
        steps += 1
        expect steps <= 15 * steps_per_second
      }
    }
  }
}
