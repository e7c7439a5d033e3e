import ./commands
import ./stage { Stage }

test "each pasture is green for 300 beats in turn, and round again" {
  var rain = Rain {}
  for pasture in [Pasture.acacia, :kopje, :waterhole, :acacia] {
    for passed in 0..300 {
      expect rain == Rain { pasture, beats_left: 300 - passed }
      rain.pass_beat()
    }
  }
}

test "a look counts the green beats down, and players are told when the rain moves" {
  var stage = Stage()
  stage.wait_for_rain(beats_left: 1)
  expect stage.ask("bo", "look").contains("acacia 262 m northeast (green for 1 beat), kopje")
  expect stage.tell(each("ann", "bo")) == ["The rain moves to kopje."]
  expect stage.state.savanna.beats == 300
  expect stage.ask("bo", "look").lines()[1]
    == "Pastures: acacia 262 m northeast, kopje 262 m northwest (green for 300 beats), waterhole 297 m southwest."

  for name in stage.present {
    expect commands.read(stage.state, name, "go green")
      == commands.read(stage.state, name, "go kopje")
  }
}

test "nobody in a chase is told of the rain" {
  var stage = Stage()
  stage.wait_for_rain(beats_left: 2)
  _ = stage.play(stage.chase_ann())
  expect stage.tell(each("ann", "bo")) is [gauge] and gauge.contains("km/h")
  expect stage.state.savanna.rain.pasture == :kopje
}
