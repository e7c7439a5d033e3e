import ./stage { Stage }

test "a refusal is explained" {
  var stage = Stage()
  expect stage.tell("bo", [("bo", :order(:leap(50))), ("ann", :order(:swerve(:left)))])
    == ["Only a gazelle can do that."]
}

test "only a cheetah in a chase can ease off or sprint" {
  var stage = Stage()
  for name in copy stage.present {
    expect stage.tell(name, [stage.typed(name, "e")]) == ["That's for a chase."]
  }

  _ = stage.play(stage.chase_ann())
  expect stage.tell("bo", [stage.typed("bo", "ease")])[0] == "You ease off, ready to turn."
  expect stage.tell("bo", [stage.typed("bo", "sprint")])[0] == "You sprint flat out."
  expect stage.tell("ann", [stage.typed("ann", "e")])[0] == "Only a cheetah can do that."
}

test "rest means stop, and a cheetah that gives up pants for the next 11 beats" {
  var stage = Stage()
  _ = stage.play(stage.chase_ann())
  expect stage.tell("ann", [stage.typed("ann", "rest")])[0] == "Not in the middle of a chase!"
  expect stage.tell("bo", [stage.typed("bo", "rest")])[0].contains("(bo) gave up")

  attempt = stage.typed("bo", "chase 9999")
  for _ in 0..11 {
    expect stage.tell("bo", [attempt])[0] == "You're still panting from the last chase."
  }

  expect stage.tell("bo", [attempt]) == ["You can't see that one."]
}
