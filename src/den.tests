// The wait of a cheetah that has come out of its den.
import ./improvise { cast }
import ./player { Name, Player }
import ./stage { Stage }

const just_left = "You've only just left your den."

// The animal goes home in one beat, and comes out as the next ends.
fn Stage.visit_den(edit self, name: Name) {
  @leave(name)
  @wait(1)
  @connect(name)
  @wait(1)
}

// Bo types chase for ann in every beat. Returns how often he's refused before he bursts after her.
fn Stage.refusals(edit self) -> Int {
  var count = 0, told = @tell("bo", @chase_ann())
  while told == [just_left] {
    count += 1
    told = @tell("bo", @chase_ann())
  }

  expect told[0].starts_with("You burst after")
  count
}

test "a cheetah that comes out beside a gazelle is refused for 12 beats, at no cost" {
  var stage = Stage(meters_apart: 2)
  stage.leave("bo")
  stage.wait(1)
  stage.connect("bo")
  expect stage.tell("ann") == ["cheetah #32 (bo) is creeping close, 2 m west."]

  condition_and_score = stage.ask("bo", "me")
  for _ in 0..12 { expect stage.tell("bo", stage.chase_ann()) == [just_left] }
  expect stage.ask("bo", "me") == condition_and_score
  expect stage.refusals() == 0
}

test "it's told so whatever number it names, and can do anything else" {
  var stage = Stage()
  stage.visit_den("bo")
  number = each(0, 1, 25, stage.tag("bo"), 777)
  expect stage.tell("bo", [stage.typed("bo", "chase {number}"), stage.typed("bo", "go n")])
    == [just_left, "You trot off, to a spot 50 m north."]
  expect stage.tell("bo", [stage.typed("bo", "stop")]) == ["You stop and rest."]
}

test "it can leave partway, and waits afresh when it's back" {
  var stage = Stage()
  stage.visit_den("bo")
  stage.wait(5)
  stage.visit_den("bo")
  expect stage.refusals() == 12
}

test "a new player's cheetah can chase in its first beat" {
  var stage = Stage()
  stage.state.join("cy", Player("key", :cheetah))
  stage.connect("cy")
  stage.wait(1)
  prey = stage.view("cy").nearest(:gazelle) else panic("it starts in sight of a herd")
  expect stage.tell("cy", [stage.typed("cy", "chase {prey.tag}")])[0].starts_with("You burst after")
}

test "coming back to a cheetah that's still out panting starts no wait" {
  var stage = Stage()
  _ = stage.play(stage.chase_ann() + [stage.typed("bo", "stop")])
  stage.leave("bo")
  stage.wait(10)
  stage.connect("bo")
  stage.wait(1)
  expect stage.refusals() == 0
}

test "a gazelle that has just come out is still told that it's no cheetah" {
  var stage = Stage()
  stage.visit_den("ann")
  expect stage.ann_does([:chase(1)]) == ["Only a cheetah can do that."]
}

test "in any game, a cheetah is held back for just the 12 beats after it leaves its den" (
  seed: Int,
) {
  var waits = Map<Name, Int>()
  improvise.play(seed, 70, false, played => {
    for (name, species) in cast {
      edit wait = waits.get_or_insert(name, 0)
      told = played.told(name)
      tries = played.outcome.answers.count(each => each.name == name and each.order is :chase(_))
      expect told.count(line => line == just_left) == if wait > 0 { tries } else { 0 }
      if wait > 0 {
        expect played.after.view_of(name)?.rival is none and played.tracks_of(name).is_empty()
        wait -= 1
      }

      was_home = played.before.player(name).whereabouts is :in_den(_)
      if species is :cheetah and was_home and played.after.view_of(name) is not none { wait = 12 }
    }
  })
}
