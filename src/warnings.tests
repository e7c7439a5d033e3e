// What a gazelle is told of the cheetahs around her.
import ./body { Body, percent }
import ./improvise { cast }
import ./plain { meter, Point }
import ./sight { View }
import ./stage { cheetah_at, gazelle_at, north, Stage }
import ./words

test "a gazelle is warned once as a cheetah comes to watch, and once as it creeps up" {
  var stage = Stage()
  stage.bring_on(
    "cy",
    Body(:cheetah, Point { east: 30 * meter, north: 90 * meter }, 1800, 90 * percent),
  )
  var lines =
    stage.tell("ann", [("cy", :order(:go(Point { east: 30 * meter, north: 25 * meter })))])
  for _ in 0..30 { lines.append(stage.tell("ann")) }
  expect lines == [
    "cheetah #32 (cy) is watching, 65 m north. Strength 80%, peak 80%. You could leap 160 cm.",
    "cheetah #32 (cy) is creeping close, 37 m north.",
  ]
}

// Bo lies this far south of ann, and the gazelle di stands between them. All face north.
fn bo_behind_di(distance: plain.Shift) -> Stage {
  var stage = Stage.empty()
  stage.add("ann", Body(:gazelle, north(0), 0, 80 * percent))
  stage.add("bo", Body(:cheetah, north(-distance), 0, 90 * percent))
  stage.add("di", Body(:gazelle, north(-20 * meter), 0, 80 * percent))
  stage.wait(1)
  stage
}

test "a gazelle is warned once of a cheetah that came close while chasing another" {
  (start, beats, warning) = each(
    (7677, 6, "is creeping close, 5 m south."),
    (7275, 4, "is creeping close, 30 m south."),
    (7875, 3, "is watching, 50 m south. Strength 80%, peak 80%. You could leap 160 cm."),
  )
  var stage = bo_behind_di(start)
  expect stage.tell("ann", [stage.typed("bo", "chase 32")]) + stage.ann_waits(beats)
    == ["cheetah #31 (bo) bursts after gazelle #32 (di)."]
  expect stage.tell("ann", [stage.typed("bo", "stop")])[1..] == ["cheetah #31 (bo) {warning}"]
  expect stage.ann_waits(20).is_empty()
}

test "if she's grazing and he stops beyond 20 m, the warning waits until she lifts her head" {
  var stage = Stage.at_acacia()
  stage.add("di", gazelle_at(25 * meter))
  stage.bring_on("bo", cheetah_at(75 * meter))
  _ = stage.ann_does([:graze])
  var told = stage.tell("ann", [stage.typed("bo", "chase {stage.tag("di")}")]) + stage.ann_waits(4)
  told.append(stage.tell("ann", [stage.typed("bo", "stop")]) + stage.ann_waits(5))
  expect told.all(line => line.starts_with("A mouthful."))
  expect stage.ann_does([:stop])[2..]
    == ["cheetah #{stage.tag("bo")} (bo) is creeping close, 23 m east."]
}

test "after her own escape, she's warned of her pursuer and of a cheetah that she ran up to" {
  var stage = Stage.empty()
  stage.add("ann", Body(:gazelle, north(0), 0, 92 * percent))
  stage.add("bo", Body(:cheetah, north(-42 * meter), 0, 90 * percent))
  stage.add("cy", Body(:cheetah, north(80 * meter), 0, 90 * percent))
  stage.wait(1)
  in_the_chase = stage.tell("ann", stage.chase_ann()) + stage.ann_waits(7)
  expect in_the_chase[1..].all(line => not line.contains("cheetah"))

  told = stage.tell("ann", [stage.typed("bo", "stop")])
  expect told[0].starts_with("Track 1: ")
  expect told[1].ends_with("Rest here, or type go herd to head back.")
  expect told[2..] == [
    "cheetah #31 (bo) is creeping close, 20 m south.",
    "cheetah #32 (cy) is creeping close, 16 m north.",
  ]
}

// The cheetahs that a gazelle has to know are within this distance.
fn threats(view: View, distance: Int) -> List<Text> {
  if view.me.species is not :gazelle or view.rival is not none { return [] }
  near = view.others.filter(other => {
    other.species is :cheetah and view.distance_to(other) <= distance and not other.is_in_chase
  })

  near.map(other => words.title(other))
}

test "in any game, a gazelle is told of each threat as it becomes one, and at no other time" (
  seed: Int,
) {
  improvise.play(seed, 60, false, played => {
    for (name, _) in cast {
      now = played.after.view_of(name) else continue
      told = played.told(name).join("\n")
      var warned = Set<Text>()
      for (distance, phrase) in [(38 * meter, " is creeping close"), (65 * meter, " is watching")] {
        for threat in threats(now, distance) {
          if played.before.view_of(name) is some(was) {
            is_new = not threats(was, distance).has(threat)
            if is_new and warned.add(threat) { expect told.contains(threat + phrase) }
          } else {
            expect told.contains("\n  {threat}  ")  // She has just come out, and is shown a look.
          }
        }
      }

      expect told.count(" is creeping close") + told.count(" is watching") == warned.size
    }
  })
}
