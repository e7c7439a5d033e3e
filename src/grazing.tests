// Grazing, as a player meets it.
import ./animal { Order }
import ./beat { Request }
import ./body { Body, Effort, percent }
import ./commands
import ./improvise { is_green }
import ./plain { meter }
import ./player { Name }
import ./stage { cheetah_at, east_of_acacia, gazelle_at, Stage }

const head_down = "You put your head down."
const head_up = "You lift your head."

test "every fourth beat head down gives a mouthful, and no rest" {
  var stage = Stage.at_acacia()
  expect stage.ann_does([:graze]) + stage.ann_waits(2) == [head_down]
  expect stage.ann_waits(1) == ["A mouthful. Peak 81%."]
  expect stage.ann_waits(2) + stage.ann_does([:graze]) == [head_down]
  expect stage.ann_waits(1) == ["A mouthful. Peak 82%."]
  expect stage.ann_waits(3).is_empty() and stage.ann_waits(1) == ["A mouthful. Peak 83%."]
  expect stage.view("ann").body.strength == 80 * percent
  expect stage.ask("ann", "look").contains("(ann), grazing.")

  expect stage.ann_does([:stop]) + stage.ann_waits(9) == [head_up, "You stop and rest."]
  expect stage.ask("ann", "look").contains("(ann), standing. Strength 83%, peak 83%.")
}

test "an order that lifts the head loses a part-eaten mouthful" {
  (order, reply) = each(
    (Order.stop, "You stop and rest."),
    (Order.go(east_of_acacia(20 * meter)), "You trot off, to a spot 20 m east."),
    (Order.leap(50), "You leap 50 cm."),
  )
  var stage = Stage.at_acacia()
  _ = stage.ann_does([:graze]) + stage.ann_waits(2)
  expect stage.ann_does([order]) == [head_up, reply]
  expect stage.ann_does([:graze]) + stage.ann_waits(2) == [head_down]
  expect stage.ann_waits(1) == ["A mouthful. Peak 81%."]
}

test "so does lifting it for less than a beat, but a refused order doesn't" {
  var stage = Stage.at_acacia()
  _ = stage.ann_does([:graze]) + stage.ann_waits(2)
  expect stage.ann_does([:stop, :graze]) + stage.ann_waits(2)
    == [head_up, "You stop and rest.", head_down]
  expect stage.ann_does([:swerve(:left)]) == ["That's for a chase.", "A mouthful. Peak 81%."]
}

test "a gazelle can leap from grazing, but not graze in the air" {
  var stage = Stage.at_acacia()
  expect stage.ann_does([:leap(50), :graze]) == ["You're still in the air.", "You leap 50 cm."]
  expect stage.ann_does([:graze, :leap(50)]) == [head_down, head_up, "You leap 50 cm."]
  expect not stage.view("ann").me.is_grazing
}

test "the green ends at 40 m, and a gazelle that's refused trots on" {
  var at_the_edge = Stage.at_acacia(east: 40 * meter)
  expect at_the_edge.ann_does([:graze]) == [head_down]

  var stage = Stage.at_acacia(east: each(4001, 4100))
  expect stage.ann_does([:go(east_of_acacia(70 * meter)), :graze]).last()
    == "There's no green grass here."
  expect stage.ann_waits(10) == ["You get there, and stop."]
}

test "a gazelle that skids off the green in a mouthful's last beat doesn't get it" {
  // She's running flat out, as at the end of a chase, and takes just over 20 m to stop.
  var ann = Body(:gazelle, east_of_acacia(-1940), 900, 99 * percent)
  for _ in 0..33 { ann.step(Effort { turn: 0, speed: ann.top_speed() }) }
  var stage = Stage.at_acacia()
  _ = stage.state.savanna.release(stage.tag("ann"))
  stage.state.set_whereabouts("ann", :in_den(ann))
  stage.wait(1)
  expect stage.ann_does([:graze]) + stage.ann_waits(2) == [head_down]
  expect stage.ann_waits(1) == [head_up]
}

test "a mouthful comes after the beat's aging, and stops at the prime" {
  var stage = Stage.at_acacia(89, age: 600)
  expect stage.ann_does([:graze]) + stage.ann_waits(7)
    == [head_down, "A mouthful. Peak 90%.", "A mouthful. Peak 90%."]
  stage.wait(51)
  expect stage.ann_waits(1) == ["A mouthful. Peak 89%."] and stage.view("ann").body.age == 660
}

test "a mouthful that's due as the rain moves is eaten, and then the head comes up" {
  var stage = Stage.at_acacia()
  stage.wait_for_rain(beats_left: 4)
  _ = stage.ann_does([:graze]) + stage.ann_waits(2)
  expect stage.ann_waits(1) == ["A mouthful. Peak 77%.", "The rain moves to kopje.", head_up]
  expect stage.ann_does([:graze]) == ["There's no green grass here."]
}

test "a grazing gazelle that's chased bolts as a standing one would" {
  var stage = Stage.at_acacia()
  stage.bring_on("bo", cheetah_at(30 * meter))
  var standing = copy stage
  _ = stage.ann_does([:graze]) + stage.ann_waits(2) + standing.ann_waits(3)
  told = stage.tell("ann", stage.chase_ann()) + stage.ann_waits(15)
  expect told[0].starts_with("RUN!")
  expect told == standing.tell("ann", standing.chase_ann()) + standing.ann_waits(15)
}

test "neither animal in a chase can graze" {
  var stage = Stage.at_acacia()
  stage.bring_on("bo", cheetah_at(30 * meter))
  _ = stage.play(stage.chase_ann())
  expect stage.ann_does([:leap(10), :graze])[0] == "Not in the middle of a chase!"
  expect stage.tell("bo", [("bo", :order(:graze))])[0] == "Only a gazelle can do that."
}

test "in any game, a head is down only if its player put it down, and the grass is still green" (
  seed: Int,
) {
  improvise.play(seed, 70, false, played => {
    for animal in played.after.savanna.animals {
      place = animal.body.place
      if animal.player is some(name)
          and played.chewed(name) is some(beats)
          and is_green(played.after, place) {
        expect animal.goal == :graze((beats + 1) % 4)
      } else {
        expect not animal.is_grazing()
      }

      expect animal.player is not none or animal.body.fawn is none
    }
  })
}

// ## Sight

const di_leaps: (Name, Request) = ("di", :order(:leap(90)))

test "a grazing gazelle misses a cheetah and a leap, and is warned when she looks up" {
  var stage = Stage.at_acacia()
  stage.bring_on("bo", cheetah_at(90 * meter))
  stage.bring_on("di", gazelle_at(-25 * meter))
  _ = stage.ann_does([:graze])
  told = stage.tell("ann", [("bo", :order(:go(east_of_acacia(43 * meter)))), di_leaps])
    + stage.ann_waits(15)
  expect told.all(line => line.starts_with("A mouthful."))
  expect stage.ask("ann", "look").ends_with("Nothing but grass.")
  expect stage.ask("bo", "look").contains("(ann)  45 m west  grazing")

  expect stage.ann_does([:stop])[2].contains("(bo) is watching, 45 m east.")
  expect stage.ask("ann", "look").ends_with("(di)  25 m west  standing     no leap seen")
}

test "head down, sight ends at 20 m for looking, going, news and memory alike" {
  (distance, is_seen) = each((2000, true), (2001, false))
  var stage = Stage.at_acacia()
  stage.bring_on("di", gazelle_at(distance))
  _ = stage.ann_does([:graze])
  expect stage.tell("ann", [di_leaps]).any(line => line.contains("(di) leaps")) == is_seen
  expect stage.ask("ann", "look").contains("(di)") == is_seen
  expect (commands.read(stage.state, "ann", "go {stage.tag("di")}") is :request(_)) == is_seen
  expect stage.view("ann").memory.leaps.is_empty() != is_seen
}

test "in a beat when her head moves, she sees a far leap only if it was up at that moment" {
  (was_grazing, is_ann_first) = (each(false, true), each(false, true))
  var stage = Stage.at_acacia()
  stage.bring_on("di", gazelle_at(25 * meter))
  if was_grazing { _ = stage.ann_does([:graze]) }
  order = if was_grazing { each(Order.stop, :go(east_of_acacia(900)), :leap(10)) } else { :graze }
  hers: (Name, Request) = ("ann", :order(order))
  told = stage.tell("ann", if is_ann_first { [hers, di_leaps] } else { [di_leaps, hers] })

  is_seen = was_grazing == is_ann_first
  expect (stage.view("ann").memory.leap_of(stage.tag("di")) is not none) == is_seen
  expect told.any(line => line.contains("(di) leaps")) == is_seen
  expect if was_grazing { told.first() == head_up } else { told.last() == head_down }
}

test "head down, she's told of a chase's start or end only if both animals are within 20 m" {
  (meters_to_bo, beats_run, lines_told) = each((20, 0, 2), (21, 0, 0), (20, 7, 1))
  var stage = Stage.at_acacia()
  stage.bring_on("bo", cheetah_at(meters_to_bo * meter))
  stage.bring_on("di", gazelle_at(-15 * meter))
  _ = stage.ann_does([:graze])
  var told = List<Text>()
  for beat in 0..=beats_run {
    var requests = List<(Name, Request)>()
    if beat == 0 { requests.push(("bo", :order(:chase(stage.tag("di"))))) }
    if beat == beats_run { requests.push(("bo", :order(:stop))) }
    told.append(stage.tell("ann", requests))
  }

  expect told.count(line => line.contains("(bo)")) == lines_told
}
