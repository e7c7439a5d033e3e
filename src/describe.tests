// What `look` says of speeds and leaps.
import ./beat { Request }
import ./body { Height, percent }
import ./improvise { cast }
import ./plain { meter }
import ./player { Name }
import ./reading { number_after }
import ./sight { Tag }
import ./stage { east_of_acacia, Stage }

// Ann stands at acacia. Bo lies 30 m west, facing her, and the gazelle cy stands 25 m south.
fn three_at_acacia() -> Stage {
  var stage = Stage.at_acacia()
  stage.add("bo", Body(:cheetah, east_of_acacia(-30 * meter), 900, 90 * percent))
  stage.add("cy", Body(:gazelle, Pasture.acacia.place.moved(1800, 25 * meter), 0, 80 * percent))
  stage.wait(1)
  stage
}

fn cells_of(row: Str) -> List<Text> {
  row.split_text("  ").map(cell => copy cell.trim()).filter(cell => not cell.is_empty())
}

fn Stage.row(self, watcher: Name, other: Name) -> Text {
  look = @ask(watcher, "look")
  look.lines()[2..].first_where(row => row.contains("({other})")) else panic("that's not in sight")
}

fn Stage.sees(self, watcher: Name, other: Name) -> Text { cells_of(@row(watcher, other))[2] }

// ## How fast

fn at_full_trot() -> Stage {
  var stage = three_at_acacia()
  _ = stage.play([
    ("ann", :order(:go(Pasture.acacia.place.moved(0, 50 * meter)))),
    ("bo", :order(:go(east_of_acacia(-80 * meter)))),
  ])
  stage.wait(4)
  stage
}

const ann_stops: (Name, Request) = ("ann", :order(:stop))
const bo_stops: (Name, Request) = ("bo", :order(:stop))

test "a trot shows with its speed, which falls as the animal stops" {
  var stage = at_full_trot()
  expect stage.sees("cy", "ann") == "heading north at 32 km/h"
  expect stage.sees("cy", "bo") == "heading west at 29 km/h"
  expect stage.ask("ann", "look")
    .starts_with("You are gazelle #30 (ann), heading north at 32 km/h. Strength 80%, peak 80%.")

  _ = stage.play([ann_stops, bo_stops])
  expect stage.sees("cy", "ann") == "heading north at 11 km/h"
  expect stage.sees("cy", "bo") == "heading west at 2 km/h"

  stage.wait(1)
  expect stage.sees("cy", "ann") == "standing" and stage.sees("cy", "bo") == "lying still"
}

test "a grazing gazelle shows no speed, even while she's slowing" {
  var stage = at_full_trot()
  _ = stage.ann_does([:graze])
  expect stage.view("ann").me.speed > 0 and stage.sees("cy", "ann") == "grazing"
  stage.wait(1)
  expect stage.sees("cy", "ann") == "grazing"
}

test "a speed is given to the nearest km/h, even if that's 0" {
  (speed, shown) = each((1, 0), (13, 0), (14, 1), (3000, 108))
  var view = Stage().view("ann")
  view.me.speed = speed
  expect look(view).contains("(ann), heading east at {shown} km/h.")
}

test "a bystander sees both speeds in a chase" {
  var stage = three_at_acacia()
  _ = stage.play(stage.chase_ann())
  expect stage.sees("cy", "bo") == "chasing at 18 km/h"
  expect stage.sees("cy", "ann") == "fleeing at 13 km/h"

  stage.wait(1)
  expect stage.sees("cy", "bo") == "chasing at 36 km/h"
  expect stage.sees("cy", "ann") == "fleeing at 25 km/h"
}

test "rivals see their own speeds, and each other's only once the chase is over" {
  var stage = three_at_acacia()
  _ = stage.play(stage.chase_ann())
  stage.wait(1)
  expect stage.ask("ann", "look").contains("(ann), fleeing at 25 km/h.")
  expect stage.ask("bo", "look").contains("(bo), chasing at 36 km/h.")
  expect stage.sees("ann", "bo") == "chasing" and stage.sees("bo", "ann") == "fleeing"

  _ = stage.play([bo_stops])
  expect stage.sees("ann", "bo") == "heading east at 9 km/h"
  expect stage.sees("bo", "ann") == "heading east at 4 km/h"
}

test "a gazelle that left at a trot is shown that speed as she comes back" {
  var stage = at_full_trot()
  stage.present = []
  stage.wait(3)
  stage.present = ["ann"]
  expect stage.tell("ann")[0].contains("(ann), heading north at 32 km/h.")
}

test "in any game, a look has the real speed of each animal on the move, but a rival" (seed: Int) {
  improvise.play(seed, 60, false, played => {
    for (name, _) in cast {
      view = played.after.view_of(name) else continue
      for line in look(view).lines() {
        tag = number_after(line, "#") else continue
        animal = played.after.savanna.animal(tag)
        has_speed = match animal.goal {
          :race(rival) => rival != view.me.tag
          :graze(_) => false
          :rest | :travel(_) => animal.body.speed > 0
        }

        meters_per_hour = animal.body.speed * 3600 / meter
        expect match number_after(line, " at ") {
          some(shown) => has_speed and (shown * 1000 - meters_per_hour).abs() <= 500
          none => not has_speed
        }
      }
    }
  })
}

// ## How long ago

const leap_of_134 = "leapt 134 cm |||||||||||||"

test "a leap's age counts its own beat, and goes up until it's forgotten" {
  var stage = three_at_acacia()
  _ = stage.ann_does([:leap(134)])
  expect stage.row("bo", "ann").ends_with("{leap_of_134}  1 beat ago")
  expect stage.row("bo", "cy").ends_with("no leap seen")
  expect stage.row("cy", "bo").ends_with("lying still")

  stage.wait(11)
  expect stage.row("bo", "ann").ends_with("{leap_of_134}  12 beats ago")
  stage.wait(78)
  expect stage.row("bo", "ann").ends_with("{leap_of_134}  90 beats ago")
  stage.wait(1)
  expect stage.row("bo", "ann").ends_with("no leap seen")
}

test "a new leap has its own age, and ages line up whatever the bars" {
  var stage = three_at_acacia()
  _ = stage.play([("cy", :order(:leap(150)))])
  stage.wait(5)
  _ = stage.ann_does([:leap(134)])
  stage.wait(4)
  _ = stage.ann_does([:leap(9)])
  expect stage.ask("bo", "look").lines()[2..] == [
    "  gazelle #30 (ann)  30 m east       standing  leapt   9 cm                  1 beat ago",
    "  gazelle #61 (cy)   39 m southeast  standing  leapt 150 cm |||||||||||||||  12 beats ago",
  ]
}

test "a leap that a grazing gazelle missed changes neither the height nor the age" {
  var stage = three_at_acacia()
  _ = stage.ann_does([:leap(134)])
  _ = stage.play([("cy", :order(:graze))])
  stage.wait(2)
  expect stage.ann_does([:leap(60)]) == ["You leap 60 cm."]
  stage.wait(4)
  _ = stage.play([("cy", :order(:stop))])
  expect stage.row("cy", "ann").ends_with("{leap_of_134}  10 beats ago")
}

// The model dates each leap by the savanna's clock, where a memory counts the beats since.
data Entry { height: Height, beat: Int }

test "in any game, a look has the height and the age of the last leap that was seen" (
  seed: Int,
  is_crowded: Bool,
) {
  var diary = Map<(Name, Tag), Entry>()
  improvise.play(seed, 60, is_crowded, played => {
    (before, after) = (played.before.savanna, played.after.savanna)
    for (name, _) in cast {
      was = played.before.view_of(name) else continue
      for event in played.outcome.events {
        :leapt(leaper, height) = event else continue
        if was.me.place.is_within(played.sight_range_at_leap(name, leaper), leaper.place) {
          diary[(name, leaper.tag)] = Entry { height, beat: before.beats }
        }
      }
    }

    diary.retain(((name, tag), _) => after.tag_of(name) is not none and after.has(tag))
    for (name, _) in cast {
      view = played.after.view_of(name) else continue
      for row in look(view).lines() {
        tag = number_after(row, "  gazelle #") else continue
        expect match diary.get((name, tag)) {
          some(entry) => row.contains(" {entry.height} cm ")
            and row.contains("  {after.beats - entry.beat} beat")
          none => row.ends_with("no leap seen")
        }
      }
    }
  })
}
