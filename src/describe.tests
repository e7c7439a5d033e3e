// What `look` says of speeds and leaps.
import ./beat { Request }
import ./body { percent }
import ./improvise { cast }
import ./plain { meter }
import ./player { Name }
import ./stage { east_of_acacia, Stage }

// Ann stands at acacia. Bo lies 30 m west, facing her, and the gazelle cy stands 25 m south.
fn three_at_acacia() -> Stage {
  var stage = Stage.at_acacia()
  stage.add("bo", Body(:cheetah, east_of_acacia(-30 * meter), 900, 90 * percent))
  stage.add("cy", Body(:gazelle, Pasture.acacia.place.moved(1800, 25 * meter), 0, 80 * percent))
  stage.wait(1)
  stage
}

fn cells_of(row: Str) -> List<Text> {
  row.split_text("  ").map(cell => copy cell.trim()).filter(cell => not cell.is_empty())
}

fn Stage.row(self, watcher: Name, other: Name) -> Text {
  look = @ask(watcher, "look")
  look.lines()[2..].first_where(row => row.contains("({other})")) else panic("that's not in sight")
}

fn Stage.sees(self, watcher: Name, other: Name) -> Text { cells_of(@row(watcher, other))[2] }

// ## How fast

fn at_full_trot() -> Stage {
  var stage = three_at_acacia()
  _ = stage.play([
    ("ann", :order(:go(Pasture.acacia.place.moved(0, 50 * meter)))),
    ("bo", :order(:go(east_of_acacia(-80 * meter)))),
  ])
  stage.wait(4)
  stage
}

const ann_stops: (Name, Request) = ("ann", :order(:stop))
const bo_stops: (Name, Request) = ("bo", :order(:stop))

test "a trot shows with its speed, which falls as the animal stops" {
  var stage = at_full_trot()
  expect stage.sees("cy", "ann") == "heading north at 32 km/h"
  expect stage.sees("cy", "bo") == "heading west at 29 km/h"
  expect stage.ask("ann", "look")
    .starts_with("You are gazelle #30 (ann), heading north at 32 km/h. Strength 80%, peak 80%.")

  _ = stage.play([ann_stops, bo_stops])
  expect stage.sees("cy", "ann") == "heading north at 11 km/h"
  expect stage.sees("cy", "bo") == "heading west at 2 km/h"

  stage.wait(1)
  expect stage.sees("cy", "ann") == "standing" and stage.sees("cy", "bo") == "lying still"
}

test "a grazing gazelle shows no speed, even while she's slowing" {
  var stage = at_full_trot()
  _ = stage.ann_does([:graze])
  expect stage.view("ann").me.speed > 0 and stage.sees("cy", "ann") == "grazing"
  stage.wait(1)
  expect stage.sees("cy", "ann") == "grazing"
}

test "a speed is given to the nearest km/h, even if that's 0" {
  (speed, shown) = each((1, 0), (13, 0), (14, 1), (3000, 108))
  var view = Stage().view("ann")
  view.me.speed = speed
  expect look(view).contains("(ann), heading east at {shown} km/h.")
}

test "a bystander sees both speeds in a chase" {
  var stage = three_at_acacia()
  _ = stage.play(stage.chase_ann())
  expect stage.sees("cy", "bo") == "chasing at 18 km/h"
  expect stage.sees("cy", "ann") == "fleeing at 13 km/h"

  stage.wait(1)
  expect stage.sees("cy", "bo") == "chasing at 36 km/h"
  expect stage.sees("cy", "ann") == "fleeing at 25 km/h"
}

test "rivals see their own speeds, and each other's only once the chase is over" {
  var stage = three_at_acacia()
  _ = stage.play(stage.chase_ann())
  stage.wait(1)
  expect stage.ask("ann", "look").contains("(ann), fleeing at 25 km/h.")
  expect stage.ask("bo", "look").contains("(bo), chasing at 36 km/h.")
  expect stage.sees("ann", "bo") == "chasing" and stage.sees("bo", "ann") == "fleeing"

  _ = stage.play([bo_stops])
  expect stage.sees("ann", "bo") == "heading east at 9 km/h"
  expect stage.sees("bo", "ann") == "heading east at 4 km/h"
}

test "a gazelle that left at a trot is shown that speed as she comes back" {
  var stage = at_full_trot()
  stage.present = []
  stage.wait(3)
  stage.present = ["ann"]
  expect stage.tell("ann")[0].contains("(ann), heading north at 32 km/h.")
}

fn number_after(text: Str, lead: Str) -> Int? {
  rest = try text.cut_text(lead).1
  rest[..rest.bytes.skip(0, ascii_set("0123456789"))].to_int()
}

test "in any game, a look has the real speed of each animal on the move, but a rival" (seed: Int) {
  improvise.play(seed, 60, false, played => {
    for (name, _) in cast {
      view = played.after.view_of(name) else continue
      for line in look(view).lines() {
        tag = number_after(line, "#") else continue
        animal = played.after.savanna.animal(tag)
        has_speed = match animal.goal {
          :race(rival) => rival != view.me.tag
          :graze(_) => false
          :rest | :travel(_) => animal.body.speed > 0
        }

        meters_per_hour = animal.body.speed * 3600 / meter
        expect match number_after(line, " at ") {
          some(shown) => has_speed and (shown * 1000 - meters_per_hour).abs() <= 500
          none => not has_speed
        }
      }
    }
  })
}
