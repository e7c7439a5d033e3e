// Carrying and raising fawns, as a player meets it.
import ./beat { Request }
import ./body { Body, percent }
import ./describe
import ./plain { meter }
import ./player { Name }
import ./stage { cheetah_at, east_of_acacia, Stage }

test "a fawn takes 30% of the peak, and then twenty mouthfuls" {
  var stage = Stage.at_acacia()
  for _ in 0..2 { _ = stage.ann_does([:leap(132)]) }
  expect stage.ask("ann", "me").starts_with("Strength 70%, peak 80%.")
  expect stage.ann_does([:fawn]) == ["You carry a fawn. Peak 50%."]
  expect stage.ask("ann", "me").starts_with("""
    Strength 50%, peak 50%. You could leap 100 cm.
    Prime 100%. Your fawn has had 0 of 20 mouthfuls.
    """)
  expect stage.ann_does([:fawn]) == ["You already carry a fawn."]

  _ = stage.ann_does([:graze])
  expect stage.ann_waits(78) == List.filled_by(19, i => "A mouthful for your fawn, {i + 1} of 20.")
  expect stage.ann_waits(1) == ["Your fawn is raised, number 1 of this life."]
  expect stage.view("ann").body.peak == 49 * percent
  expect stage.ask("ann", "me").ends_with("""
    Prime 99%. You carry no fawn.
    ann, gazelle: 1 fawn, best 1, 0 escapes, caught 0 times
    """)
  expect stage.ann_waits(4) == ["A mouthful. Peak 50%."]
}

test "a fawn needs a peak of 65%, and no green grass" {
  (peak, reply) =
    each((64, "You need a peak of 65% for that."), (65, "You carry a fawn. Peak 35%."))
  var stage = Stage.at_acacia(peak, east: 70 * meter)
  expect stage.ann_does([:fawn]) == [reply]
}

test "a fawn takes no strength that's below the new peak" {
  var stage = Stage.at_acacia()
  for _ in 0..8 { _ = stage.ann_does([:leap(200)]) }
  tired = stage.view("ann").body.strength
  _ = stage.ann_does([:graze, :fawn])
  expect tired < 50 * percent and stage.view("ann").body.strength == tired
}

test "asking for a fawn leaves the head down, and the mouthful goes to the fawn" {
  var stage = Stage.at_acacia()
  _ = stage.ann_does([:graze]) + stage.ann_waits(2)
  expect stage.ann_does([:fawn])
    == ["You carry a fawn. Peak 50%.", "A mouthful for your fawn, 1 of 20."]
}

test "the peak that's told is the one that the fawn left, before that beat's aging" {
  var stage = Stage.at_acacia(age: 59)
  expect stage.ann_does([:fawn]) == ["You carry a fawn. Peak 50%."]
  expect stage.view("ann").body.peak == 49 * percent
}

test "the usual refusals come first: a cheetah, then in a chase, then in the air" {
  var stage = Stage.at_acacia(50)
  stage.bring_on("bo", cheetah_at(30 * meter))
  expect stage.ann_does([:leap(10), :fawn])[0] == "You're still in the air."
  _ = stage.play(stage.chase_ann())
  expect stage.ann_does([:leap(10), :fawn])[0] == "Not in the middle of a chase!"
  expect stage.tell("bo", [("bo", :order(:fawn))])[0] == "Only a gazelle can do that."
}

test "a fawn is kept through an escape, and lost to a catch" {
  var stage = Stage.at_acacia(age: 180)
  stage.bring_on("bo", cheetah_at(30 * meter))
  _ = stage.ann_does([:fawn, :graze]) + stage.ann_waits(30)
  _ = stage.play(stage.chase_ann() + [("bo", :order(:stop))])
  stage.wait(12)
  expect stage.ask("ann", "me").lines()[1] == "Prime 97%. Your fawn has had 7 of 20 mouthfuls."

  _ = stage.play(stage.chase_ann())
  stage.wait(15)
  _ = stage.play([("ann", :again)])
  expect stage.ask("ann", "me").lines()[1] == "Prime 100%. You carry no fawn."
}

test "leaving loses a part-eaten mouthful, keeps the fawn, and is no rest" {
  var stage = Stage.at_acacia()
  _ = stage.ann_does([:fawn, :leap(50)]) + stage.ann_does([:graze]) + stage.ann_waits(30)
  tired = stage.view("ann").body.strength
  if each(false, true) { stage.restart() } else { stage.leave("ann") }
  expect stage.ann_waits(5).is_empty()

  stage.connect("ann")
  expect stage.ann_waits(1)[0].contains("(ann), standing.")
  expect stage.ask("ann", "me").contains("Your fawn has had 7 of 20 mouthfuls.")
  expect stage.view("ann").body.strength == tired
}

test "a watcher can't tell whether a gazelle is raising a fawn" {
  var barren = Stage.at_acacia()
  barren.bring_on("bo", cheetah_at(45 * meter))
  _ = barren.ann_does([:graze])
  var mother = copy barren
  expect mother.tell("bo", [("ann", :order(:fawn))]) == barren.tell("bo")
  for _ in 0..80 {
    expect mother.tell("bo") == barren.tell("bo")
    expect mother.ask("bo", "look") == barren.ask("bo", "look")
  }
}

// ## Scores

// A gazelle at acacia that's one mouthful short of having raised this many.
fn mother_of_nearly(fawns: Int) -> Body {
  var body = Body(:gazelle, east_of_acacia(0), 900, 65 * percent)
  while (body.fawns_raised, body.fawn) != (fawns - 1, 19) {
    if body.peak == 65 * percent { body.carry_fawn() }
    body.eat_mouthful()
  }

  body
}

// These gazelles come out, and all raise the fawn with this number in the same beat.
fn Stage.raise(edit self, names: List<Name>, number: Int) {
  for name in names { @add(name, mother_of_nearly(number)) }
  @wait(1)
  _ = @play(names.map(name => (name, Request.order(:graze))))
  @wait(3)
}

fn Stage.best(self) -> Text { describe.best(@state.scores(@state.best_names())) }

test "a best outlasts a life and an absence, and a tie goes to whoever got there first" {
  var stage = Stage.empty(has_wildlife: false)
  stage.add("aa", mother_of_nearly(1))
  stage.bring_on("bo", cheetah_at(30 * meter))
  expect stage.best() == "No fawn has been raised yet."

  stage.raise(["ann"], 2)
  _ = stage.play(stage.chase_ann())
  stage.wait(15)
  if each(false, true) { _ = stage.play([("ann", :again)]) }
  stage.raise(["abe"], 2)
  stage.raise(["cy"], 3)
  stage.leave("cy")
  stage.wait(1)
  expect stage.best() == """
    cy, gazelle: 3 fawns, best 3, 0 escapes, caught 0 times
    ann, gazelle: 0 fawns, best 2, 0 escapes, caught 1 time
    abe, gazelle: 2 fawns, best 2, 0 escapes, caught 0 times
    """
  expect describe.scoreboard(stage.state.scores(stage.present)) == """
    ann, gazelle: 0 fawns, best 2, 0 escapes, caught 1 time
    abe, gazelle: 2 fawns, best 2, 0 escapes, caught 0 times
    aa, gazelle: 0 fawns, best 0, 0 escapes, caught 0 times
    bo, cheetah: 1 catch, 0 misses
    """
}

test "only ten are listed, and a tie within one beat goes by name" {
  var stage = Stage.empty(has_wildlife: false)
  stage.raise(["zo", "jo", "ida", "hal", "gus", "flo", "eve", "di", "cyril", "cy", "abigail"], 1)
  stage.raise(["zed"], 2)
  expect stage.state.best_names().join(" ") == "zed abigail cy cyril di eve flo gus hal ida"
}

test "equaling a best in a later life keeps its place" {
  var stage = Stage.empty(has_wildlife: false)
  stage.raise(["cy"], 1)
  stage.leave("cy")
  stage.raise(["abe"], 1)
  stage.state.set_whereabouts("cy", :in_den(mother_of_nearly(1)))
  stage.connect("cy")
  for _ in 0..5 { _ = stage.play([("cy", :order(:graze))]) }
  expect stage.best().starts_with("cy, gazelle: 1 fawn, best 1")
}
