// When a number may pass from one animal to another.
import ./body { Body, percent }
import ./improvise
import ./plain { meter }
import ./player { Name }
import ./savanna { Event }
import ./sight { Tag }
import ./stage { north, Stage }

// A gazelle comes out in bo's sight as the next beat ends.
fn Stage.arrive(edit self, name: Name) -> Tag {
  @bring_on(name, Body(:gazelle, north(40 * meter), 0, 80 * percent))
  @tag(name)
}

// Beats pass with no orders and no births, so nobody else comes or goes.
fn Stage.idle(edit self, beats: Int) {
  var events = List<Event>()
  for _ in 0..beats { @state.savanna.run_beat(edit events) }
}

test "on a full plain, a gazelle that goes home keeps its number from others for 60 beats" {
  var stage = Stage()
  stage.fill_to(102)
  expect stage.arrive("di") == 103
  stage.leave("di")
  expect stage.arrive("eve") == 104
  expect stage.tell("bo", [stage.typed("bo", "chase 103")]) == ["You can't see that one."]

  (beat, tag) = each((60, 105), (61, 103))
  stage.idle(beat - 2)
  expect stage.arrive("flo") == tag
}

test "so does one that's caught, and numbers pass 99 only while no lower one can be given" {
  var stage = Stage(35)
  stage.fill_to(99)
  _ = stage.play(stage.chase_ann())
  while stage.state.savanna.has(30) { stage.wait(1) }

  (beat, tag) = each((1, 100), (60, 100), (61, 30))
  stage.idle(beat - 1)
  expect stage.arrive("di") == tag
}

test "a late order from a caught gazelle doesn't reach the one that has its tag now" {
  var stage = Stage(35)
  tag = stage.tag("ann")
  _ = stage.play(stage.chase_ann())
  stage.wait(15 + 60)
  stage.fill_to(tag, :gazelle)
  var far_off = copy stage.state.savanna.animal(tag).body

  expect stage.play([("ann", :order(:leap(100)))]).answers.is_empty()
  far_off.pass_beat()
  expect stage.state.savanna.animal(tag).body == far_off
  expect stage.state.view_of("ann") is none
}

// The numbers that a newcomer is offered, in order: 1 to 99 in turn, and then the rest.
fn offers_after(last: Tag) -> List<Tag> {
  List.filled_by(300, i => if i < 99 { (last + i) % 99 + 1 } else { i + 1 })
}

test "in any game, a newcomer gets the next number that nobody has had in the last 60 beats" (
  seed: Int,
  is_crowded: Bool,
) {
  var beat = 0, last_used = Map<Tag, Int>(), last_given: Tag? = none
  improvise.play(seed, 40, is_crowded, played => {
    beat += 1
    earlier = played.before.savanna.animals
    for was in earlier { last_used[was.tag] = beat }
    for now in played.after.savanna.animals {
      has_stayed = earlier.any(was => {
        was.tag == now.tag and was.player == now.player and was.body.age + 1 == now.body.age
      })

      if has_stayed { continue }
      offers = offers_after(last_given else earlier[earlier.size - 1].tag)
      expect now.tag
        == offers.first_where(tag => not last_used.has(tag) or beat - last_used[tag] > 60)
      last_used[now.tag] = beat
      last_given = now.tag
    }
  })
}
