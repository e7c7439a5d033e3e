import ./beat { Request }
import ./news { after_catch }
import ./stage { Stage }

test "a chase begins with a warning and a gauge" {
  var stage = Stage()
  lines = stage.tell("ann", stage.chase_ann())
  expect lines[0].starts_with("RUN! cheetah #31 (bo) is after you.")
  expect lines[1] == "C----------------G  30 m   80%  you 13 km/h"
}

test "the gauge has a player's own speed and not their rival's, while the track has both" {
  var stage = Stage(77, meters_apart: 33)
  _ = stage.play(stage.chase_ann())
  stage.wait(8)
  (name, line) = each(
    ("ann", "             C---G   6 m   72%  you 74 km/h  ON YOUR HEELS!"),
    ("bo", "             C---G   6 m   70%  you 96 km/h  ALMOST!"),
  )
  expect stage.tell(name) == [line]

  _ = stage.play([("ann", :order(:swerve(:left)))])
  stage.wait(10)
  expect stage.state.tracks.get(1) is some(track) and track.contains("""
    At 5.0 s the gazelle swerved left, 6 m ahead.
    The gazelle, at 74 km/h, turned 62 degrees on a radius of 16 m.
    The cheetah, at 96 km/h, turned 24 degrees on a radius of 56 m.
    """)
}

// Returns the last lines that ann is told, in a chase in which she does just what they say.
fn follow_cues(edit stage: Stage) -> List<Text> {
  var lines = stage.tell("ann", stage.chase_ann())
  while stage.state.view_of("ann")?.rival is not none {
    cue = lines.first_where(line => line.contains("ON YOUR HEELS")) else ""
    swerve = Request.order(:swerve(if cue.ends_with("right!") { :right } else { :left }))
    lines = stage.tell("ann", if cue == "" { [] } else { [("ann", swerve)] })
  }

  lines
}

test "a healthy gazelle that follows its cues gets away, and is shown the track" {
  peak = each(65..=100)
  var stage = Stage(peak)
  told = follow_cues(edit stage).join("\n")
  expect told.contains("gazelle #30 (ann) escaped") and told.contains("the swerve that decided it")
  expect told.contains("peak {peak - 4}%")
}

test "the cues don't save a weak gazelle" {
  var stage = Stage(each(35..=45))
  expect follow_cues(edit stage).last() == after_catch
}
