// Draws a track: the whole chase, and then the swerve that decided it from close up.
import ./chase { Swerve, Track }
import ./plain { Heading, meter, Point }
import ./sketch { Mark, Path, Spot }
import ./verdict

const overview_rows = 9
const close_up_rows = 12
const steps_before_swerve = 4

// Both animals' spots at each fix of a track.
data Trails { hunter: List<Spot>, prey: List<Spot> }

// Lays a track out on the page, with the heading `rightward` running from left to right.
fn lay_out(track: Track, rightward: Heading) -> Trails {
  origin = track.fixes[0].hunter.place
  Trails {
    hunter: unroll(origin, track.fixes.map(fix => fix.hunter.place), rightward),
    prey: unroll(origin, track.fixes.map(fix => fix.prey.place), rightward),
  }
}

// Adds up the steps between places, so that a trail stays whole where it crosses the plain's edge.
fn unroll(origin: Point, places: [Point], rightward: Heading) -> List<Spot> {
  (sin, cos) = (plain.radians(rightward).sin(), plain.radians(rightward).cos())
  var spots = List<Spot>(), previous = origin, east = 0.0, north = 0.0
  for place in places {
    offset = previous.offset_to(place)
    east += F64(offset.east) / F64(meter)
    north += F64(offset.north) / F64(meter)
    spots.push(Spot { right: east * sin + north * cos, down: east * cos - north * sin })
    previous = place
  }

  spots
}

// Draws the fixes from `first` to `last`, which include any swerve that's passed.
fn panel(
  caption: Str,
  track: Track,
  trails: Trails,
  first: Size,
  last: Size,
  swerve: Swerve?,
  rows: Int,
) -> List<Text> {
  var marks: List<Mark> = [
    Mark { spot: trails.hunter[first], letter: 'C' },
    Mark { spot: trails.prey[first], letter: 'G' },
    Mark { spot: trails.hunter[last], letter: 'c' },
    Mark { spot: trails.prey[last], letter: 'g' },
  ]
  if swerve is some(deciding) {
    marks.push(Mark { spot: trails.hunter[deciding.step], letter: '!' })
    marks.push(Mark { spot: trails.prey[deciding.step], letter: 'S' })
  }

  if track.ending is :caught and last == track.steps() {
    marks.retain(mark => mark.letter is not 'c' | 'g')
    marks.push(Mark { spot: trails.prey[last], letter: 'X' })
  }

  paths = [
    Path { spots: copy trails.hunter[first..last + 1], ink: '#' },
    Path { spots: copy trails.prey[first..last + 1], ink: '.' },
  ]
  sketch.draw(caption, paths, marks, rows)
}

fn overview(track: Track, swerve: Swerve?) -> List<Text> {
  last = track.steps()

  // A long chase ends more than halfway round the plain, so a bearing between its ends won't do.
  end = lay_out(track, plain.Compass.e.heading()).prey[last]
  trails = lay_out(track, plain.heading_of(end.right, -end.down))
  panel("the whole chase", track, trails, 0, last, swerve, overview_rows)
}

fn close_up(track: Track, swerve: Swerve) -> List<Text> {
  first = max(swerve.step - steps_before_swerve, 0)
  last = min(swerve.step + verdict.steps_to_tell(track, swerve), track.steps())
  trails = lay_out(track, track.fixes[swerve.step].prey.heading)
  panel("the swerve that decided it", track, trails, first, last, swerve, close_up_rows)
}

pub fn draw(track: Track) -> Text {
  swerve = verdict.deciding_swerve(track)
  var lines = overview(track, swerve)
  if swerve is some(deciding) { lines.append(close_up(track, deciding)) }
  lines.push(sketch.bottom_edge())
  lines.push("  C###c cheetah   G...g gazelle   = both   X the catch")
  if swerve is not none {
    lines.push("  S the swerve    ! where the cheetah was at that moment")
  }

  lines.append(verdict.explanation(track))
  lines.join("\n")
}
