import ./duel { Duel }

test "an escape shows the cheetah swinging wide of a left swerve" {
  expect draw(Duel { gazelle_percent: 80, swerve_gap: 6 * meter }.run()) == """
    +-- the whole chase, 321 m across ---------------------------------------+
    |                                                           ######       |
    |                                   ###                  .==.....==#     |
    | C#                             ===...==#            ..==        ..==cg |
    |  ######                      ===      ..====      ..=#                 |
    |       G====.              ..=#             .=======##                  |
    |            ======       ..=#                                           |
    |                 ==!S==..=##                                            |
    |                      ####                                              |
    +-- the swerve that decided it, 57 m across -----------------------------+
    |                                                      .g                |
    |                                                     .                  |
    |                                                    .                   |
    |                                                   .                    |
    |                                                  .                     |
    |                                                 .                      |
    |                                                .                       |
    |                                               .           #c           |
    |                                             ..         ###             |
    |                                         ....       ####                |
    |                                     ....     ######                    |
    |           C##########G==!======S====#########                          |
    +------------------------------------------------------------------------+
      C###c cheetah   G...g gazelle   = both   X the catch
      S the swerve    ! where the cheetah was at that moment
    At 4.6 s the gazelle swerved left, 6 m ahead.
    The gazelle, at 75 km/h, turned 62 degrees on a radius of 16 m.
    The cheetah, at 97 km/h, turned 24 degrees on a radius of 56 m.
    The cheetah missed by 121 cm.
    """
}

test "a catch with no swerve is one straight line, even across the plain's edge" {
  start = Point { east: each(10_000, plain.width - 2000), north: 10_000 }
  expect draw(Duel { gazelle_percent: 80, start }.run()) == """
    +-- the whole chase, 114 m across ---------------------------------------+
    | C#################G==================================================X |
    +------------------------------------------------------------------------+
      C###c cheetah   G...g gazelle   = both   X the catch
    The gazelle never swerved, and was run down.
    """
}

test "a swerve is still shown when the catch comes in the same spot" {
  track = Duel { gazelle_percent: 35, swerve_gap: 151, head_start: 154 }.run()
  rows = draw(track).lines().filter(line => line.starts_with("|"))
  expect rows.any(row => row.has('S')) and rows.any(row => row.has('X'))
}

type Percent = Int where 35 <= it <= 100
type Gap = Int where 0 <= it <= 30 * meter

test "any chase is drawn within its frame, with its swerve" (
  start: Point,
  heading: Heading,
  gazelle_percent: Percent,
  swerve_gap: Gap,
  head_start: Gap,
) {
  track = Duel { gazelle_percent, swerve_gap, head_start, start, heading }.run()
  rows = draw(track).lines().filter(line => line.starts_with("|"))
  expect 1 <= rows.size <= overview_rows + close_up_rows and rows.all(row => row.size == 74)
  expect rows.any(row => row.has('X')) == (track.ending == :caught)
  expect rows.any(row => row.has('S')) == not track.swerves_made.is_empty()
}

test "no mark hides another, however close the chase" {
  duel = Duel {
    gazelle_percent: each(35, 100),
    swerve_gap: each(151, 200, 400, 800),
    head_start: each(154, 210, 500, 3000),
  }

  track = duel.run()
  swerve = verdict.deciding_swerve(track)
  whole = overview(track, swerve)[1..].join("")
  expect whole.count("C") == 1 and whole.count("G") == 1
  expect if track.ending is :caught { whole.has('X') } else { whole.has('c') and whole.has('g') }
  if swerve is some(deciding) {
    for picture in [whole, close_up(track, deciding)[1..].join("")] {
      expect picture.count("S") == 1 and picture.count("!") == 1
    }
  }
}

test "a chase that's given up before its first step can be drawn" {
  run = Duel { gazelle_percent: 80 }.run()
  var pursuit = chase.Chase(run.hunter, run.prey)
  pursuit.note_swerve(:left)
  expect draw(pursuit.give_up()).ends_with("The gazelle never needed to swerve.")
}
