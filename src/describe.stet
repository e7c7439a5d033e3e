// What a player is shown on asking. Other animals only ever reach this module as figures.
import unicode
import ./body { Body, highest_leap, mouthfuls_per_fawn }
import ./plain { Compass, Pasture, Point }
import ./player { Score }
import ./sight { Figure, View }
import ./words { km_per_hour, label, meters, percentage }

pub fn way_to(view: View, place: Point) -> Text {
  here = view.me.place
  "{meters(here.distance_to(place))} {Compass.nearest(here.bearing_to(place)).word}"
}

pub fn condition(view: View) -> Text {
  body = view.body
  ability = match body.species {
    :gazelle => "leap {highest_leap(body.strength, body.speed)} cm"
    :cheetah => "reach {km_per_hour(body.top_speed())}"
  }

  "Strength {percentage(body.strength)}, peak {percentage(body.peak)}. You could {ability}."
}

fn prime_and_fawn(body: Body) -> Text {
  fawn = match body.fawn {
    some(eaten) => "Your fawn has had {eaten} of {mouthfuls_per_fawn} mouthfuls."
    none => "You carry no fawn."
  }

  "Prime {percentage(body.prime())}. {fawn}"
}

pub fn me(view: View, own: Score) -> Text {
  match view.me.species {
    :gazelle => "{condition(view)}\n{prime_and_fawn(view.body)}\n{score(own)}"
    :cheetah => "{condition(view)}\n{score(own)}"
  }
}

// A rival's speed is left out, since flat out it would give its strength away.
fn with_speed(view: View, figure: Figure, movement: Str) -> Text {
  if view.rival?.tag == figure.tag { return movement }
  "{movement} at {km_per_hour(figure.speed)}"
}

fn activity(view: View, figure: Figure) -> Text {
  // All that's said of a rival is one word.
  claim if view.rival == figure and figure.is_in_chase {
    result == "chasing" or result == "fleeing"
  }

  is_cheetah = figure.species is :cheetah
  if figure.is_in_chase {
    return with_speed(view, figure, if is_cheetah { "chasing" } else { "fleeing" })
  }

  if figure.is_grazing { return "grazing" }
  if figure.speed > 0 {
    return with_speed(view, figure, "heading {Compass.nearest(figure.heading).word}")
  }

  if is_cheetah { "lying still" } else { "standing" }
}

// The last cells of a row. The bar has a mark for each 10 cm.
fn leap_seen(view: View, figure: Figure) -> List<Text> {
  if figure.species is :cheetah { return [] }
  leap = view.memory.leap_of(figure.tag) else return ["no leap seen"]
  [
    "leapt {"{leap.height}".pad_start(3)} cm {"|".repeat(leap.height / 10)}",
    "{leap.beats_ago.with_noun("beat", "beats")} ago",
  ]
}

fn way_to_pasture(view: View, pasture: Pasture) -> Text {
  way = "{pasture.name} {way_to(view, pasture.place)}"
  if pasture != view.rain.pasture { return way }
  "{way} (green for {view.rain.beats_left.with_noun("beat", "beats")})"
}

pub fn look(view: View) -> Text {
  pastures = Pasture.all.map(pasture => way_to_pasture(view, pasture))
  rows = view.others
    .sorted_by(other => (Int(other.species), view.distance_to(other)))
    .map(other => {
      cells: List<Text> = [
        "  {words.title(other)}",
        way_to(view, other.place),
        activity(view, other),
      ]
      cells + leap_seen(view, other)
    })

  sightings = if rows.is_empty() {
    "  Nothing but grass."
  } else {
    unicode.format_table(rows, []).trim_end()
  }

  [
    "You are {view.me.species.name} {label(view.me)}, {activity(view, view.me)}. {condition(view)}",
    "Pastures: {pastures.join(", ")}.",
    sightings,
  ].join("\n")
}

pub fn scoreboard(scores: [Score]) -> Text {
  gazelles = scores
    .filter(each => each.species is :gazelle)
    .sorted_by(each => (each.best.rank(), each.name[..]))
  cheetahs = scores.filter(each => each.species is :cheetah).sorted_by(each => -each.wins)
  (gazelles + cheetahs).map(each => score(each)).join("\n")
}

pub fn best(scores: [Score]) -> Text {
  if scores.is_empty() { "No fawn has been raised yet." } else { scoreboard(scores) }
}

pub fn score(player: Score) -> Text {
  name = player.name
  match player.species {
    :gazelle => {
      fawns = player.fawns.with_noun("fawn", "fawns")
      escapes = player.wins.with_noun("escape", "escapes")
      times = player.losses.with_noun("time", "times")
      "{name}, gazelle: {fawns}, best {player.best.fawns}, {escapes}, caught {times}"
    }
    :cheetah => "{name}, cheetah: {player.wins.with_noun("catch", "catches")}, {player.losses.with_noun("miss", "misses")}"
  }
}
