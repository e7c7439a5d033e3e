// How numbers and animals are written for players.
import ./body { percent, steps_per_second }
import ./plain { meter }
import ./sight { Figure }

pub fn meters(centimeters: Int) -> Text { "{(centimeters + meter / 2) / meter} m" }

pub fn km_per_hour(speed: Int) -> Text { "{(speed * 36 + 500) / 1000} km/h" }

pub fn seconds(steps: Int) -> Text { "{steps / steps_per_second}.{steps % steps_per_second} s" }

pub fn percentage(strength: Int) -> Text { "{strength / percent}%" }

pub fn label(figure: Figure) -> Text {
  if figure.player is some(name) { "#{figure.tag} ({name})" } else { "#{figure.tag}" }
}

pub fn title(figure: Figure) -> Text { "{figure.species.name} {label(figure)}" }

expect meters(149) == "1 m" and meters(150) == "2 m"
expect km_per_hour(3000) == "108 km/h"
expect seconds(123) == "12.3 s"
