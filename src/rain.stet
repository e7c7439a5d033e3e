// The rain, which keeps one pasture green at a time.
import ./plain { meter, Pasture, Point }

const beats_green = 300
const green_radius = 40 * meter

type BeatsLeft = Int where 1 <= it <= beats_green

pub data Rain { pasture: Pasture = :acacia, beats_left: BeatsLeft = beats_green }

pub fn Rain.is_green_at(self, place: Point) -> Bool {
  place.is_within(green_radius, @pasture.place)
}

pub fn Rain.pass_beat(edit self) {
  if @beats_left > 1 { @beats_left -= 1 } else { self = Rain { pasture: @pasture.next() } }
}
