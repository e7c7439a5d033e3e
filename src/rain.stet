// The rain, which keeps one pasture green at a time.
import ./plain { Pasture }

const beats_green = 300

type BeatsLeft = Int where 1 <= it <= beats_green

pub data Rain { pasture: Pasture = :acacia, beats_left: BeatsLeft = beats_green }

pub fn Rain.pass_beat(edit self) {
  if @beats_left > 1 { @beats_left -= 1 } else { self = Rain { pasture: @pasture.next() } }
}
