// Keeps the savanna moving, whether or not anyone is connected. Each beat is one change to the
// store, and players hear of it only once it's on disk.
import random
import tasks
import server/rules
import ./beat
import ./lobby
import ./news
import ./state { database }

pub const longest_period = 10s

pub fn run(period: Duration) {
  var is_stalled = false, pause = period
  while tasks.sleep(pause) is :woke {
    began = Clock.monotonic()
    was_stalled = is_stalled
    is_stalled = false
    tasks.isolated(run_beat) catch e {
      if tasks.is_canceled() { return }
      if not was_stalled {
        Log.line("the savanna has stopped, since a beat failed: {e}")
      }

      is_stalled = true
    }

    if is_stalled != was_stalled { announce(is_stalled) }

    // However slow a beat was, players get some time to answer it.
    pause = max(period - (Clock.monotonic() - began), period / 2)
  }
}

fn run_beat() {
  // Each player is sent the news that was made for them.
  claim before lobby.tell(name, lines) {
    last news.for_player(reader, _, _, _) returned made and reader == name and made == lines
  }

  seed = Random.bytes(8).load_le64(0)

  // If two players want the same gazelle, chance decides, and not their names.
  var names = lobby.present(), shuffler = random.stream(seed, 1)
  shuffler.shuffle(edit names)
  input = lobby.take_input(names)

  // Nothing else changes the savanna, except to lift the head of a player who is back from a
  // restart. So these are the states on either side of this beat.
  before = database.state()
  outcome = database.change(rules.no_caller(), (state, _) => {
    var rng = random.new(seed)
    beat.run(edit state, input, edit rng)
  })

  after = database.state()

  for name in input.present {
    lobby.tell(name, news.for_player(name, before, outcome, after))
  }
}

// Even an empty change waits for the one before it. If it fails, so will a beat, which is
// announced.
pub fn wait_for_beat_under_way() {
  database.change(rules.no_caller(), (_, _) => {}) catch _ {}
}

fn announce(is_stalled: Bool) {
  line = if is_stalled {
    "The savanna can't be saved, so time stands still. Orders are lost until it moves again."
  } else {
    "Time moves again."
  }

  for name in lobby.present() { lobby.tell(name, [line]) }
  lobby.post_notice(if is_stalled { [line] } else { [] })
}
