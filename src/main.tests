// These tests run the real main on a simulated network, disk and clock.
import tasks
import server/scenarios {
  close, kill, move_clock, power_loss, send_sigterm, set_disk_fault, start, wait, write_bytes,
  write_bytes_until, write_file,
}
import ./reading { number_after }

with scenarios

fn with_server(scenario: fn()) { with_beat("1s", scenario) }

fn with_beat(period: Str, scenario: fn()) {
  scenarios.run(main, settings: ["--listen", "127.0.0.1:8090", "--beat", period], scenario)
}

// Sends text on the named connection, and returns what arrives until `wanted` has.
fn exchange(connection: Str, text: Str, wanted: Str, patience: Duration) -> Text {
  reply = write_bytes_until(connection, text, patience, so_far => so_far.bytes().contains(wanted))
  reply.bytes().utf8_lossy()
}

fn send(connection: Str, line: Str, wanted: Str, patience: Duration = 5s) -> Text {
  exchange(connection, "{line}\n", wanted, patience)
}

fn hears(connection: Str, wanted: Str, patience: Duration) -> Bool {
  exchange(connection, "", wanted, patience).contains(wanted)
}

fn answers(connection: Str, line: Str, wanted: Str, patience: Duration = 5s) -> Bool {
  send(connection, line, wanted, patience).contains(wanted)
}

// Sends a line, and returns all that arrives in the next five seconds.
fn all_heard(connection: Str, line: Str) -> Text {
  write_bytes_until(connection, "{line}\n", 5s, _ => false).bytes().utf8_lossy()
}

// The number that a look gives the player's own animal.
fn own_number(look: Str) -> Int {
  number_after(look, "You are gazelle #")
    else number_after(look, "You are cheetah #")
    else panic("that's no look")
}

fn line_to_resume(welcome: Str) -> Text? { (try welcome.cut_text("to come back: ").1).cut('\n').0 }

fn name_of(i: Int) -> Text { "p{Char(u8('a' + i / 26))}{Char(u8('a' + i % 26))}" }

// Joins on a connection with the player's name, and returns the line to come back with.
fn join(name: Str, species: Str) -> Text {
  line_to_resume(send(name, "join {name} {species}", "Type help"))
    else panic("{name} wasn't let in")
}

test "only the key's holder can come back, even after a power failure" {
  with_server(() => {
    resume = join("ann", "gazelle")
    bo_resume = join("bo", "cheetah")
    power_loss()
    start([])
    expect answers("thief", "join ANN cheetah", "That name is taken.")
    refusal = write_bytes("thief", bo_resume.replace("resume bo", "resume ann") + "\n", 1s)
    expect refusal.bytes() == "That name and key don't match. Goodbye.\n" and refusal.is_closed()
    expect answers("later", resume, "Welcome back, ann.")
  })
}

test "a bad name or species can be tried again" {
  with_server(() => {
    for name in ["a", "ann2", "abcdefghijklmnopq", "\u{1b}[2J"] {
      expect answers("ann", "join {name} gazelle", "A name is 2 to 16 letters")
    }

    expect answers("ann", "join ann lion", "a gazelle or a cheetah")
    expect answers("ann", "join ann gazelle\r", "Welcome, ann.")
  })
}

test "a stranger's line ends the connection, and the lines after it aren't run" {
  with_server(() => {
    expect answers("stranger", "EHLO example.com\njoin ann gazelle", "Goodbye.")
    expect answers("ann", "join ann gazelle", "Welcome, ann.")
  })
}

test "when several ask for one name at once, one gets it" {
  with_server(() => {
    replies = simulate(only: [], () => {
      tasks.map_index(3, i => send("client-{i}", "join ann gazelle", "Welcome", 1s))
    })

    expect replies.count(reply => reply.contains("Welcome")) == 1
    expect replies.count(reply => reply.contains("That name is taken.")) == 2
  })
}

test "a name that can't be saved isn't given out" {
  with_server(() => {
    set_disk_fault(:full)
    expect answers("ann", "join ann gazelle", "can't be saved just now")
    set_disk_fault(:ok)
    expect answers("ann", "join ann gazelle", "Welcome, ann.")
  })
}

test "a newcomer is shown a herd, and soon sees it show off to a cheetah" {
  with_server(() => {
    welcome = send("ann", "join ann gazelle", "Type help")
    expect welcome.contains("You are gazelle #30 (ann), standing.")
      and welcome.count("  gazelle #") >= 8
    expect hears("ann", " leaps ", 60s)
  })
}

test "the first game in README.md plays as it's shown" {
  with_server(() => {
    expect answers("ann", "join ann gazelle", "You are gazelle #30 (ann), standing.")
    expect answers("ann", "go green", "You get there, and stop.", 60s)
    expect answers("ann", "graze", "You put your head down.")
    for _ in 0..2 { expect hears("ann", "A mouthful. Peak ", 5s) }
    reply = send("ann", "leap 100", "You leap")
    expect reply.contains("You lift your head.") and reply.contains("You leap 100 cm.")
    expect answers("ann", "quit", "Goodbye.")
  })
}

test "an order that's typed ahead is carried out when beats are slow" {
  with_beat("8s", () => {
    expect answers("ann", "join ann gazelle\ngo kopje", "You trot off", 30s)
  })
}

test "at any beat, a first order is carried out, for a new player or one who comes back" {
  with_beat(each("10ms", "2s", "3s", "10s"), () => {
    welcome = send("ann", "join ann gazelle\nleap 10", "You leap", 30s)
    expect welcome.contains("You leap 10 cm.")
    expect answers("ann", "quit", "Goodbye.")
    wait(each(0s, 11s))
    resume = line_to_resume(welcome) else panic("ann wasn't let in")
    expect answers("later", "{resume}\nleap 20", "You leap 20 cm.", 30s)
  })
}

test "coming back takes the animal over from an older connection" {
  with_server(() => {
    resume = join("ann", "gazelle")
    expect answers("second", resume, "You are gazelle #30 (ann)")
    goodbye = write_bytes("ann", "", 1s)
    expect goodbye.bytes().ends_with("another connection. Goodbye.\n") and goodbye.is_closed()

    // The old connection's end doesn't send the animal home, which would change its tag.
    wait(3s)
    expect answers("third", resume, "You are gazelle #30 (ann)")
  })
}

test "time stands still while the savanna can't be saved" {
  with_server(() => {
    _ = join("ann", "gazelle")
    set_disk_fault(:full)
    expect hears("ann", "time stands still", 5s)
    expect not hears("ann", "\n", 10s)
    set_disk_fault(:ok)
    expect hears("ann", "Time moves again.", 30s)
  })
}

test "a player who comes back while time stands still is told so" {
  with_server(() => {
    resume = join("ann", "gazelle")
    set_disk_fault(:full)
    expect hears("ann", "time stands still", 5s)
    expect answers("later", resume, "time stands still")
  })
}

test "whenever a player comes back, they're told once of a stall that's on, and of its end" {
  with_server(() => {
    resume = join("ann", "gazelle")
    close("ann")
    wait(each(0s, 3s))  // Her animal is still out, or has gone home.
    set_disk_fault(:full)
    wait(each(0s, 1s, 3s))
    expect all_heard("later", resume).count("time stands still") == 1

    set_disk_fault(:ok)
    expect hears("later", "Time moves again.", 30s)
    expect not all_heard("last", resume).contains("stands still")
  })
}

test "one player watches another leap, gives chase, and both are shown the track" {
  with_server(() => {
    _ = tasks.all(() => join("ann", "gazelle"), () => join("bo", "cheetah"))
    tag = own_number(send("ann", "look", "Pastures"))
    expect answers("ann", "leap 70", "You leap 70 cm.")
    expect hears("bo", "#{tag} (ann) leaps 70 cm", 1s)
    expect answers("bo", "chase {tag}", "You burst after gazelle #{tag} (ann)!")
    expect hears("ann", "RUN!", 1s)
    expect answers("ann", "l", "You swerve left!")
    expect answers("bo", "stop", "the swerve that decided it")
    expect hears("ann", "the swerve that decided it", 1s)
    expect answers(
      "bo",
      "who",
      "ann, gazelle: 0 fawns, best 0, 1 escape, caught 0 times\nbo, cheetah: 0 catches, 1 miss\n",
    )
  })
}

test "orders beyond four in a beat are dropped, and the player is told" {
  with_server(() => {
    _ = join("ann", "gazelle")
    reply = send("ann", "stop\nstop\nstop\nstop\nleap", "You stop")
    expect reply.count("That one was dropped.") == 1 and reply.count("You stop and rest.") == 4
    expect not reply.contains("You leap")
  })
}

test "a player who stops reading doesn't hold up the others" {
  with_server(() => {
    _ = tasks.all(() => join("ann", "gazelle"), () => join("bo", "gazelle"))
    _ = write_bytes_until("bo", "help\n".repeat(1000), 1ms, _ => true)
    wait(3s)
    expect answers("ann", "leap 70", "You leap 70 cm.")
  })
}

fn strength(connection: Str) -> Int {
  number_after(send(connection, "me", "escapes"), "Strength ") else panic("no strength was told")
}

test "strength that's spent stays spent through a day away and a restart" {
  with_server(() => {
    resume = join("ann", "gazelle")
    for _ in 0..4 { expect answers("ann", "leap", "You leap") }
    tired = strength("ann")
    expect answers("ann", "quit", "Goodbye.")
    wait(1m)
    start([])
    move_clock(24h)
    expect answers("later", resume, "Type help")
    expect tired <= strength("later") <= tired + 1
  })
}

test "a cheetah's lost peak stays lost through leaving and a power failure" {
  with_server(() => {
    (_, resume) = tasks.all(() => join("ann", "gazelle"), () => join("bo", "cheetah"))
    tag = own_number(send("ann", "look", "Pastures"))
    expect answers("bo", "chase {tag}", "You burst after")
    expect answers("bo", "quit", "Goodbye.")
    wait(30s)
    power_loss()
    start([])
    expect answers("later", resume, "peak 81%")
  })
}

test "whatever fails, a leap that a player was told of has been paid for" {
  with_server(() => {
    resume = join("ann", "gazelle")
    fresh = strength("ann")
    has_leapt = simulate(() => {
      was_told = answers("ann", "leap 125", "You leap 125 cm.", 2s)
      close("ann")  // Otherwise she'd rest on the plain while the server recovers.
      was_told
    })

    expect answers("later", resume, "Type help", 30s)
    expect not has_leapt or strength("later") <= fresh - 3
  })
}

test "a chase that a power failure interrupts is still finished, scored and drawn" {
  with_server(() => {
    (resume, _) = tasks.all(() => join("ann", "gazelle"), () => join("bo", "cheetah"))
    tag = own_number(send("ann", "look", "Pastures"))
    expect answers("bo", "chase {tag}", "You burst after")
    power_loss()
    start([])
    wait(45s)
    expect answers("later", "{resume}\ntrack", "(ann) escaped: cheetah")
    expect answers("later", "me", "1 escape,")
  })
}

// ## A connection's limits

test "a line may have 256 bytes, and a longer one ends the connection" {
  with_server(() => {
    _ = join("ann", "gazelle")
    reply = write_bytes("ann", "x".repeat(256) + "\n", 1s)
    expect reply.bytes() == "That isn't a command. Type help for the list.\n"
      and not reply.is_closed()
    goodbye = write_bytes("ann", "x".repeat(257) + "\n", 1s)
    expect goodbye.bytes() == "That line is too long. Goodbye.\n" and goodbye.is_closed()
  })
}

const how_to_enter = """
    join NAME gazelle   show off, save your strength, and swerve at the last moment
    join NAME cheetah   watch the leaps, pick your target, and sprint
    resume NAME KEY     come back as you left
  """

test "a newcomer who is lost is shown how to enter, and stays connected" {
  with_server(() => {
    expect hears("ann", how_to_enter, 1s)
    for line in ["", "help", "look", "join ann"] {
      reply = write_bytes("ann", "{line}\n", 1s)
      expect reply.bytes() == "{how_to_enter}\n" and not reply.is_closed()
    }
  })
}

test "five minutes' silence ends a connection only before sign-in" {
  with_server(() => {
    _ = join("bo", "cheetah")
    expect hears("stranger", how_to_enter, 1s)
    expect not hears("stranger", "\n", 298s)
    goodbye = write_bytes("stranger", "", 4s)
    expect goodbye.bytes() == "You've been silent for too long. Goodbye.\n" and goodbye.is_closed()
    expect answers("bo", "me", "bo, cheetah")
  })
}

test "an address that has taken 300 names can't join again, but can still come back" {
  with_server(() => {
    resume = join(name_of(0), "gazelle")
    close(name_of(0))
    _ = tasks.map(List.filled_by(299, i => name_of(i + 1)), max_tasks: 50, name => {
      _ = join(name, "gazelle")
      close(name)
    })

    expect answers(
      "last",
      "join ann gazelle",
      "Too many have joined from your address. Try again later.\n",
    )
    expect answers("last", resume, "Welcome back, {name_of(0)}.")
  })
}

test "the last that a player hears from a server that's told to stop is a goodbye" {
  with_server(() => {
    _ = join("bo", "cheetah")
    send_sigterm()
    goodbye = write_bytes("bo", "", 1s)
    expect goodbye.bytes().ends_with("The server is stopping. Come back later.\n")
      and goodbye.is_closed()
  })
}

// ## A restart in a chase

type Stop = signal | slow_signal | kill | power_loss

fn restart(how: Stop) {
  match how {
    :signal => send_sigterm()
    :slow_signal => {
      // Half a line holds the shutdown up, so beats pass after the players have been cut off.
      _ = write_bytes("straggler", "join", 1ms)
      send_sigterm()
      close("straggler")
    }
    :kill => kill()
    :power_loss => power_loss()
  }

  start([])
}

// The cheetah bo chases the gazelle ann for two beats. He creeps up to 30 m first, unless the chase
// has to be a long one. Returns their lines to come back with, hers first.
fn two_beats_into_a_chase(is_long: Bool = false) -> (Text, Text) {
  resumes = tasks.all(() => join("ann", "gazelle"), () => join("bo", "cheetah"))
  tag = own_number(send("ann", "look", "Pastures"))
  expect is_long or answers("bo", "go {tag}", "You get there", 30s)
  expect answers("bo", "chase {tag}", "You burst after")
  expect hears("bo", "km/h", 2s)
  resumes
}

// Signs in on a new connection, and returns the first line of the player's last track.
fn last_headline(connection: Str, resume: Str) -> Text {
  reply = send(connection, "{resume}\ntrack", "the whole chase")
  reply.lines().first_where(line => line.starts_with("Track ")) else panic("there's no track")
}

test "a chase goes on through a restart to its own end, and counts once" {
  with_server(() => {
    (ann, bo) = two_beats_into_a_chase()
    restart(each(Stop.all))
    wait(60s)
    headline = last_headline("bo-later", bo)
    expect headline.contains("(ann)") and not headline.contains("gave up")
    expect last_headline("ann-later", ann) == headline

    scores = if headline.contains("(bo) caught") {
      "ann, gazelle: 0 fawns, best 0, 0 escapes, caught 1 time\nbo, cheetah: 1 catch, 0 misses\n"
    } else {
      "ann, gazelle: 0 fawns, best 0, 1 escape, caught 0 times\nbo, cheetah: 0 catches, 1 miss\n"
    }

    expect answers("bo-later", "who", scores)
  })
}

test "a player who comes back in a chase is shown their own speed, and not their rival's" {
  with_server(() => {
    (ann, bo) = two_beats_into_a_chase()
    restart(:kill)
    (resume, own, rival) = each((ann, "(ann), fleeing", "(bo)"), (bo, "(bo), chasing", "(ann)"))
    welcome = send("back", resume, "Type help")
    expect number_after(welcome, "{own} at ") is some(speed) and speed > 0
    expect welcome.lines().first_where(line => line.contains(rival)) is some(row)
      and not row.contains("km/h")
  })
}

test "a cheetah's player who is back in time takes the chase over, and can give it up" {
  with_server(() => {
    (_, bo) = two_beats_into_a_chase()
    restart(each(Stop.all))
    wait(2s)
    expect answers("bo-back", bo, "%  you ")
    _ = send("bo-back", each("stop", "quit"), "\n")
    wait(2s)
    expect last_headline("bo-later", bo).contains("(bo) gave up")
  })
}

test "with no restart, a cheetah whose connection drops gives up at the next beat" {
  with_server(() => {
    (_, bo) = two_beats_into_a_chase()
    close("bo")
    expect hears("ann", "(bo) gave up after 1.0 s.", 1s)
    expect answers("bo-later", "{bo}\nme", "0 catches, 1 miss\n")
  })
}

// `look_in` signs in and quits in one breath, so no beat may ever find the player there.
type Turn = restart(Stop) | come_back | look_in | quit | hang_up | ann_hangs_up | pause
type Turns = List<Turn> where it.size <= 5

test "however players and the server come and go, a cheetah gives up only if its player left" (
  turns: Turns,
) {
  with_server(() => {
    (_, bo) = two_beats_into_a_chase(is_long: true)
    var connection: Text? = "bo", has_left = false, is_ann_on = true
    for i, turn in turns {
      match turn {
        :restart(how) => {
          restart(how)
          connection = none
        }
        :come_back => {
          expect answers("bo-{i}", bo, "Type help")
          connection = "bo-{i}"
        }
        :look_in => {
          expect answers("bo-{i}", "{bo}\nquit", "Goodbye.")
          has_left = true
        }
        :quit | :hang_up => if connection is some(open) {
          if turn is :quit { expect answers(open, "quit", "Goodbye.") } else { close(open) }
          has_left = true
        }
        :ann_hangs_up => if replace(edit is_ann_on, false) { close("ann") }
        :pause => wait(1s)
      }

      if has_left { break }
    }

    wait(45s)
    expect last_headline("bo-later", bo).contains("gave up") == has_left
  })
}

// ## Out of the den

test "a cheetah that's five beats out of its den waits seven more, after a restart" {
  with_server(() => {
    resume = join("bo", "cheetah")
    expect answers("bo", "quit", "Goodbye.")
    wait(2s)
    refusal = "You've only just left your den."
    expect answers("back", "{resume}\nchase 500", refusal)
    for _ in 1..5 { expect answers("back", "chase 500", refusal) }

    restart(each(Stop.signal, :kill, :power_loss))
    expect answers("later", resume, "Type help")
    for _ in 0..7 { expect answers("later", "chase 500", refusal) }
    expect answers("later", "chase 500", "You can't see that one.")
  })
}

// ## Numbers

test "a number is kept back for just 60 beats, with a restart among them" {
  with_server(() => {
    // With the computer's animals, these take the numbers up to 99.
    names = List.filled_by(70, i => name_of(i))
    _ = tasks.map(names, name => join(name, "cheetah"))
    for name in names { close(name) }
    wait(1500ms)  // They all go home in one beat.

    restart(:power_loss)
    wait(59500ms)
    expect own_number(send("bo", "join bo cheetah", "Type help")) > 99
    expect own_number(send("cy", "join cy cheetah", "Type help")) <= 99
  })
}

// ## Age

fn peak(connection: Str) -> Int {
  number_after(send(connection, "me", "caught"), "peak ") else panic("no peak was told")
}

test "a gazelle's count of beats is saved, and stands still while she's away" {
  with_server(() => {
    resume = join("ann", "gazelle")
    born_with = peak("ann")

    // She spends about 35 beats in getting out of the hunters' way.
    for _ in 0..3 { expect answers("ann", "go s", "You get there", 20s) }
    expect answers("ann", "quit", "Goodbye.")
    restart(each(Stop.all))
    wait(100s)
    expect answers("later", resume, "peak {born_with}%")
    wait(30s)
    expect peak("later") == born_with - 1
  })
}

// ## Rain and fawns

test "the rain goes on with nobody connected, but not while the server is down" {
  with_server(() => {
    wait(199s)
    welcome = send("bo", "join bo cheetah", "Type help")
    expect welcome.contains("(green for 100 beats), kopje")
    kill()
    wait(1000s)
    start([])
    resume = line_to_resume(welcome) else panic("bo wasn't let in")
    expect answers("later", resume, "(green for 100 beats), kopje")
  })
}

test "however soon she's back from a restart, she has her fawn, and her head is up" {
  with_server(() => {
    resume = join("ann", "gazelle")
    expect answers("ann", "fawn\ngraze", "A mouthful for your fawn, 2 of 20.", 9s)
    (quits, how) = (each(false, true), each(Stop.all))
    wait(3500ms)
    expect not quits or answers("ann", "quit", "Goodbye.")
    restart(how)
    wait(each(0s, 3s))
    expect answers("later", resume, "(ann), standing.")
    wait(2s)

    // A slow shutdown leaves a quiet connection open, so she's still there for the fourth beat.
    eaten = if how is :slow_signal and not quits { 3 } else { 2 }
    expect answers("later", "me", "Your fawn has had {eaten} of 20 mouthfuls.")
  })
}

test "with no restart, taking over from an older connection doesn't interrupt grazing" {
  with_server(() => {
    resume = join("ann", "gazelle")
    expect answers("ann", "graze", "You put your head down.")
    expect answers("second", resume, "(ann), grazing.") and hears("second", "A mouthful.", 3500ms)
  })
}

// ## Old data

// Saved by a build that had no ages and kept no last tracks. The cheetah bo has just called off his
// chase of the gazelle ann, who has gone home.
const data_before_ages = embed "../test/data_before_ages/"
const old_ann = "resume ann 35fdbdf799e3a9bc72d870851aa03643"
const old_bo = "resume bo 05972520cb4fd7594b1c87b6cbda38f4"
const old_track = """
  Track 1: gazelle #31 (ann) escaped: cheetah #30 (bo) gave up after 0.5 s.
  +-- the whole chase, 84 m across ----------------------------------------+
  | Cc                                                                  Gg |
  +------------------------------------------------------------------------+
    C###c cheetah   G...g gazelle   = both   X the catch
  The gazelle never needed to swerve.
  """

fn with_data(files: [(Str, [u8])], scenario: fn()) {
  scenarios.run(main, autostart: false, settings: ["--listen", "127.0.0.1:8090"], () => {
    for (name, bytes) in files { write_file("data/{name}", bytes) }
    start([])
    scenario()
  })
}

test "data from before the ages opens with the same keys, scores and bodies" {
  with_data(data_before_ages, () => {
    ann = send("ann", "{old_ann}\nme", "ann, gazelle")
    expect ann.contains("Strength 79%, peak 82%. You could leap 159 cm.\nPastures: acacia 11 m ")
    expect ann.contains("ann, gazelle: 0 fawns, best 0, 1 escape, caught 0 times\n")
    bo = send("bo", "{old_bo}\nme", "bo, cheetah")
    expect bo.contains("Strength 81%, peak 81%. You could reach 100 km/h.\nPastures: acacia 78 m ")
    expect bo.contains("bo, cheetah: 0 catches, 1 miss\n")
    expect answers("bo", "best", "No fawn has been raised yet.\n")
  })
}

// A pack of cheetahs start chases and call them off at once, until this track has been drawn.
fn chase_until_track(number: Int) {
  pack = List.filled_by(26, i => "pack{Char(u8('a' + i))}")
  _ = tasks.map(pack, name => join(name, "cheetah"))
  while not answers(pack[0], "track {number}", "Track {number}: ", 1s) {
    _ = tasks.map(pack, name => {
      sight = send(name, "look", "Pastures").cut_text("Pastures").1 else panic("no answer")
      tag = number_after(sight, "  gazelle #") else panic("no gazelle is in sight")
      exchange(name, "chase {tag}\nstop\n", "Rest here", 2s)
    })

    wait(11s)
  }
}

test "a last track in that data is still its players' after a thousand chases and a restart" {
  with_data(data_before_ages, () => {
    chase_until_track(1002)
    restart(:kill)
    expect answers("ann", "{old_ann}\ntrack", old_track) and answers("ann", "track 1", old_track)
    expect answers("ann", "track 2", "There's no such track, or it has faded.")
    _ = join("cy", "cheetah")
    expect answers("cy", "track 1", "There's no such track, or it has faded.")
  })
}

// Saved by the last build that had no rain. The gazelle ann escaped from the cheetah bo, and went
// home a little over 130 beats old.
const data_before_rain = embed "../test/data_before_rain/"

test "data from before the rain opens at acacia's first beat, with a prime that goes by age" {
  with_data(data_before_rain, () => {
    ann = send("ann", "resume ann bc7d1ad97a40a541de46c205e38d5d5c\nme", "ann, gazelle")

    // It took a beat to bring her out.
    expect ann.contains("Pastures: acacia 144 m north (green for 299 beats), kopje")
    expect ann.contains("""
      Strength 64%, peak 64%. You could leap 129 cm.
      Prime 98%. You carry no fawn.
      ann, gazelle: 0 fawns, best 0, 1 escape, caught 0 times
      """)
    expect answers("ann", "track", "Track 1: gazelle #30 (ann) escaped: cheetah #31 (bo) gave up")
    expect answers("ann", "best", "No fawn has been raised yet.\n")
  })
}

// Saved by the last build that had no waits for dens or numbers. The cheetah bo is in his den, and
// the cheetah cy is on the plain.
const data_before_waits = embed "../test/data_before_waits/"

test "in data from before the waits, only a cheetah that was in its den has to wait" {
  with_data(data_before_waits, () => {
    expect answers("cy", "resume cy 684eafdc9f47eb570452b88c7f4787a5\nchase 1", "You burst after")
    bo = send("bo", "resume bo abc7b35a0f1513a58d4e12f058dbc67d\nchase 2", "your den.")
    expect bo.contains("You are cheetah #32 (bo)")
      and bo.contains("You've only just left your den.")
  })
}
