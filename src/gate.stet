// The start of a connection, where a player joins or comes back.
import codec
import error
import server/listener
import server/rate
import server/rules
import ./body { Species }
import ./player { max_name_size, Name, Player }
import ./state { database, JoinRefusal, State }

pub const max_line_size = 256

const new_names = rate.Rate { name: "new names", n: 300, per: 1h }

const how_to_enter = """
    join NAME gazelle   show off, save your strength, and swerve at the last moment
    join NAME cheetah   watch the leaps, pick your target, and sprint
    resume NAME KEY     come back as you left
  """

// Returns the player's name, or none if the connection has to end.
pub fn sign_in(edit connection: listener.Connection) -> Name? {
  // A connection only gets a name that it has just registered, or whose key it gave.
  claim if succeeds and result is some(name) {
    (any State.join(_, joined, _) returned _ { joined == name })
      or (any State.accepts_key(_, asked, _) returned is_right { is_right and asked == name })
  }

  connection.send("THE HONEST LEAP\n{how_to_enter}\n")
  loop {
    connection.mark_idle()
    line = connection.read_line(max_line_size).utf8_lossy().lower_ascii()
    match line.words().list() {
      ["join", name, species] => if join(edit connection, name, species) is some(joined) {
        return joined
      }
      ["resume", name, key] => return resume(edit connection, name, key)
      [] | ["join" | "resume" | "help" | "look", ..] => connection.send("{how_to_enter}\n")
      // This may be another protocol, whose later lines mustn't run as commands.
      else => {
        connection.send("Begin with join or resume. Goodbye.\n")
        return none
      }
    }
  }
}

fn join(edit connection: listener.Connection, name_word: Str, species_word: Str) -> Name? {
  name = Name.of(name_word)
    else return refuse(edit connection, "A name is 2 to {max_name_size} letters, from a to z.")
  species = Species.from_name(species_word)
    else return refuse(edit connection, "You can be a gazelle or a cheetah.")
  if not rate.spend(new_names, "{connection.source()}", 1) {
    return refuse(edit connection, "Too many have joined from your address. Try again later.")
  }

  key = codec.hex(Random.bytes(16))
  come_back = "resume {name} {key}"
  database.change(rules.no_caller(), (state, _) => state.join(name, Player(key, species))) catch e {
    return refuse(edit connection, match e {
      JoinRefusal(:name_taken) => "That name is taken."
      JoinRefusal(:no_room) => "The savanna has no room for more names."
      error.Error(failure) => {
        Log.line("can't save a new player: {failure}")
        if failure.had_no_effect() {
          "The savanna can't be saved just now. Try again later."
        } else {
          "You may not have been saved. To find out, try this later: {come_back}"
        }
      }
    })
  }

  connection.send("Welcome, {name}. Keep this line to come back: {come_back}\n")
  name
}

fn resume(edit connection: listener.Connection, name_word: Str, key: Str) -> Name? {
  if Name.of(name_word) is some(name) and database.state().accepts_key(name, key) {
    connection.send("Welcome back, {name}.\n")
    return name
  }

  refuse(edit connection, "That name and key don't match. Goodbye.")
}

fn refuse(edit connection: listener.Connection, reason: Str) -> Name? {
  connection.send("{reason}\n")
  none
}
