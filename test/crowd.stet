// Fills the built server with players, has every cheetah chase at once, and then restarts it.
import error
import exec
import net
import settings
import tasks

const pairs = 100

type Client { socket: net.Conn, unread: Text = "" }

fn Client.connect(port: net.Port) -> Client { Client { socket: net.connect("127.0.0.1", port) } }

fn Client.say(self, line: Str) { @socket.add("{line}\n".bytes) }

fn Client.next_line(edit self) -> Text {
  while not @unread.has('\n') {
    bytes = tasks.limit_waits(60s, () => @socket.next()) else panic("the server hung up")
    @unread.add(bytes.utf8_lossy())
  }

  text = replace(edit @unread, "")
  (line, later) = text.cut('\n')
  @unread.add(later else "")
  line
}

// Skips to `lead`, and returns the rest of its line.
fn Client.hear(edit self, lead: Str) -> Text {
  loop {
    line = @next_line()
    if line.cut_text(lead).1 is some(rest) { return rest }
  }
}

fn name_of(i: Int) -> Text { "p{Char(u8('a' + i / 26))}{Char(u8('a' + i % 26))}" }

fn with_server(port: net.Port, play: fn() fails error.Error) {
  program = Env.get("PROGRAM") else panic("PROGRAM isn't set")
  command = exec.any_program(program, ["--listen", "127.0.0.1:{port}", "--beat", "200ms"])
  :started(server) = exec.start(command, exec.Start { output: :pipe, error: :inherit })
    else panic("the server didn't start")
  if Exec.stream(server, :output)?.next() is none { panic("the server didn't start") }
  play()
  if exec.stop(server, :term, 10s) is not :exited(0) { panic("the server didn't stop cleanly") }
}

// Returns the line that the first player, a gazelle, can come back with.
fn play_in_a_crowd(port: net.Port) -> Text {
  var clients = List<Client>()
  for i in 0..2 * pairs {
    clients.push(Client.connect(port))
    clients[i].say("join {name_of(i)} {if i < pairs { "gazelle" } else { "cheetah" }}")
  }

  resume = clients[0].hear("to come back: ")
  for edit client in clients { _ = client.hear("Type help") }
  var latecomer = Client.connect(port)
  _ = latecomer.hear("The savanna is full")

  for i in 0..pairs { clients[i].say("leap") }
  for i in 0..pairs { _ = clients[i].hear("You leap ") }

  // Each cheetah picks a different gazelle among those that it can see.
  var taken = Set<Text>(), hunters = List<Int>()
  for i in pairs..2 * pairs {
    clients[i].say("look\nme")
    _ = clients[i].hear("You are cheetah")
    loop {
      line = clients[i].next_line()
      if line.starts_with("Strength") { break }
      tag = (line.strip_prefix("  gazelle #") else continue).cut(' ').0
      if hunters.last() == i or not taken.add(tag) { continue }
      clients[i].say("chase {tag}")
      hunters.push(i)
    }
  }

  var tracks = 0
  for i in hunters {
    // A computer-run hunter may have got there first, or the gazelle may have left its sight.
    loop {
      line = clients[i].next_line()
      if line.starts_with("Track ") { tracks += 1 }
      if line.starts_with("Track ")
          or line.contains("can't see")
          or line.contains("already being") {
        break
      }
    }
  }

  if tracks < pairs / 2 { panic("too few chases were drawn") }
  resume
}

fn main() {
  port = settings.port("PORT") else panic("PORT isn't set")
  var resume = ""
  with_server(port, () => resume = play_in_a_crowd(port))
  with_server(port, () => {
    var client = Client.connect(port)
    client.say("{resume}\ntrack 1")
    _ = client.hear("Welcome back")
    _ = client.hear("the whole chase")
  })
}
