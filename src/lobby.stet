// Who is connected, what they've asked for, and what they've yet to be sent. None of this is saved.
import shared_state { SharedState, Table, Visitor }
import tasks
import server/listener
import ./beat { Input, Request }
import ./player { Name }

pub const max_requests_per_beat = 4
pub const max_outbox_size = 64 << 10
const output_added = tasks.Notify.new()

// A player has one seat, which belongs to their latest connection.
data Seat {
  connection: Int,
  requests: List<Request> = [],
  outbox: Text = "",
  is_behind: Bool = false,
}

pub type Seats {
  seats: Table<Text, Seat> = Table(),
  connections: Int = 0,
  notice: Text = "",         // Each connection is sent this as it sits down.
  awaited: List<Name> = [],  // Those who were cut off by the server's stopping, and aren't back.
}

fn Seats.visit_tables(edit self, edit visitor: Visitor) { @seats.visit(edit visitor) }

pub shared port Lobby = SharedState<Seats>

// `awaited` is the players whose animals were on the plain when the server last stopped.
pub fn new(awaited: [Name]) -> SharedState<Seats> {
  shared_state.new(Seats { awaited: copy awaited }, Seats.visit_tables)
}

fn Seats.is_held(self, name: Str, connection: Int) -> Bool {
  @seats.get(name)?.connection == connection
}

// ## For a connection

// However a connection ends, its Ticket is dropped, and that frees the seat.
pub unique type Ticket { pub readonly name: Name, pub readonly was_awaited: Bool, connection: Int }
  cleanup leave(name, connection)

pub fn sit(name: Name) -> Ticket {
  (connection, was_awaited) = shared_state.change(Lobby, (lobby, tx) => {
    lobby.connections += 1
    is_awaited = lobby.awaited.has(name)
    lobby.awaited.retain(other => other != name)
    lobby.seats.put(name, Seat { connection: lobby.connections, outbox: lobby.notice })
    tx.wake_all(output_added.derive_from_text(name))
    (lobby.connections, is_awaited)
  })

  Ticket { name, was_awaited, connection }
}

fn leave(name: Name, connection: Int) {
  // A shutdown ends the connections first, and beats go on until the last has closed.
  is_stopping = listener.is_stopping()
  shared_state.change(Lobby, (lobby, _) => {
    if not lobby.is_held(name, connection) { return }
    lobby.seats.remove(name)
    if is_stopping { lobby.awaited.push(name) }
  })
}

// Returns false if the request won't be carried out.
pub fn Ticket.request(self, request: Request) -> Bool {
  shared_state.change(Lobby, (lobby, _) => {
    if not lobby.is_held(@name, @connection) { return false }
    edit seat = lobby.seats.at_to_edit(@name)
    if seat.requests.size >= max_requests_per_beat { return false }
    seat.requests.push(request)
    true
  })
}

pub type Mail = news(Text) | replaced | fell_behind

pub fn Ticket.notify(self) -> tasks.Notify { output_added.derive_from_text(@name) }

pub fn Ticket.has_mail(self) -> Bool {
  shared_state.read(Lobby, lobby => {
    if not lobby.is_held(@name, @connection) { return true }
    seat = lobby.seats.at(@name)
    seat.is_behind or not seat.outbox.is_empty()
  })
}

pub fn Ticket.take_mail(self) -> Mail {
  shared_state.change(Lobby, (lobby, _) => {
    if not lobby.is_held(@name, @connection) { return Mail.replaced }
    edit seat = lobby.seats.at_to_edit(@name)
    if seat.is_behind { Mail.fell_behind } else { Mail.news(replace(edit seat.outbox, "")) }
  })
}

// ## For the beat

pub fn present() -> List<Name> {
  names = shared_state.read(Lobby, lobby => lobby.seats.keys())
  names.sorted().map(name => Name.of(name) else panic("only a Name gets a seat"))
}

// Takes the waiting requests. Players go in the order of `names`.
pub fn take_input(names: [Name]) -> Input {
  shared_state.change(Lobby, (lobby, _) => {
    var input = Input { present: copy names, awaited: lobby.awaited }
    for name in names {
      edit seat = lobby.seats.get_to_edit(name) else continue
      for request in replace(edit seat.requests, []) { input.requests.push((name, request)) }
    }

    input
  })
}

// Sets the lines that those who arrive from now on are told first.
pub fn post_notice(lines: [Text]) {
  shared_state.change(Lobby, (lobby, _) => lobby.notice = lines.map(line => line + "\n").join(""))
}

pub fn tell(name: Str, lines: [Text]) {
  if lines.is_empty() { return }
  text = lines.join("\n") + "\n"
  shared_state.change(Lobby, (lobby, tx) => {
    edit seat = lobby.seats.get_to_edit(name) else return
    if seat.outbox.size > max_outbox_size { seat.is_behind = true } else { seat.outbox.add(text) }
    tx.wake_all(output_added.derive_from_text(name))
  })
}
