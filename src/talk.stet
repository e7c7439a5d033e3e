// Handles one connection.
import net
import server/listener
import server/rules
import ./commands
import ./describe
import ./gate
import ./heartbeat
import ./lobby { Ticket }
import ./news
import ./player { Name }
import ./state { database }

pub const max_connections = 200

const players_idle_timeout = 1h

pub const options: listener.Options = listener.Options {
  max_connections,
  files_per_connection: 0,
  memory_per_connection: 4 * lobby.max_outbox_size,
  idle_timeout: 5m,
  shutdown_timeout: 4s,
}

pub fn handle_connection(edit connection: listener.Connection) {
  // A connection plays and asks only under the name that it signed in with.
  claim before lobby.sit(seated) { last gate.sign_in returned signed_in and signed_in == seated }
  claim before commands.read(_, asker, _) {
    last gate.sign_in returned signed_in and signed_in == asker
  }

  name = gate.sign_in(edit connection) else return
  ticket = lobby.sit(name)
  connection.idle_timeout = players_idle_timeout
  if ticket.was_awaited { lift_head_after_restart(name) }
  greet(edit connection, ticket)
  loop {
    match ticket.take_mail() {
      :news(text) => connection.send(text)
      :replaced => return connection.send("You've come back on another connection. Goodbye.\n")
      :fell_behind => return connection.send("You've fallen too far behind. Goodbye.\n")
    }

    connection.mark_idle()
    line = connection.read_line_or(gate.max_line_size, ticket.notify(), () => ticket.has_mail())
      else continue
    match commands.read(database.state(), name, line.utf8_lossy()) {
      :say(text) => connection.send("{text}\n")
      :request(request) => if not ticket.request(request) {
        connection.send("Too many orders at once. That one was dropped.\n")
      }
      :who => connection.send("{scoreboard()}\n")
      :best => connection.send("{best_scores()}\n")
      :quit => return connection.send("Goodbye.\n")
    }
  }
}

fn scoreboard() -> Text {
  describe.scoreboard(database.state().scores(lobby.present()))
}

fn best_scores() -> Text {
  state = database.state()
  describe.best(state.scores(state.best_names()))
}

// If nothing can be saved, it's the heartbeat's job to say so.
fn lift_head_after_restart(name: Name) {
  database.change(
    rules.no_caller(),
    (state, _) => state.savanna.lift_head_after_restart(name),
  ) catch _ {}
}

fn greet(edit connection: listener.Connection, ticket: Ticket) {
  // A beat that began before they sat down may be sending their animal home.
  heartbeat.wait_for_beat_under_way()
  if situation(ticket) is some(text) { return connection.send("{text}\n") }

  // The next beat brings the animal out and describes it. Lines typed ahead wait for that.
  connection.flush()
  _ = ticket.notify().wait_until(heartbeat.longest_period * 2, () => ticket.has_mail())
}

fn situation(ticket: Ticket) -> Text? {
  state = database.state()
  if state.player(ticket.name).whereabouts is :caught { return news.after_catch }
  news.arrival(try state.view_of(ticket.name)).join("\n")
}

pub fn send_goodbye(socket: net.Conn, reason: listener.EndReason) {
  farewell = match reason {
    :full => "The savanna is full. Try again later.\n"
    :draining => "The server is stopping. Come back later.\n"
    :idle => "You've been silent for too long. Goodbye.\n"
    :too_long => "That line is too long. Goodbye.\n"
    :stopped(_) | :closed | :aborted => return
  }

  _ = Net.write(socket, farewell)
}
