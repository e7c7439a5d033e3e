// Handles one connection.
import net
import server/listener
import ./gate

pub const max_connections = 200

pub const options: listener.Options = listener.Options {
  max_connections,
  files_per_connection: 0,
  idle_timeout: 5m,
  shutdown_timeout: 4s,
}

pub fn handle_connection(edit connection: listener.Connection) { _ = gate.sign_in(edit connection) }

pub fn send_goodbye(socket: net.Conn, reason: listener.EndReason) {
  farewell = match reason {
    :full => "The savanna is full. Try again later.\n"
    :draining => "The server is stopping. Come back later.\n"
    :idle => "You've been silent for too long. Goodbye.\n"
    :too_long => "That line is too long. Goodbye.\n"
    :stopped(_) | :closed | :aborted => return
  }

  _ = Net.write(socket, farewell)
}
