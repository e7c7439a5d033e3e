// honest-leap --listen HOST:PORT [--data DIR] [--beat 1s]
//
// A savanna where cheetahs choose their chases by watching gazelles show off.
import cli
import net
import system
import tasks
import server/listener
import server/saved_state
import ./beat
import ./chase { Chase }
import ./heartbeat
import ./lobby { Lobby }
import ./savanna { Savanna }
import ./state { database, State }
import ./talk

// Only a beat gives orders, passes time, or moves an animal on or off the plain.
claim never uses Savanna.obey except [beat.run]
claim never uses Savanna.run_beat except [beat.run]
claim never uses Savanna.admit except [beat.run]
claim never uses Savanna.release except [beat.run]
claim never uses State.set_whereabouts except [beat.run]

// Only an order starts a chase.
claim never uses Chase.new except [Savanna.obey]

type Period = Duration where 10ms <= it <= heartbeat.longest_period

data Options is cli.Cli {
  listen: net.Address,  // where players connect
  data: cli.File?,      // the folder that holds the savanna (data by default)
  beat: Period = 1s,    // how long players have between moves
}

fn serve(options: Options) {
  address = options.listen
  has_listened = listener.serve(
    address.host,
    address.port,
    talk.options,
    port => Console.line("listening on {address.line_with_port(port)}"),
    connection => talk.handle_connection(edit connection),
    talk.send_goodbye,
    background: () => heartbeat.run(options.beat),
  )
  if not has_listened { tasks.quit(1) }
}

fn main() {
  system.private_file_modes()
  options = cli.read<Options>("honest-leap")
  folder: Path = options.data?.path() else "data"
  with saved_state.Store = database.open_in(folder) {
    with Lobby = lobby.new(awaited: database.state().savanna.players()) {
      database.upkeep().run(() => serve(options))
    }
  }
}
