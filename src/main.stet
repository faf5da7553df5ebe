// both-feet --shoes HOST:PORT --coach PORT [--data DIR]
//
// Collects contact reports from a racewalker's two shoes, and tells the coach which strides left
// the ground. README.md describes both protocols.
import cli
import net
import serving
import system
import tasks
import server/listener
import server/saved_state
import server/saved_state_disk
import ./coach
import ./shoes
import ./state { database, State }

// Nothing but a shoe's batch or a coach's command changes what's saved, and only the coach deletes.
claim never uses saved_state.Database.change except [shoes.save, coach.run]
claim never uses State.delete except [coach.run]

data Options is cli.Cli {
  shoes: net.Address,  // where the shoes send their datagrams
  coach: net.Port,     // where the coach connects, on this machine
  data: cli.File?,     // the folder that holds the walks (data by default)
}

fn serve(options: Options) {
  _serving = serving.begin()
  socket = net.listen_udp(options.shoes.host, options.shoes.port)

  // The coach doesn't sign in, so only this machine may read or delete a walk.
  has_listened = listener.serve(
    "127.0.0.1",
    options.coach,
    coach.options,
    port => Console.line("ready for the coach on port {port}"),
    connection => coach.handle_connection(edit connection),
    coach.send_goodbye,
    background: () => {
      shoes.serve(socket)
      if not tasks.is_canceled() {
        Log.line("the shoes' socket failed")
        tasks.quit(1)
      }
    },
  )
  if not has_listened { tasks.quit(1) }
}

fn main() {
  system.private_file_modes()  // so that this machine's other users can't read what it saves
  options = cli.read<Options>("both-feet")
  data: Path = options.data?.path() else "data"
  with saved_state.Store = saved_state_disk.open_in(database, data) {
    database.upkeep().run(() => serve(options))
  }
}
