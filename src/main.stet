// cave --listen HOST:PORT [--data DIR] [--day DURATION]
//
// The Shared Cheese Cave, a game that players reach with a line-by-line client such as nc.
import cli
import net
import system
import tasks
import server/account
import server/jobs
import server/listener
import server/saved_state
import ./night
import ./state { database }
import ./talk

type DayLength = Duration where it >= 100ms, "has to be at least 100ms"

data Options is cli.Cli {
  listen: net.Address,  // where players connect
  data: cli.File?,      // the folder that holds the cave (data by default)
  day: DayLength = 1m,  // how long a day in the cave lasts
}

fn serve(address: net.Address, day: DayLength) {
  has_listened = listener.serve(
    address.host,
    address.port,
    talk.options,
    port => Console.line("listening on {address.line_with_port(port)}"),
    connection => talk.handle_connection(edit connection),
    talk.send_goodbye,
    background: () => jobs.every(database, "night", day, (state, _) => night.pass(edit state)),
  )
  if not has_listened { tasks.quit(1) }
}

fn main() {
  system.private_file_modes()  // so that this machine's other users can't read what it saves
  options = cli.read<Options>("cave")
  account.reserve_hash_memory()
  data: Path = options.data?.path() else "data"
  with saved_state.Store = database.open_in(data, saved_state.Options {}) {
    with account.LoginCache = account.MemoryLoginCache.new() {
      database.upkeep().run(() => serve(options.listen, options.day))
    }
  }
}
