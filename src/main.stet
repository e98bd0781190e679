// wall --listen HOST:PORT --people FILE [--data DIR] [--left NAME,NAME]
//
// A chat relay that keeps those who know of a deal apart from those who trade its companies.
// README.md lists the commands.
import cli
import net
import system
import tasks
import server/listener
import server/saved_state
import server/saved_state_disk
import ./connections
import ./directory
import ./state { database }
import ./vetting { Vetted }

data Options is cli.Cli {
  listen: net.Address,  // where clients connect
  people: cli.File,  // a line for each user: a name, 0 for staff or 1 for a reviewer, and a token
  data: cli.File?,  // the folder that holds all that's saved (data by default)
  left: List<cli.AnyText>,  // those who were taken off the list on purpose, separated by commas
}

// A record and every decision that follows from it are one change. With a limit on its size, enough
// open rooms could keep a reviewer from putting up a wall.
//
// To erase removed rows, the store would rewrite years of talk every day. It has nothing to erase,
// since the records and the transcripts still say whatever such a row did.
const store_options = saved_state.Options {
  max_change_bytes: system.no_limit,
  erase_within: forever,
}

fn run_listener(address: net.Address, vetted: Vetted) {
  has_listened = listener.serve(
    address.host,
    address.port,
    connections.options,
    port => Console.line("listening on {address.line_with_port(port)}"),
    connection => connections.handle(edit connection, vetted.people),
    connections.send_goodbye,
  )
  if not has_listened { tasks.quit(1) }
}

// The exit code is 2 for a bad setting or list of people, 3 if the data is in use, 4 if it's
// damaged, and 1 for any other failure.
pub fn main() {
  system.private_file_modes()  // so that this machine's other users can't read the deals
  options = cli.read<Options>("wall")
  people = directory.load(options.people.path())
  left = Set.of(options.left.flat_map(it => it.text().split(',').map(directory.parse_person)))
  data: Path = options.data?.path() else "data"
  with saved_state.Store = saved_state_disk.open_in(database, data, store_options) {
    vetted = vetting.check_list(database.state(), people, left)
    database.upkeep().run(() => run_listener(options.listen, vetted))
  }
}
