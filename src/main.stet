// matcher --setup FILE --data FOLDER --listen HOST:PORT
//
// Gauges, assembly stations and machinists' displays all connect to the one port, and each is
// served by a task of its own.
import cli
import net
import settings
import tasks
import server/config
import server/listener
import server/rules
import server/saved_state
import server/saved_state_disk
import ./commands
import ./rack { Obstacle }
import ./setup { Setup }
import ./state { database }
import ./talk

// Matches measured housings, shafts and spacers into gearboxes with the right clearance.
data Options {
  setup: cli.File,      // the clearance, the rack and the gauges, as JSON
  data: cli.File,       // where to keep the rack and the record of gearboxes
  listen: net.Address,  // where gauges, stations and displays connect
}

Options is cli.Cli { setup as "--setup FILE", data as "--data FOLDER" }

fn read_setup(file: Path) -> Setup {
  line_setup = settings.json_file<Setup>(file)
  if line_setup.problem() is some(problem) { fail config.exit_error(2, "bad setup: {problem}") }
  line_setup
}

fn adopt(line_setup: Setup) {
  database.change(
    rules.no_caller(),
    (state, _) => commands.adopt(edit state, line_setup),
  ) catch Obstacle(obstacle) {
    fail config.exit_error(2, "the setup can't change while {obstacle.message}")
  }
}

fn serve(address: net.Address) {
  has_listened = listener.serve(
    address.host,
    address.port,
    talk.options,
    port => Console.line("listening on {address.line_with_port(port)}"),
    connection => talk.handle_connection(edit connection),
    talk.send_goodbye,
  )
  if not has_listened { tasks.quit(1) }
}

// The exit code is 2 for a bad option or setup, 3 if the data is in use, 4 if it's damaged, and 1
// for any other failure.
fn main() {
  options = cli.read<Options>("matcher")
  line_setup = read_setup(options.setup.path())
  with saved_state.Store = saved_state_disk.open_in(database, options.data.path()) {
    adopt(line_setup)
    database.upkeep().run(() => serve(options.listen))
  }
}
