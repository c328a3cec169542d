// RING_KEY=SECRET pump-ring --ring FILE --block NAME [--state FILE]
// pump-ring --ring FILE --block NAME --status
import cli
import settings
import ./client
import ./config
import ./controller
import ./server
import ./wire

// The claims on `server.run` cover every message that's sent, and the program's one controller.
claim never uses wire.seal except [server.run]
claim never uses controller.Controller.new except [server.run]
claim before server.run(_, _, _, _) { not server.run called }

// Runs the valve controller of one block of vines.
data Options is cli.Cli {
  ring: cli.File,    // the ring file, which is the same on every controller
  block: Text,       // the block's name in that file
  state: cli.File?,  // where the controller keeps the pauses and the turn
  status: Bool,      // print that controller's status instead
}

// The exit code is 2 for a bad option, key, ring file or state file, and 1 for any other failure.
fn main() {
  options = cli.read<Options>("pump-ring")
  if options.status and options.state is not none {
    fail settings.invalid("--status", "it can't be given with --state")
  }

  loaded = settings.load(() => config.read(cli.given<Options>().ring.path()))
  place = loaded.ring.place_of(options.block)
    else fail settings.invalid("--block", "the ring has no block named {options.block}")
  if options.status {
    timeout = Duration.from_ms(loaded.ring.timeout)
    client.print_status(loaded.addresses[place], timeout)
  } else {
    server.run(loaded, place, config.read_key(), options.state?.path())
  }
}
