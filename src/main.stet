// RING_KEY=SECRET pump-ring --ring FILE --block NAME [--state FILE] [--lease SECONDS]
// RING_KEY=SECRET pump-ring --ring FILE [--block NAME] (--pause | --resume)
// pump-ring --ring FILE --block NAME --status
import cli
import io
import settings
import ./client
import ./command { Wish }
import ./config { Config }
import ./controller
import ./pauses { Scope }
import ./server
import ./wire

// The claims on these two cover every message that's sent, and the program's one controller.
claim never uses wire.seal except [server.run, client.give_order]
claim never uses controller.Controller.new except [server.run]
claim before server.run(_, _, _, _, _) { not server.run called }

// Runs the valve controller of one block of vines.
data Options {
  ring: cli.File,    // the ring file, which is the same on every controller
  block: Text?,      // the block's name in that file
  state: cli.File?,  // where the controller keeps the pauses and the turn
  lease: Text?,      // how long it waters in each turn, in place of the ring file's lease_seconds
  status: Bool,      // print that controller's status instead
  pause: Bool,       // pause that block instead, or with no --block, the ring
  resume: Bool,      // resume that block instead, or with no --block, the ring
}
  where [pause, resume, status, state is not none].count(is_given => is_given) <= 1,
    "give only one of --pause, --resume, --status and --state",
    lease is none or not (pause or resume or status),
    "--lease can't be given with --pause, --resume or --status"

Options is cli.Cli { lease as "--lease SECONDS" }

// The exit code is 2 for a bad option, key, ring file or state file, and 1 for any other failure.
fn main() -> u8 {
  options = cli.read<Options>("pump-ring", reject_repeats: true)
  loaded = settings.load(() => config.read(cli.given<Options>().ring.path()))
  scope = scope_of(loaded, options.block)
  if options.pause { return give_order(loaded, scope, :pause) }
  if options.resume { return give_order(loaded, scope, :resume) }

  :block(place) = scope else fail settings.invalid("--block", "it's required")
  if options.status {
    timeout = Duration.from_ms(loaded.ring.timeout)
    client.print_status(loaded.addresses[place], timeout)
  } else {
    own_lease = options.lease.map(seconds => config.parse_lease(seconds, loaded.ring))
    server.run(loaded, place, config.read_key(), options.state?.path(), own_lease)
  }

  0
}

fn scope_of(loaded: Config, block: Text?) -> Scope {
  name = block else return :ring
  place = loaded.ring.place_of(name)
    else fail settings.invalid("--block", "the ring has no block named {name}")
  :block(place)
}

fn give_order(loaded: Config, scope: Scope, wish: Wish) -> u8 {
  :confirmed(unanswered) = client.give_order(loaded, config.read_key(), scope, wish)
    else return io.report(1, "not confirmed")
  names: List<Text> = loaded.ring.blocks.map(block => block.name)
  verb = if wish is :pause { "paused" } else { "resumed" }
  Console.print(if scope is :block(place) { "{verb} {names[place]}" } else { "{verb} the ring" })
  if not unanswered.is_empty() {
    Console.print("no answer: {unanswered.map(place => names[place]).join(", ")}")
  }

  0
}
