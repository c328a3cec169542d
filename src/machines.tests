// Helpers for scenes that run the real main on a machine for each block.
import time
import server/scenarios { Checkpoint, CommandResult, checkpoint, host, wait }
import ./main as program
import ./ring_json { RingJson }

// It's as short as a key may be.
pub const key = "just-long-enough"

// Runs a scene from before any controller has started. The office and each block have a machine
// with this file. The blocks have to be a, b, c and so on, since machines get their addresses in
// the order that they're first named.
pub fn with_ring(file: RingJson, scene: fn(Checkpoint)) {
  scenarios.run(program.main, autostart: false, () => {
    for block in file.blocks { give_file(block.name, file) }
    give_file("office", file)
    scene(checkpoint())
  })
}

// Runs a scene with just north's controller, on the test's own machine, where the test can send it
// datagrams.
pub fn with_north(file: RingJson, scene: fn()) {
  scenarios.run(
    program.main,
    settings: ["RING_KEY={key}", "--ring", "ring.json", "--block", "north"],
    files: [("ring.json", file.json())],
    scene,
  )
}

pub fn give_file(machine: Str, file: RingJson) {
  host(machine).write_file("ring.json", file.json())
}

pub fn command_line(options: Str, ring_key: Str = key) -> Text {
  "RING_KEY={ring_key} --ring ring.json {options}"
}

// Starts these blocks' controllers, or starts them again. If there's a file, they're given it
// first.
//
// Each is its machine's service, which comes back if a simulation crashes it, and fails the test if
// it fails. But a service keeps its first arguments, so one with its own lease is only a command.
pub fn start(
  blocks: Str,
  file: RingJson? = none,
  lease: Str? = none,
  state: Str? = "state",
  ring_key: Str = key,
) {
  state_option = if state is some(path) { "--state {path}" } else { "" }
  for block in blocks.chars {
    if file is some(given) { give_file("{block}", given) }
    machine = host("{block}")
    arguments = command_line("--block {block} {state_option}", ring_key)
    if lease is some(seconds) {
      _ = machine.start_command("{arguments} --lease {seconds}")
    } else if machine.read_file("service") is some(first_arguments) {
      expect arguments == first_arguments
      machine.start()
    } else {
      machine.write_file("service", arguments)
      machine.start_service(arguments)
    }
  }
}

pub fn stop(blocks: Str) {
  for block in blocks.chars { host("{block}").send_sigterm() }
}

pub fn cut_power(blocks: Str) {
  for block in blocks.chars { host("{block}").power_loss() }
}

pub fn run_at(machine: Str, options: Str) -> CommandResult {
  host(machine).run_command(command_line(options))
}

pub fn expect_confirmed(options: Str, printed: Str) {
  expect run_at("office", options) == CommandResult { stdout: "{printed}\n" }
}

// It asks without the key.
pub fn ask_status(block: Str) -> CommandResult {
  host("office").run_command("--ring ring.json --block {block} --status")
}

pub fn status_of(block: Str) -> Text { ask_status(block).stdout }

// Returns the last line of the block's status.
pub fn pauses_at(block: Str) -> Text {
  status_of(block).lines().last() else panic("it didn't answer")
}

pub const nothing_paused = "paused: ring no, this block no, other blocks 0"

// A line that a valve printed. `event` is all of it but the date.
pub data ValveChange { at: Moment, block: Text, opens: Bool, event: Text }

// In the order that they were printed.
pub fn valve_changes(since: Checkpoint) -> List<ValveChange> {
  var changes = List<ValveChange>()
  for line in since.output().lines() {
    [date, name, "valve", change, ..] = line.words().list()[..] else continue
    changes.push(ValveChange {
      at: time.parse(date) else panic("a line begins with its time"),
      block: name.trim_suffix(":"),
      opens: change == "open,",
      event: line.trim_prefix("{date} "),
    })
  }

  changes
}

pub fn valve_events(since: Checkpoint) -> List<Text> {
  valve_changes(since).map(change => change.event)
}

// Returns the blocks that have opened their valves, in order.
pub fn openings(since: Checkpoint) -> Text {
  valve_changes(since).filter(change => change.opens).map(change => change.block).join("")
}

pub fn opens_within(limit: Duration) -> Bool {
  since = checkpoint()
  scenarios.becomes_true(limit, () => not openings(since).is_empty())
}

// Waits for this many valves to open, and returns their blocks.
pub fn next_openings(count: Size, since: Checkpoint? = none) -> Text {
  from = since else checkpoint()
  while openings(from).size < count {
    expect checkpoint().at - from.at < 60_000
    wait(50ms)
  }

  openings(from)[..count]
}

// The block has to be one of the next ten to open, within half a minute.
pub fn wait_for_opening(block: Str, interval: Duration = 50ms) {
  since = checkpoint()
  loop {
    opened = openings(since)
    if opened.contains(block) { return }
    expect opened.size < 10 and checkpoint().at - since.at < 30_000
    wait(interval)
  }
}

data Watering { block: Text, from: Moment, until: Moment }

// Expects the valves' lines, in order of their dates, to show no two open at once. A valve that
// lost power printed nothing, so it counts as open for its whole lease.
pub fn expect_no_overlap(since: Checkpoint, file: RingJson) {
  var waterings = List<Watering>()
  for change in valve_changes(since) {
    if change.opens {
      until = change.at + file.lease_of(change.block)
      waterings.push(Watering { block: change.block, from: change.at, until })
    } else {
      edit watering = waterings.last_where(each => each.block == change.block)
        else panic("it shut before it opened")

      // A scene's dates have made-up microseconds, which go by when a line is printed.
      expect change.at.ms() <= watering.until.ms()
      watering.until = change.at
    }
  }

  waterings.sort_by(watering => watering.from)
  for at in 1..waterings.size { expect waterings[at - 1].until <= waterings[at].from }
}
