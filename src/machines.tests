// Helpers for scenes that run the real main on a machine for each block.
import time
import server/scenarios { Checkpoint, CommandResult, becomes_true, checkpoint, host, wait }
import ./main as program

pub const key = "a-key-for-the-tests"

// Each block is named by a letter. The machines get their addresses in the order that they're first
// named.
pub fn address_of(block: Char) -> Text { "10.0.0.{2 + Int(block) - Int('a')}:7400" }

pub fn file_of(blocks: Str, lease: Str = "1") -> Text {
  entries = blocks.char_list().map(block => {
    `{"name": "`
      + "{block}"
      + `", "address": "`
      + address_of(block)
      + `", "lease_seconds": `
      + "{lease}}"
  })

  `{"margin_seconds": 0.2, "timeout_seconds": 0.1, "blocks": [` + entries.join(", ") + "]}"
}

pub fn stop(blocks: Str) {
  for block in blocks.chars { host("{block}").send_sigterm() }
}

pub data ValveChange { at: Moment, block: Text, opens: Bool }

// In order of their dates.
pub fn valve_changes(since: Checkpoint) -> List<ValveChange> {
  var changes = List<ValveChange>()
  for line in since.output().lines() {
    [date, name, "valve", change, ..] = line.words().list()[..] else continue
    at = time.parse(date) else panic("a line begins with its time")
    changes.push(ValveChange { at, block: name.trim_suffix(":"), opens: change == "open," })
  }

  changes.sorted_by(change => change.at)
}

// Returns the blocks that have opened their valves, in order.
pub fn openings(since: Checkpoint) -> Text {
  valve_changes(since).filter(change => change.opens).map(change => change.block).join("")
}

pub fn opens_within(limit: Duration) -> Bool {
  since = checkpoint()
  becomes_true(limit, () => not openings(since).is_empty())
}

pub fn with_machines(blocks: Str, scene: fn()) {
  scenarios.run(program.main, autostart: false, () => {
    for block in blocks.chars { host("{block}").write_file("ring.json", "") }
    scene()
  })
}

// Starts these blocks' controllers with state files, or starts them again.
pub fn start_with_state(blocks: Str, ring_file: Str) {
  for block in blocks.chars {
    machine = host("{block}")
    machine.write_file("ring.json", ring_file)
    if machine.read_file_bytes("state") is none {
      machine.start_service("RING_KEY={key} --ring ring.json --block {block} --state state")
    } else {
      machine.start()
    }
  }
}

pub fn cut_power(blocks: Str) {
  for block in blocks.chars { host("{block}").power_loss() }
}

pub fn run_at(machine: Str, options: Str) -> CommandResult {
  host(machine).run_command("RING_KEY={key} --ring ring.json {options}")
}

// Waits for this many valves to open, and returns their blocks.
pub fn next_openings(count: Size, since: Checkpoint? = none) -> Text {
  from = since else checkpoint()
  while openings(from).size < count {
    expect checkpoint().at - from.at < 60_000
    wait(50ms)
  }

  openings(from)[..count]
}

pub fn wait_for_opening(block: Str) {
  for _ in 0..10 {
    if next_openings(1) == block { return }
  }

  panic("the block got no water")
}
