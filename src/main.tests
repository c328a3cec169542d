// These tests run the real main on simulated machines, with a simulated network and clocks.
import tasks
import time
import server/scenarios {
  Checkpoint, CommandResult, becomes_true, checkpoint, heal_network, host, partition, run_command,
  send_sigterm, udp_connect_to, udp_listen_at, wait, write_bytes,
}
import ./status

with scenarios

const key = "just-long-enough"

const lone_ring =
  `{"blocks": [{"name": "north", "address": "127.0.0.1:8090", "lease_seconds": 10}]}`

fn with_lone_controller(scene: fn()) {
  scenarios.run(
    main,
    settings: ["RING_KEY={key}", "--ring", "ring.json", "--block", "north"],
    files: [("ring.json", lone_ring)],
    () => {
      udp_connect_to("grower", 8090)
      scene()
    },
  )
}

// Sends a datagram to the lone controller, and returns its reply, which is empty if none came.
fn send(datagram: [u8]) -> Text { write_bytes("grower", datagram, 100ms).bytes().utf8_lossy() }

test "a controller answers a status request" {
  with_lone_controller(() => {
    wait(20s)
    expect send([1; 100]) == ""
    [block, lease, valve, token, pump, ignored, paused] =
      send(status.request()).lines()[..] else panic("a report has seven lines")
    expect block == "block: north (1 of 1)" and lease == "lease: 10s"
    expect valve.starts_with("valve: open for 7.") and token == "token: turn 1, held by north"
    expect pump.starts_with("pump: promised to north for up to 13.")
    expect ignored == "ignored: 1 without the key, 0 from another ring file"
    expect paused == "paused: ring no, this block no, other blocks 0"
    expect send("status".pad_end(512)).lines().last() == paused
  })
}

test "a short status request, or anything else, gets no reply" {
  with_lone_controller(() => {
    expect send("status") == ""
    expect send("status".pad_end(511)) == ""
    expect send("water".pad_end(512)) == ""
    expect send([0]) == ""
  })
}

test "SIGTERM stops a controller at once" {
  with_lone_controller(() => {
    since = checkpoint()
    send_sigterm()
    expect since.exit_codes() == [0] and checkpoint().at - since.at < 1000
  })
}

// Expects the controller to refuse to start with this ring file, and to give this reason.
fn expect_refused(ring_file: Str, reason: Str) {
  scenarios.run(main, autostart: false, files: [("ring.json", ring_file)], () => {
    outcome = run_command("--ring ring.json --block north")
    expect outcome.exit_code == 2
    expect outcome.stderr.contains(reason)
  })
}

fn with_second_block(name: Str, address: Str) -> Text {
  lone_ring.replace(
    "}]",
    `}, {"name": "` + name + `", "address": "` + address + `", "lease_seconds": 1}]`,
  )
}

fn with_more_blocks(count: Size) -> Text {
  blocks = List.filled_by(count, i => {
    `, {"name": "b` + "{i}" + `", "address": "127.0.0.1:` + "{9000 + i}" + `", "lease_seconds": 1}`
  })

  lone_ring.replace("]}", blocks.join("") + "]}")
}

test "a bad ring file is refused, with the reason" {
  cases: List<(Text, Text)> = [
    (`{"blocks": []}`, "there must be 1 to 256"),
    (with_more_blocks(256), "there must be 1 to 256"),
    (lone_ring.replace("north", "south"), "no block named north"),
    (lone_ring.replace("north", "far north"), "must be 1 to 64 letters"),
    (lone_ring.replace("north", ""), "must be 1 to 64 letters"),
    (lone_ring.replace("north", "n".repeat(65)), "must be 1 to 64 letters"),
    (lone_ring.replace("127.0.0.1", "224.0.0.1"), "needs an IP address"),
    (lone_ring.replace("127.0.0.1", "localhost"), "needs an IP address"),
    (lone_ring.replace("127.0.0.1", "0.0.0.0"), "needs an IP address"),
    (lone_ring.replace("8090", "0"), "needs an IP address"),
    (lone_ring.replace(": 10", ": 0"), "lease_seconds: must be from 1ms"),
    (lone_ring.replace(": 10", ": 2592001"), "lease_seconds: must be from 1ms"),
    (lone_ring.replace(": 10", ": 1.0005"), "whole milliseconds"),
    (lone_ring.replace("]}", `], "margin_seconds": 0}`), "margin_seconds: must be from 1ms"),
    (lone_ring.replace("]}", `], "timeout_seconds": 0.049}`), "timeout_seconds: must be from 50ms"),
    (lone_ring.replace("]}", `], "margin": 60}`), "margin"),
    (with_second_block("north", "127.0.0.1:8091"), "two blocks are named north"),
    (with_second_block("south", "127.0.0.1:8090"), "two blocks are at"),
    (with_second_block("south", "[::1]:8091"), "can't mix IPv4 and IPv6"),
  ]

  (ring_file, reason) = cases[each(0..cases.size)]
  expect_refused(ring_file, reason)
}

test "a missing or short key is refused" {
  scenarios.run(main, autostart: false, files: [("ring.json", lone_ring)], () => {
    outcome = run_command(each("", "RING_KEY=fifteen-letters ") + "--ring ring.json --block north")
    expect outcome.exit_code == 2 and outcome.stderr.contains("RING_KEY")
  })
}

const names: List<Text> = ["north", "east", "south"]

// The machines get these addresses in the order that they're first named.
const trio_ring = `{"margin_seconds": 1, "timeout_seconds": 0.5, "blocks": [`
  + `{"name": "north", "address": "10.0.0.2:7400", "lease_seconds": 2},`
  + `{"name": "east", "address": "10.0.0.3:7400", "lease_seconds": 3},`
  + `{"name": "south", "address": "10.0.0.4:7400", "lease_seconds": 1}]}`

fn start_controller(name: Str, ring_file: Str = trio_ring, ring_key: Str = key) {
  host(name).write_file("ring.json", ring_file)
  host(name).start_service("RING_KEY={ring_key} --ring ring.json --block {name}")
}

// Runs a scene with three controllers, and gives it the moment before they started.
fn with_trio(scene: fn(Checkpoint)) {
  scenarios.run(main, autostart: false, () => {
    since = checkpoint()
    for name in names { start_controller(name) }
    scene(since)
  })
}

// Returns the lines that the valves have printed, without their times.
fn valve_events(since: Checkpoint) -> List<Text> {
  lines = since.output().lines().filter(line => line.contains("valve"))
  lines.map(line => copy (line.cut(' ').1 else panic("a line begins with its time")))
}

// Returns the blocks that have opened their valves, in order.
fn openings(since: Checkpoint) -> List<Text> {
  valve_events(since).filter(line => line.contains("open")).map(line => copy line.cut(':').0)
}

// Waits until a block opens its valve, and returns a checkpoint from just afterward.
fn wait_for_opening(name: Str) -> Checkpoint {
  since = checkpoint()
  expect becomes_true(30s, () => openings(since).has(name))
  checkpoint()
}

test "three controllers take turns" {
  with_trio(since => {
    wait(12500ms)
    expect valve_events(since) == [
      "north: valve open, turn 1",
      "north: valve shut, turn 1",
      "east: valve open, turn 2",
      "east: valve shut, turn 2",
      "south: valve open, turn 3",
      "south: valve shut, turn 3",
      "north: valve open, turn 4",
    ]
  })
}

test "after a holder loses power, its lease and the margin are waited out, whatever the date does" {
  with_trio(_ => {
    since = wait_for_opening("east")
    host("east").power_loss()
    host("south").move_clock(24h)
    wait(4s)
    expect openings(since).is_empty()
    wait(5s)
    expect openings(since) == ["south", "north", "south"]
  })
}

test "after the network has been down, the next block waters within three timeouts" {
  with_trio(_ => {
    since = wait_for_opening("east")
    wait(1s)
    for name in names[1..] { partition([host(name)]) }
    wait(each(3s, 60s))
    expect openings(since).is_empty()
    heal_network()
    wait(1500ms)
    expect openings(since).first() == "south"
  })
}

test "SIGTERM shuts the valve and hands the token on" {
  with_trio(_ => {
    since = wait_for_opening("east")
    host("east").send_sigterm()
    wait(300ms)
    expect valve_events(since) == ["east: valve shut, turn 2", "south: valve open, turn 3"]
    expect since.exit_codes() == [0]
  })
}

test "a controller with the wrong key or another ring file gets no water, and is skipped" {
  scenarios.run(main, autostart: false, () => {
    since = checkpoint()
    start_controller("north")
    other_files = [
      trio_ring.replace(": 3", ": 30"),
      trio_ring.replace(`"margin_seconds": 1`, `"margin_seconds": 0.1`),
      trio_ring.replace(`"timeout_seconds": 0.5`, `"timeout_seconds": 0.6`),
      trio_ring.replace("south", "west"),
      trio_ring.replace("10.0.0.4", "10.0.0.9"),
    ]

    if other_files.get(each(0..=other_files.size)) is some(ring_file) {
      start_controller("east", ring_file: ring_file)
    } else {
      start_controller("east", ring_key: "not-the-key-of-this-ring")
    }

    start_controller("south")
    wait(60s)
    expect openings(since).size > 20 and not openings(since).has("east")
  })
}

fn ask_status(name: Str) -> CommandResult {
  host("office").write_file("ring.json", trio_ring)
  host("office").run_command("--ring ring.json --block {name} --status")
}

test "the grower can ask any controller for its status, and is told if it's dead" {
  with_trio(_ => {
    _ = wait_for_opening("east")
    for name in names {
      outcome = ask_status(name)
      expect outcome.exit_code == 0 and outcome.stdout.starts_with("block: {name} ")
      expect outcome.stdout.contains("\ntoken: turn 2, held by east\n")
      expect outcome.stdout.contains("\nvalve: open") == (name == "east")
    }

    host("south").power_loss()
    outcome = ask_status("south")
    expect outcome.exit_code == 1 and outcome.stderr.contains("the controller didn't answer")
  })
}

test "a status is asked for five times, and a reply can't control the terminal" {
  scenarios.run(main, autostart: false, files: [("ring.json", lone_ring)], () => {
    udp_listen_at("impostor", 8090)
    requests = each(5, 6)
    (outcome, heard) = tasks.all(
      () => run_command("--ring ring.json --block north --status"),
      () => {
        replies = List.filled_by(requests, _ => write_bytes("impostor", [], 2s).bytes())
        _ = write_bytes("impostor", "valve: \u{1b}[2Jshut", 1ms)
        replies.count(reply => status.is_request(reply))
      },
    )

    // Waiting for a sixth request makes the reply too late.
    expect heard == 5 and outcome.exit_code == if requests == 5 { 0 } else { 1 }
    expect outcome.stdout.contains("shut") == (requests == 5)
    expect not outcome.stdout.contains("\u{1b}")
  })
}

test "a status request that's lost is sent again" {
  with_trio(_ => {
    partition([host("office")])
    (outcome, _) = tasks.all(
      () => ask_status("north"),
      () => {
        wait(1200ms)
        heal_network()
      },
    )

    expect outcome.exit_code == 0
  })
}

test "controllers restarted with shorter leases wait for a valve that's open under the old file" {
  scenarios.run(main, autostart: false, () => {
    for name in names {
      start_controller(name, ring_file: trio_ring.replace(": 2", ": 20"))
    }

    since = wait_for_opening("north")
    for name in names[1..] {
      host(name).kill()
      host(name).write_file("ring.json", trio_ring)
      host(name).start()
    }

    expect becomes_true(30s, () => not openings(since).is_empty())
    expect valve_events(since)[0] == "north: valve shut, turn 1"
    expect not ask_status("east").stdout.contains(" 0 from another ring file")
  })
}

// Expects the valves' lines, in order of their dates, to show no two open at once. A valve that
// lost power printed nothing, so it counts as open for its whole lease.
fn expect_no_overlap(since: Checkpoint) {
  var spans = List<(Moment, Moment, Text)>()
  for line in since.output().lines() {
    [date, name, "valve", change, ..] = line.words().list()[..] else continue
    at = time.parse(date) else panic("a line begins with its time")
    if change == "open," {
      lease = match name {
        "north:" => 2s
        "east:" => 3s
        else => 1s
      }

      spans.push((at, at + lease, name))
    } else {
      edit span = spans.last_where(each => each.2 == name) else panic("it shut before it opened")
      expect at <= span.1
      span.1 = at
    }
  }

  spans.sort_by(span => span.0)
  for at in 1..spans.size { expect spans[at - 1].1 <= spans[at].0 }
}

test "a frozen holder's valve shuts on time, and its old token starts nothing when it thaws" {
  with_trio(start => {
    since = wait_for_opening("east")
    host("east").pause(8s)
    wait(12s)
    expect openings(since) == ["south", "north", "east", "south"]
    expect_no_overlap(start)
  })
}

test "whatever fails, no two valves are open at once, and then every block gets water" {
  set_time_limit(120s)
  with_trio(start => {
    _ = wait_for_opening("north")

    // The check reads dates from the output. Another test moves the date.
    simulate(except: [:clock_jump], () => wait(6s))
    for name in names { _ = wait_for_opening(name) }
    expect_no_overlap(start)
  })
}
