// These tests run the real main on simulated machines, with a simulated network and clocks.
import server/scenarios { checkpoint, run_command, send_sigterm, udp_connect_to, write_bytes }
import ./status

with scenarios

const lone_ring =
  `{"blocks": [{"name": "north", "address": "127.0.0.1:8090", "lease_seconds": 10}]}`

fn with_lone_controller(scene: fn()) {
  scenarios.run(
    main,
    settings: ["--ring", "ring.json", "--block", "north"],
    files: [("ring.json", lone_ring)],
    () => {
      udp_connect_to("grower", 8090)
      scene()
    },
  )
}

// Sends a datagram to the lone controller, and returns its reply, which is empty if none came.
fn send(datagram: [u8]) -> Text { write_bytes("grower", datagram, 100ms).bytes().utf8_lossy() }

test "a controller answers a status request" {
  with_lone_controller(() => {
    expect send(status.request()) == "block: north (1 of 1)\nlease: 10s\n"
  })
}

test "a short status request, or anything else, gets no reply" {
  with_lone_controller(() => {
    expect send("status") == ""
    expect send("water".pad_end(512)) == ""
    expect send([0]) == ""
  })
}

test "SIGTERM stops a controller at once" {
  with_lone_controller(() => {
    since = checkpoint()
    send_sigterm()
    expect since.exit_codes() == [0] and checkpoint().at - since.at < 1000
  })
}

// Expects the controller to refuse to start with this ring file, and to give this reason.
fn expect_refused(ring_file: Str, reason: Str) {
  scenarios.run(main, autostart: false, files: [("ring.json", ring_file)], () => {
    outcome = run_command("--ring ring.json --block north")
    expect outcome.exit_code == 2
    expect outcome.stderr.contains(reason)
  })
}

fn with_second_block(name: Str, address: Str) -> Text {
  lone_ring.replace(
    "}]",
    `}, {"name": "` + name + `", "address": "` + address + `", "lease_seconds": 1}]`,
  )
}

test "a bad ring file is refused, with the reason" {
  cases: List<(Text, Text)> = [
    (`{"blocks": []}`, "there must be 1 to 256"),
    (lone_ring.replace("north", "south"), "no block named north"),
    (lone_ring.replace("north", "far north"), "must be 1 to 64 letters"),
    (lone_ring.replace("127.0.0.1", "localhost"), "needs an IP address"),
    (lone_ring.replace("127.0.0.1", "0.0.0.0"), "needs an IP address"),
    (lone_ring.replace("8090", "0"), "needs an IP address"),
    (lone_ring.replace(": 10", ": 0"), "lease_seconds: must be from 1ms"),
    (lone_ring.replace(": 10", ": 2592001"), "lease_seconds: must be from 1ms"),
    (lone_ring.replace(": 10", ": 1.0005"), "whole milliseconds"),
    (lone_ring.replace("]}", `], "margin_seconds": 0}`), "margin_seconds: must be from 1ms"),
    (lone_ring.replace("]}", `], "timeout_seconds": 0.049}`), "timeout_seconds: must be from 50ms"),
    (lone_ring.replace("]}", `], "margin": 60}`), "margin"),
    (with_second_block("north", "127.0.0.1:8091"), "two blocks are named north"),
    (with_second_block("south", "127.0.0.1:8090"), "two blocks are at"),
    (with_second_block("south", "[::1]:8091"), "can't mix IPv4 and IPv6"),
  ]

  (ring_file, reason) = cases[each(0..cases.size)]
  expect_refused(ring_file, reason)
}
