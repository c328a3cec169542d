// The options, ring files and keys that the real main refuses.
import server/scenarios { host, run_command }
import ./machines {
  expect_confirmed, next_openings, nothing_paused, pauses_at, run_at, start, with_ring,
}
import ./main as program
import ./ring_json { Entry, RingJson, file_of, lone_ring }

with scenarios

// Expects north's controller to refuse to start, and to give this reason.
fn expect_refused(ring_file: Str, reason: Str, environment: Str = "") {
  scenarios.run(program.main, autostart: false, files: [("ring.json", ring_file)], () => {
    outcome = run_command("{environment} --ring ring.json --block north")
    expect outcome.exit_code == 2 and outcome.stderr.contains(reason)
  })
}

fn beside_north(others: List<Entry>) -> RingJson {
  lone_ring.with_blocks(lone_ring.blocks + others)
}

test "a bad ring file is refused, with the reason" {
  south = Entry { name: "south", address: "127.0.0.1:8091", lease: "1" }
  crowd =
    List.filled_by(256, i => Entry { name: "b{i}", address: "127.0.0.1:{9000 + i}", lease: "1" })
  cases: List<(RingJson, Text)> = [
    (lone_ring.with_blocks([]), "there must be 1 to 256"),
    (beside_north(crowd), "there must be 1 to 256"),
    (lone_ring.with_name("north", "south"), "no block named north"),
    (lone_ring.with_name("north", "far north"), "must be 1 to 64 letters"),
    (lone_ring.with_name("north", ""), "must be 1 to 64 letters"),
    (lone_ring.with_name("north", "n".repeat(65)), "must be 1 to 64 letters"),
    (lone_ring.with_address("north", "224.0.0.1:8090"), "needs an IP address"),
    (lone_ring.with_address("north", "localhost:8090"), "needs an IP address"),
    (lone_ring.with_address("north", "0.0.0.0:8090"), "needs an IP address"),
    (lone_ring.with_address("north", "127.0.0.1:0"), "needs an IP address"),
    (lone_ring.with_lease("north", "0"), "lease_seconds: must be from 1ms"),
    (lone_ring.with_lease("north", "2592001"), "lease_seconds: must be from 1ms"),
    (lone_ring.with_lease("north", "1.0005"), "whole milliseconds"),
    (lone_ring.with_margin("0"), "margin_seconds: must be from 1ms"),
    (lone_ring.with_timeout("0.049"), "timeout_seconds: must be from 50ms"),
    (beside_north([Entry { ..south, name: "north" }]), "two blocks are named north"),
    (beside_north([Entry { ..south, address: "127.0.0.1:8090" }]), "two blocks are at"),
    (beside_north([Entry { ..south, address: "[::1]:8091" }]), "can't mix IPv4 and IPv6"),
  ]

  (file, reason) = cases[each(0..cases.size)]
  expect_refused(file.json(), reason)
}

test "so is one with a misspelled field" {
  expect_refused(lone_ring.with_margin("60").json().replace("margin_seconds", "margin"), "margin")
}

test "a missing or short key is refused" {
  expect_refused(lone_ring.json(), "RING_KEY", each("", "RING_KEY=fifteen-letters"))
}

test "an unknown block, a missing key or two jobs at once are refused" {
  with_ring(file_of("abcd"), _ => {
    start("abcd")
    jobs = ["--pause", "--resume", "--status", "--state state"]
    for at, job in jobs {
      expect run_at("office", "{job} --block z").exit_code == 2
      for other in jobs[..at] {
        expect run_at("office", "{job} {other} --block a").exit_code == 2
      }
    }

    for job in jobs[..2] {
      expect host("office").run_command("--ring ring.json {job}").exit_code == 2
    }

    for job in ["", "--status", "--state state"] { expect run_at("office", job).exit_code == 2 }
    expect pauses_at("a") == nothing_paused and host("office").read_file_bytes("state") is none
  })
}

test "an option with a value is refused if it's given twice, and nothing is done" {
  with_ring(file_of("abcd"), _ => {
    start("abc")
    repeats: List<(Text, Text)> = [
      ("--block", "--pause --block a --block b"),
      ("--block", "--status --block a --block a"),
      ("--block", "--resume --pause --block=a --block a"),
      ("--block", "--block d --block d"),
      ("--ring", "--pause --ring ring.json"),
      ("--lease", "--block d --lease 0.5 --lease 0.25"),
      ("--state", "--block d --state one --state two"),
    ]

    for (option, options) in repeats {
      outcome = run_at("d", options)
      expect outcome.exit_code == 2 and outcome.stdout == "" and outcome.stderr.contains(option)
    }

    for file in ["one", "two"] { expect host("d").read_file_bytes(file) is none }
    for block in ["a", "b", "c"] { expect pauses_at(block) == nothing_paused }
    expect next_openings(3) == "abc"
    expect_confirmed("--pause --pause", "paused the ring\nno answer: d")
  })
}
