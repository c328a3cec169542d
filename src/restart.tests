// The real main, as it saves its state file and starts again with it.
import codec
import server/scenarios { DiskFault, checkpoint, host, wait }
import ./machines {
  command_line, cut_power, expect_confirmed, give_file, next_openings, nothing_paused, opens_within,
  pauses_at, run_at, start, status_of, stop, wait_for_opening, with_ring,
}
import ./ring_json { file_of }

with scenarios

test "after a total power cut, the order goes on from the block that was watering" {
  with_ring(file_of("abcdefgh"), _ => {
    start("abcdefgh")
    wait_for_opening("d")
    wait(500ms)
    cut_power("abcdefgh")
    start("abcdefgh")
    expect not opens_within(1200ms)
    expect next_openings(5) == "efgha"
  })
}

test "a paused ring says who watered last, before a total power cut and after it" {
  with_ring(file_of("abc", lease: "5"), _ => {
    start("abc")
    wait_for_opening("b")
    wait(1s)
    expect_confirmed("--pause", "paused the ring")
    for _ in 0..2 {
      wait(1s)
      for block in ["a", "b", "c"] {
        expect status_of(block).contains("\ntoken: turn 2, last held by b\n")
      }

      cut_power("abc")
      start("abc")
    }
  })
}

test "state files keep the pauses and the turn through a change of key" {
  with_ring(file_of("abc"), _ => {
    start("abc")
    wait_for_opening("a")
    expect_confirmed("--pause --block b", "paused b")
    wait_for_opening("a")
    wait(500ms)
    cut_power("abc")
    for block in ["a", "b", "c"] {
      arguments = command_line("--block {block} --state state", "another-key-for-this-ring")
      _ = host(block).start_command(arguments)
    }

    expect next_openings(4) == "caca"
    expect pauses_at("b") == "paused: ring no, this block yes, other blocks 0"
  })
}

test "a paused block that's renamed needs a new state file, and isn't paused any more" {
  with_ring(file_of("abc"), _ => {
    start("abc")
    expect_confirmed("--pause --block b", "paused b")
    stop("abc")
    renamed = file_of("abc").with_name("b", "x")
    for machine in ["a", "b", "c", "office"] { give_file(machine, renamed) }
    refused = run_at("b", "--block x --state state")
    expect refused.exit_code == 2 and refused.stderr.contains("the file belongs to the block b")

    start("ac")
    _ = host("b").start_command(command_line("--block x --state new"))
    expect next_openings(4) == "axca"
    for block in ["a", "x", "c"] { expect pauses_at(block) == nothing_paused }
  })
}

test "a controller that's stopped finishes saving first" {
  with_ring(file_of("ab"), _ => {
    start("ab")
    wait_for_opening("a")
    host("a").set_disk_fault(:slow(100ms))
    wait_for_opening("b")
    before = host("a").read_file_bytes("state")
    stop("a")
    expect host("a").read_file_bytes("state") != before
  })
}

test "one whose disk is full or hangs goes on watering, and still stops" {
  with_ring(file_of("ab"), _ => {
    start("ab")
    wait_for_opening("a")
    since = checkpoint()
    fault = each(DiskFault.full, :slow(1h), :stalled("state"))
    host("a").set_disk_fault(fault)
    expect next_openings(4) == "baba"
    if fault is :full {
      expect since.log_lines().count(line => line.contains("can't save")) == 1
    }

    stop("a")
    expect since.exit_codes() == [0]
  })
}

// Expects b to refuse its state file for this reason, and to leave it as it was.
fn expect_refused(contents: [u8], reason: Str) {
  host("b").write_file("other", contents)
  outcome = run_at("b", "--block b --state other")
  expect outcome.exit_code == 2 and outcome.stderr.contains(reason)
  expect host("b").read_file_bytes("other") is some(left) and left == contents
}

test "a state file that's another block's, is damaged or can't be created is refused" {
  with_ring(file_of("ab"), _ => {
    start("ab")
    wait_for_opening("b")
    if each(false, true) { stop("b") }
    expect_refused(host("a").read_file_bytes("state") else panic("a has one"), "the block a")
    expect_refused("junk", "damaged")

    good = host("b").read_file_bytes("state") else panic("b has one")
    for at in 0..good.size {
      var changed = copy good
      changed[at] ^= 1
      expect_refused(changed, "damaged")
      expect_refused(good[..at], "damaged")
    }

    expect run_at("b", "--block b --state no-such-folder/state").exit_code == 2
    expect run_at("b", "--block b --state state --status").exit_code == 2
  })
}

// As a wrote it when levels had 32 bits, after b had watered, with c and the ring paused.
const older_file = "856e56cb86a6c360f1f7fe41610203624163011f4fbdbedf4cba72303f18ab6d2d2843b3b662"
  + "9f0d3c80b4ae0e7e9894613e5105a71dfb982cad7bcf"

test "a state file from before pauses were dated keeps its pauses and its turn" {
  with_ring(file_of("abcd"), _ => {
    start("a")
    stop("a")
    host("a").write_file("state", codec.from_hex(older_file) else panic("it's hex"))
    start("abcd")
    expect not opens_within(3s)
    expect run_at("office", "--resume").exit_code == 0
    expect next_openings(4) == "dabd"
  })
}
