// The real main, as it saves its state file and starts again with it.
import codec
import server/scenarios { DiskFault, checkpoint, host, wait }
import ./machines {
  cut_power, next_openings, opens_within, run_at, start, stop, wait_for_opening, with_ring,
}
import ./ring_json { file_of }

with scenarios

test "after a total power cut, the order goes on from the block that was watering" {
  with_ring(file_of("abcdefgh"), _ => {
    start("abcdefgh")
    wait_for_opening("d")
    wait(500ms)
    cut_power("abcdefgh")
    start("abcdefgh")
    expect not opens_within(1200ms)
    expect next_openings(5) == "efgha"
  })
}

test "a controller that's stopped finishes saving first" {
  with_ring(file_of("ab"), _ => {
    start("ab")
    wait_for_opening("a")
    host("a").set_disk_fault(:slow(100ms))
    wait_for_opening("b")
    before = host("a").read_file_bytes("state")
    stop("a")
    expect host("a").read_file_bytes("state") != before
  })
}

test "one whose disk is full or hangs goes on watering, and still stops" {
  with_ring(file_of("ab"), _ => {
    start("ab")
    wait_for_opening("a")
    since = checkpoint()
    fault = each(DiskFault.full, :slow(1h), :stalled("state"))
    host("a").set_disk_fault(fault)
    expect next_openings(4) == "baba"
    if fault is :full {
      expect since.log_lines().count(line => line.contains("can't save")) == 1
    }

    stop("a")
    expect since.exit_codes() == [0]
  })
}

// Expects b to refuse its state file for this reason, and to leave it as it was.
fn expect_refused(contents: [u8], reason: Str) {
  host("b").write_file("other", contents)
  outcome = run_at("b", "--block b --state other")
  expect outcome.exit_code == 2 and outcome.stderr.contains(reason)
  expect host("b").read_file_bytes("other") is some(left) and left == contents
}

test "a state file that's another block's, is damaged or can't be created is refused" {
  with_ring(file_of("ab"), _ => {
    start("ab")
    wait_for_opening("b")
    if each(false, true) { stop("b") }
    expect_refused(host("a").read_file_bytes("state") else panic("a has one"), "the block a")
    expect_refused("junk", "damaged")

    good = host("b").read_file_bytes("state") else panic("b has one")
    for at in 0..good.size {
      var changed = copy good
      changed[at] ^= 1
      expect_refused(changed, "damaged")
      expect_refused(good[..at], "damaged")
    }

    expect run_at("b", "--block b --state no-such-folder/state").exit_code == 2
    expect run_at("b", "--block b --state state --status").exit_code == 2
  })
}

// As a wrote it when levels had 32 bits, after b had watered, with c and the ring paused.
const older_file = "856e56cb86a6c360f1f7fe41610203624163011f4fbdbedf4cba72303f18ab6d2d2843b3b662"
  + "9f0d3c80b4ae0e7e9894613e5105a71dfb982cad7bcf"

test "a state file from before pauses were dated keeps its pauses and its turn" {
  with_ring(file_of("abcd"), _ => {
    start("a")
    stop("a")
    host("a").write_file("state", codec.from_hex(older_file) else panic("it's hex"))
    start("abcd")
    expect not opens_within(3s)
    expect run_at("office", "--resume").exit_code == 0
    expect next_openings(4) == "dabd"
  })
}
