// The real main, with --lease.
import server/scenarios { Checkpoint, checkpoint, host, wait }
import ./machines {
  cut_power, expect_confirmed, next_openings, opens_within, run_at, start, status_of, stop,
  valve_changes, wait_for_opening, with_ring,
}
import ./ring_json { RingJson, file_of }

with scenarios

const even_file: RingJson = file_of("abcd", lease: "2")
const uneven_file: RingJson = even_file.with_lease("d", "6.5")

// Expects these turns, each of so many milliseconds. The next has to open this soon after each.
fn expect_turns(since: Checkpoint, turns: [(Str, Int)], max_gap: Duration = 100ms) {
  _ = next_openings(turns.size + 1, since)
  changes = valve_changes(since)
  first = changes.find_where(change => change.opens) else panic("one has opened")
  for at, (block, lease) in turns {
    [opened, shut, next, ..] = changes[first + 2 * at..] else panic("another has opened")
    expect opened.block == block and shut.block == block and not shut.opens
    expect shut.at.ms() - opened.at.ms() == lease
    expect next.opens and 0s <= next.at - shut.at <= max_gap
  }
}

test "one block waters for its own lease, and the others for the file's" {
  with_ring(even_file, since => {
    start("abd")
    start("c", lease: "0.5")
    round: List<(Str, Int)> = [("a", 2000), ("b", 2000), ("c", 500), ("d", 2000)]
    expect_turns(since, round + round)
  })
}

test "a controller is given a lease while the others go on running" {
  with_ring(even_file, since => {
    start("abcd")
    wait_for_opening("a")
    stop("c")
    start("c", lease: "1")
    expect_turns(since, [("a", 2000), ("b", 2000), ("c", 1000), ("d", 2000), ("a", 2000)])
    expect status_of("c").contains("\nlease: 1s (ring file 2s)\n")
    expect status_of("a").contains("\nlease: 2s\n")
    for block in ["a", "b", "c", "d"] {
      expect status_of(block).contains(" 0 from another ring file\n")
    }
  })
}

test "its state file doesn't remember the lease" {
  with_ring(even_file, since => {
    start("abd")
    start("c", lease: "1")
    wait_for_opening("d")
    stop("c")
    start("c")
    first: List<(Str, Int)> = [("a", 2000), ("b", 2000), ("c", 1000), ("d", 2000)]
    expect_turns(since, first + [("a", 2000), ("b", 2000), ("c", 2000)])
    expect status_of("c").contains("\nlease: 2s\n")
  })
}

test "controllers with their own leases make a quorum, and obey orders" {
  with_ring(even_file, since => {
    start("a", lease: "0.25")
    start("b", lease: "1")
    expect_turns(since, [("a", 250), ("b", 1000), ("a", 250), ("b", 1000)], max_gap: 500ms)
    wait_for_opening("b")
    paused = checkpoint()
    expect_confirmed("--pause --block b", "paused b\nno answer: c, d")
    expect paused.output().contains("b: valve shut")
    expect_turns(paused, [("a", 250), ("a", 250), ("a", 250)], max_gap: 600ms)
  })
}

test "a lone block with no state file may have the same lease as its ring file" {
  with_ring(file_of("a", lease: "2"), since => {
    start("a", lease: "2", state: none)
    expect_turns(since, [("a", 2000), ("a", 2000), ("a", 2000)])
    expect status_of("a").contains("\nlease: 2s (ring file 2s)\n")
  })
}

test "a block may water for longer than its ring file says, up to the file's longest lease" {
  with_ring(uneven_file, since => {
    start("ab")
    start("c", lease: "6.5")
    start("d", lease: "0.001")
    expect_turns(since, [("a", 2000), ("b", 2000), ("c", 6500), ("d", 1), ("a", 2000)])
    expect status_of("c").contains("\nlease: 6.5s (ring file 2s)\n")
  })
}

test "if it then loses power, that lease and the margin are waited out" {
  with_ring(uneven_file, since => {
    start("abd")
    start("c", lease: "6.5")
    wait_for_opening("c")
    restarted = each("", "c", "abcd")
    cut_power(if restarted == "" { "c" } else { restarted })
    start(restarted)
    expect next_openings(1) == "d"
    opened = valve_changes(since).filter(change => change.opens)
    expect opened[3].at - opened[2].at >= 6700ms
  })
}

test "a bad lease is refused, with what's allowed" {
  with_ring(uneven_file, since => {
    start("abd")
    for lease in ["0", "-1", "0.0005", "soon", "1.0005", "1s", "6.501", "2592001", "1e400"] {
      outcome = run_at("c", "--block c --state state --lease {lease}")
      expect outcome.exit_code == 2
      expect outcome.stderr.contains("--lease: must be from 0.001 to 6.5 seconds")
    }

    expect next_openings(3, since) == "abd" and host("c").read_file_bytes("state") is none
  })
}

test "a lease is refused with an order or a status, and pauses or resumes nothing" {
  with_ring(even_file, _ => {
    start("abcd")
    is_paused = each(false, true)
    if is_paused { expect run_at("office", "--block c --pause").exit_code == 0 }
    for job in ["--pause", "--resume", "--status"] {
      outcome = run_at("office", "--block c --lease 1 {job}")
      expect outcome.exit_code == 2 and outcome.stdout == "" and outcome.stderr.contains("--lease")
      expect status_of("c").contains("this block yes") == is_paused
    }
  })
}

test "the only unpaused block waters again soon after a restart, with a lease or without" {
  with_ring(file_of("abcd").with_lease("d", "8"), _ => {
    start("abcd")
    wait_for_opening("a")
    for block in ["a", "b", "d"] {
      expect run_at("office", "--pause --block {block}").exit_code == 0
    }

    wait_for_opening("c")
    stop("c")
    wait(each(0s, 1s))
    (own_lease, lease): (Str?, Int) = each(("0.5", 500), (none, 1000))
    since = checkpoint()
    start("c", lease: own_lease)
    expect opens_within(600ms)
    expect_turns(since, [("c", lease), ("c", lease), ("c", lease)], max_gap: 600ms)
  })
}
