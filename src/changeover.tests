// The real main, while the grower is partway through changing the ring file.
import server/scenarios { Checkpoint, checkpoint, host, wait }
import ./machines {
  openings, opens_within, start, status_of, stop, valve_changes, valve_events, wait_for_opening,
  with_ring,
}
import ./ring_json { address_of, file_of, trio }

with scenarios

// Runs a scene on five machines, and expects no two valves to be open at once in it.
fn with_vineyard(scene: fn()) {
  with_ring(file_of("abcde"), since => {
    scene()
    var open: Text? = none
    for change in valve_changes(since).sorted_by(change => change.at) {
      expect open == if change.opens { none } else { change.block }
      open = if change.opens { change.block } else { none }
    }
  })
}

// Expects just these blocks to water, in this order, for at least two rounds of this long.
fn expect_rounds(round: Str, length: Duration, since: Checkpoint) {
  wait(length * 3)
  order = openings(since)
  expect order.size >= 2 * round.size and round.repeat(order.size).contains(order)
}

// Expects each of these blocks to say that it's holding off for one of the others, or if there are
// none, not to.
fn expect_held_by(blocks: Str, others: Str) {
  for block in blocks.chars {
    report = status_of("{block}")
    expect report.starts_with("block: {block} ")
    expect report.contains("holding off") == not others.is_empty()
    expect others.is_empty() or others.char_list().any(other => {
      report.contains("\nvalve: shut, holding off for another ring file at {address_of(other)}\n")
    })
  }
}

test "new blocks don't water beside the old ones, and all water once those are updated" {
  with_vineyard(() => {
    start("ab", file_of("ab"), state: none)
    expect opens_within(3s)
    arrival = checkpoint()
    start("cde", file_of("abcde"), state: none)
    wait(5s)
    expect openings(arrival) == "babab"
    expect_held_by("cde", "ab")
    expect_held_by("ab", "")

    for block in each("ab", "ba").chars {
      stop("{block}")
      start("{block}", file_of("abcde"), state: none)
    }

    since = checkpoint()
    expect opens_within(3s)
    expect_rounds("abcde", 5s, since)
    expect_held_by("abcde", "")
  })
}

test "new blocks with short leases wait for a long one under the old file" {
  with_vineyard(() => {
    start("ab", file_of("ab", lease: "3"), state: none)
    expect opens_within(5s)
    since = checkpoint()
    start("cde", file_of("abcde", lease: "0.3"), state: none)
    wait(4s)
    expect valve_changes(since).first()?.block == "a"
  })
}

test "old blocks with short leases wait for a long one under the new file" {
  with_vineyard(() => {
    start("cde", file_of("abcde", lease: "2"), state: none)
    expect opens_within(5s)
    start("ab", file_of("ab", lease: "0.3"), state: none)
    wait(each(1s, 2500ms, 5s))
    expect_held_by("ab", "cde")

    stop("ab")
    since = checkpoint()
    expect opens_within(4s)
    expect_rounds("cde", 6s, since)
  })
}

test "so do old blocks that are ready to water in less than the new file's timeout" {
  with_vineyard(() => {
    start("cde", file_of("abcde", lease: "20").with_timeout("10"), state: none)
    expect opens_within(100s)
    since = checkpoint()
    start("ab", file_of("ab", lease: "0.001").with_margin("0.001"), state: none)
    wait(30s)
    expect openings(since) == "d"
  })
}

test "old and new blocks that start together don't water together" {
  with_vineyard(() => {
    start("ab", file_of("ab"), state: none)
    start("cde", file_of("cdeab"), state: none)
    wait(6s)
  })
}

test "nor do two halves of a ring that disagree on the order" {
  with_vineyard(() => {
    start("ab", file_of("abcd"), state: none)
    start("cd", file_of("cdab"), state: none)

    // A scene's messages take no time, so this is what makes the two sides call at the same moment.
    wait(1300ms)
    for block in ["a", "c"] { host(block).pause(each(100ms, 101ms)) }
    wait(6s)
  })
}

test "one block that's left on another file never stops the rest" {
  with_vineyard(() => {
    since = checkpoint()
    start("ab", file_of("abc"), state: none)
    start("c", file_of("abc").with_lease("c", "2"), state: none)
    expect opens_within(2s)
    expect_rounds("ab", 3s, since)
  })
}

test "nor do new blocks that are too few for a quorum" {
  with_vineyard(() => {
    since = checkpoint()
    start("ab", file_of("ab"), state: none)
    start("cd", file_of("abcde"), state: none)
    expect opens_within(2s)
    expect_rounds("ab", 3s, since)
  })
}

test "controllers restarted with shorter leases wait for a valve that's open under the old file" {
  with_ring(trio, _ => {
    start("abc", trio.with_lease("a", "20"), state: none)
    wait_for_opening("a")
    since = checkpoint()
    for block in ["b", "c"] {
      host(block).kill()
      start(block, trio, state: none)
    }

    expect opens_within(30s)
    expect valve_events(since)[0] == "a: valve shut, turn 1"
    expect not status_of("b").contains(" 0 from another ring file")
  })
}
