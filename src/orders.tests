// The real main, as the grower pauses and resumes a ring of four from the office.
import io
import tasks
import server/scenarios { CommandResult, checkpoint, heal_network, host, partition, wait }
import ./machines {
  cut_power, expect_confirmed, give_file, key, next_openings, nothing_paused, openings,
  opens_within, pauses_at, run_at, start, stop, valve_changes, wait_for_opening, with_ring,
}
import ./ring_json { file_of }

with scenarios

const not_confirmed: CommandResult = CommandResult { exit_code: 1, stderr: "not confirmed\n" }

test "a paused block is skipped, and once it's resumed, waits for its place" {
  with_ring(file_of("abcd"), _ => {
    start("abcd")
    wait_for_opening("a")
    expect_confirmed("--pause --block c", "paused c")
    expect pauses_at("c") == "paused: ring no, this block yes, other blocks 0"
    expect pauses_at("a") == "paused: ring no, this block no, other blocks 1"
    expect next_openings(5) == "bdabd"
    expect_confirmed("--resume --block c", "resumed c")
    expect next_openings(4) == "abcd"
  })
}

test "a paused valve has shut when the command ends, and one block can water alone" {
  with_ring(file_of("abcd", lease: "5"), _ => {
    start("abcd")
    wait_for_opening("b")
    wait(1s)
    since = checkpoint()
    expect_confirmed("--pause --block b", "paused b")
    expect since.output().contains("b: valve shut")
    expect next_openings(1, since) == "c"
    changes = valve_changes(since)
    expect changes[1].at - changes[0].at <= 500ms

    for block in ["a", "d"] {
      expect_confirmed("--pause --block {block}", "paused {block}")
    }

    expect next_openings(3) == "ccc"
  })
}

test "a paused ring stays paused through a total power cut, and then goes on where it left off" {
  with_ring(file_of("abcd"), _ => {
    start("abcd")
    expect_confirmed("--pause --block c", "paused c")
    wait_for_opening("b")
    since = checkpoint()
    expect_confirmed("--pause", "paused the ring")
    wait(5s)
    cut_power("abcd")
    start("abcd")
    wait(5s)
    expect openings(since) == ""
    expect pauses_at("a") == "paused: ring yes, this block no, other blocks 1"

    expect_confirmed("--resume", "resumed the ring")
    wait(400ms)
    expect openings(since) == "d"
    expect next_openings(3) == "abd"
  })
}

test "a dead block can be paused and resumed, and catches up when it starts" {
  with_ring(file_of("abcd"), _ => {
    start("abcd")
    since = checkpoint()
    cut_power("d")
    expect_confirmed("--pause --block d", "paused d\nno answer: d")
    start("d")
    wait(300ms)
    expect pauses_at("d") == "paused: ring no, this block yes, other blocks 0"
    expect next_openings(5, since) == "abcab"

    cut_power("d")
    expect_confirmed("--resume --block d", "resumed d\nno answer: d")
    start("d")
    expect next_openings(2) == "cd"
  })
}

test "a paused valve that's out of reach is waited out, and doesn't open again" {
  with_ring(file_of("abcd", lease: "5"), _ => {
    start("abcd")
    wait_for_opening("a")
    since = checkpoint()
    wait_for_opening("b")
    partition([host("b")])
    expect_confirmed("--pause --block b", "paused b\nno answer: b")
    expect next_openings(1) == "c"
    opened = valve_changes(since).filter(change => change.opens)
    expect opened[1].at - opened[0].at >= 5200ms
    heal_network()
    expect next_openings(3) == "dac"
  })
}

test "with no quorum, another key or no state files, a pause isn't confirmed and changes nothing" {
  with_ring(file_of("abcd"), _ => {
    (running, ring_key, state): (Str, Str, Str?) = each(
      ("cd", key, "state"),
      ("abcd", "not-the-key-of-the-office", "state"),
      ("abcd", key, none),
    )
    start(running, state: state, ring_key: ring_key)

    since = checkpoint()
    expect run_at("office", "--pause") == not_confirmed
    expect checkpoint().at - since.at < 2000
    for block in running.chars { expect pauses_at("{block}") == nothing_paused }
  })
}

test "if a quorum can't save, a pause stops the ring, and no resume ends it until they can" {
  with_ring(file_of("abc"), _ => {
    machines = [host("a"), host("b"), host("c")]
    for machine in machines { machine.run_function(() => io.make_folders("saves")) }
    start("abc", state: "saves/state")
    wait_for_opening("b")
    for machine in machines { machine.run_function(() => io.remove_tree("saves")) }
    wait(2s)
    for job in ["--pause", "--resume"] {
      expect run_at("office", job) == not_confirmed
      expect not opens_within(3s) and pauses_at("a").starts_with("paused: ring yes")
    }

    for machine in machines { machine.run_function(() => io.make_folders("saves")) }
    wait(1s)
    expect_confirmed("--resume", "resumed the ring")
    expect opens_within(400ms)
  })
}

test "orders that are given at once are all confirmed, and the controllers agree" {
  with_ring(file_of("abcd"), _ => {
    start("abcd")
    if each(false, true) { expect_confirmed("--pause", "paused the ring") }
    orders = ["--pause", "--resume", "--pause --block b", "--pause --block c"]
    expect tasks.map(orders, options => run_at("office", options).exit_code) == [0, 0, 0, 0]
    wait(300ms)
    expect pauses_at("a") == pauses_at("d") and pauses_at("a").ends_with("other blocks 2")
  })
}

test "pauses go by name through a change of ring file, even for a block that leaves and returns" {
  with_ring(file_of("abcd"), _ => {
    start("abcd")
    for block in ["a", "d"] {
      expect_confirmed("--pause --block {block}", "paused {block}")
    }

    wait_for_opening("b")
    stop("abcd")
    start("abc", file_of("cab"))
    expect next_openings(4) == "cbcb"

    stop("abc")
    start("abc", file_of("abcd"))
    expect pauses_at("b") == "paused: ring no, this block no, other blocks 2"
  })
}

test "whatever fails during a save, the state files stay usable, and a confirmed pause stands" {
  set_time_limit(120s)
  with_ring(file_of("ab").with_timeout("0.5"), _ => {
    start("ab")
    outcome = simulate(except: [:clock_jump], () => run_at("office", "--pause --block b"))
    since = checkpoint()
    cut_power("ab")
    start("ab")
    order = next_openings(2, since)
    if outcome.exit_code == 0 { expect order == "aa" }
    for block in ["a", "b"] { expect pauses_at(block).starts_with("paused: ring no") }
  })
}

// Gives this many pauses and resumes, a moment apart.
fn pause_and_resume(times: Int, scope: Str = "") {
  for _ in 0..times {
    for job in ["--pause", "--resume"] { expect run_at("office", "{job} {scope}").exit_code == 0 }
  }
}

// Pauses c, d and e on a file of five. Then a and b join them, with the state files from a ring of
// two in which they were paused and resumed.
fn with_blocks_added(scope: Str, printed: Str, scene: fn()) {
  with_ring(file_of("abcde"), _ => {
    give_file("office", file_of("ab"))
    start("ab", file_of("ab"))
    pause_and_resume(each(1, 5), scope)
    stop("ab")

    give_file("office", file_of("abcde"))
    start("cde")
    wait(2s)
    expect_confirmed("--pause {scope}", "{printed}\nno answer: a, b")
    start("ab", file_of("abcde"))
    scene()
  })
}

test "a resume from before blocks were added doesn't end the ring's pause" {
  with_blocks_added("", "paused the ring", () => {
    expect not opens_within(7s)
    for block in "abcde".chars { expect pauses_at("{block}").starts_with("paused: ring yes") }
    expect_confirmed("--resume", "resumed the ring")
    expect opens_within(400ms)
  })
}

test "nor does it end one block's" {
  with_blocks_added("--block b", "paused b", () => {
    wait_for_opening("e")
    expect next_openings(8) == "acdeacde"
    expect_confirmed("--resume --block b", "resumed b")
    expect next_openings(5) == "abcde"
  })
}

fn lose_state_files(blocks: Str) {
  for block in blocks.chars {
    host("{block}").edit_disk((edit disk) => { _ = disk.files.swap_remove("state") })
  }
}

test "nor does one that outlived the other state files" {
  with_ring(file_of("abc"), _ => {
    start("abc")
    pause_and_resume(1)
    stop("abc")
    lose_state_files("ab")
    start("ab")
    wait(2s)
    expect_confirmed("--pause", "paused the ring\nno answer: c")
    start("c")
    expect not opens_within(4s)
    for block in ["a", "b", "c"] { expect pauses_at(block).starts_with("paused: ring yes") }
  })
}

test "a pause that a resume never heard of stands, until the resume is repeated" {
  with_ring(file_of("abc"), _ => {
    start("abc")
    expect_confirmed("--pause", "paused the ring")
    stop("abc")
    lose_state_files("ab")
    start("ab")
    expect_confirmed("--resume", "resumed the ring\nno answer: c")
    start("c")
    expect not opens_within(4s)
    expect_confirmed("--resume", "resumed the ring")
    expect opens_within(400ms)
  })
}
