// The real main, when a controller is frozen and thaws.
import server/scenarios { checkpoint, host, wait }
import ./machines {
  cut_power, expect_no_overlap, next_openings, openings, start, wait_for_opening, with_ring,
}
import ./ring_json { file_of, trio }

with scenarios

test "a frozen holder's valve shuts on time, and its old token starts nothing when it thaws" {
  with_ring(trio, began => {
    start("abc", state: none)
    wait_for_opening("b")
    since = checkpoint()
    host("b").pause(8s)
    wait(12s)
    expect openings(since) == "cabc"
    expect_no_overlap(began, trio)
  })
}

test "a block that was frozen as a lease began keeps its turn, even if it needs its own promise" {
  with_ring(file_of("abcde", lease: "6"), _ => {
    start("abcde")
    wait_for_opening("a")
    if each(false, true) { host("c").block_traffic_to(host("e")) }
    wait(5700ms)
    host("c").pause(each(2300ms, 1300ms))
    wait_for_opening("b")
    wait(each(3s, 0s))
    cut_power("b")
    expect next_openings(5) == "cdeac"
  })
}
