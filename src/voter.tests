import ./examples { ring_of }

const pair: Ring = ring_of([7000, 17_000])

// By this time, a voter that started at 0 is free.
const later = 100_000

fn north(time: Time) -> Ticket { Ticket { place: 0, run: 11, time } }

fn south(time: Time) -> Ticket { Ticket { place: 1, run: 22, time } }

fn promised_to_north() -> Voter {
  var voter = Voter(pair, 0)
  expect voter.promise(pair, north(50), later)
  voter
}

test "after a start, nothing is promised until the longest lease must be over" {
  var voter = Voter(pair, 0)
  expect not voter.promise(pair, north(1), 20_600)
  expect voter.promise(pair, north(1), 20_601)
}

test "a promise outlasts the timeout, the lease and the margin by 3%" {
  var voter = promised_to_north()
  expect not voter.promise(pair, south(1), later + 10_300)
  expect voter.promise(pair, south(1), later + 10_301)
}

test "if the request gives a longer lease, the promise outlasts that" {
  var voter = Voter(pair, 0)
  expect voter.promise(pair, north(50), later, longer_lease: 17_000)
  expect not voter.promise(pair, south(1), later + 20_600)
  expect voter.promise(pair, south(1), later + 20_601)
}

test "a newer request renews a promise, and a repeat doesn't" {
  var voter = promised_to_north()
  expect voter.promise(pair, north(50), later + 500) and voter.bound_until == later + 10_301
  expect voter.promise(pair, north(51), later + 500) and voter.bound_until == later + 10_801
}

test "a holder that has restarted can't take over its own promise" {
  var voter = promised_to_north()
  expect not voter.promise(pair, Ticket { ..north(60), run: 12 }, later)
}

test "the holder's release frees the voter" {
  var voter = promised_to_north()
  voter.hear_release(north(51), later)
  expect voter.promise(pair, south(1), later)
}

test "a late release doesn't, even after a late request, and nor does someone else's" {
  var voter = promised_to_north()
  expect voter.promise(pair, north(10), later)
  voter.hear_release([north(20), north(50), south(99)][each(0..3)], later)
  expect not voter.promise(pair, south(1), later)
}

test "a valve under another ring file is waited out, even by a voter that has promised" {
  var voter = promised_to_north()
  voter.wait_out(pair, 27_000, later)
  voter.hear_release(north(51), later)
  expect not voter.promise(pair, north(52), later + 30_900)
  expect voter.promise(pair, south(1), later + 30_901)
}

test "however short the leases, a voter that starts listens for a timeout and a fifth of a second" {
  brief = Ring { ..ring_of([1, 1]), margin: 1 }
  var voter = Voter(brief, 0)
  expect not voter.promise(brief, north(1), 1236)
  expect voter.promise(brief, north(1), 1237)
}
