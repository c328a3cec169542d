import ./examples { ring_of }

const trio: Ring = ring_of([5000, 7000, 9000])

// Returns the second block's valve, with these voters' promises for a request at time 100.
fn promised_by(voters: [Place]) -> Valve {
  var valve = Valve(trio, 1, 22)
  for voter in voters { valve.hear_promise(trio, voter, valve.request(100)) }
  valve
}

test is_covered {
  [9], 9 => true
  [8], 9 => false
}

test "a quorum opens the valve for its whole lease, and it shuts by itself" {
  var valve = promised_by([0, 2])
  expect not valve.is_open(150)
  expect valve.try_open(trio, 150)
  expect valve.is_open(7149) and not valve.is_open(7150)
}

test "a repeated promise counts once" {
  var valve = promised_by([0, 0])
  expect not valve.try_open(trio, 150)
}

test "promises are no use once the timeout has passed" {
  var valve = promised_by([0, 2])
  expect not valve.try_open(trio, 1101)
  valve = promised_by([0, 2])
  expect valve.try_open(trio, 1100)
}

test "a promise from before a restart doesn't count" {
  var valve = promised_by([0])
  valve.hear_promise(trio, 2, Ticket { place: 1, run: 21, time: 100 })
  expect not valve.try_open(trio, 150)
}

test "promises that were given back don't count, even if they arrive again" {
  var valve = promised_by([0, 2])
  expect valve.try_open(trio, 150)
  _ = valve.release(160)
  expect not valve.is_open(160)
  for voter in 0..3 { valve.hear_promise(trio, voter, valve.request(100)) }
  expect not valve.try_open(trio, 170)
}

// A confirmed pause counts on this, so a short lease can't use the time that it has to spare.
test "a valve with its own lease opens for that long, and only within the same timeout" {
  var valve = Valve(trio, 1, 22, own_lease: 500)
  for voter in [0, 2] { valve.hear_promise(trio, voter, valve.request(100)) }
  expect not valve.could_open(trio, 1101) and not valve.try_open(trio, 1101)
  expect valve.could_open(trio, 1100) and valve.try_open(trio, 1100)
  expect valve.is_open(1599) and not valve.is_open(1600)
}
