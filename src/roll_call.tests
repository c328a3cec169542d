import ./examples { ring_of }

// Calls are made every 200 ms, and three answers are a quorum.
const five: Ring = ring_of([7000; 5])

// Has these controllers answer the calls that were made at these times.
fn RollCall.answer(edit self, voters: [Place], times: [Time]) {
  for time in times {
    for voter in voters { _ = @hear_answer(five, voter, time, time + 10) }
  }
}

test "time counts while a quorum answers every call" {
  var roll = RollCall(five, 1000)
  roll.answer([0, 2, 4], [1000, 1200, 1403])
  expect roll.counted == 603 and not roll.has_gap
}

test "too few answers count for nothing, however long they go on" {
  var roll = RollCall(five, 1000)
  roll.answer([0, 2], List.filled_by(100, i => 1000 + 200 * i))
  expect roll.counted == 0 and not roll.take_backing()
}

test "only the answer that completes a quorum counts, and not a repeat or an old one" {
  var roll = RollCall(five, 1000)
  roll.answer([0, 1, 2, 3, 4], [800])
  roll.answer([0, 0, 1], [1000])
  expect roll.counted == 0
  expect roll.hear_answer(five, 2, 1000, 1010)
  expect not roll.hear_answer(five, each(0..5), 1000, 1010) and roll.counted == 200
  expect roll.take_backing() and not roll.take_backing()
}

test "an answer to a later call stands in for a lost one" {
  var roll = RollCall(five, 1000)
  roll.answer([0, 1], [1000])
  roll.answer([2], [1200])
  expect roll.counted == 200 and not roll.has_gap
}

test "answers from before an outage and after it don't add up to a quorum" {
  var roll = RollCall(five, 1000)
  roll.answer([0, 1], [1000])
  roll.answer([2], [2000])
  expect roll.counted == 0
}

test "a missed first call is a gap" {
  var roll = RollCall(five, 1000)
  roll.answer([0, 1, 2], [1200])
  expect roll.counted == 200 and roll.has_gap
}

test "a gap of up to two timeouts pauses the count, and a longer one starts it again" {
  var roll = RollCall(five, 1000)
  roll.answer([0, 1, 2], [1000, 1200, 3200])
  expect roll.counted == 600 and roll.has_gap
  roll.answer([0, 1, 2], [5201])
  expect roll.counted == 200
}

test "a pause keeps what has been counted, and adds nothing" {
  var roll = RollCall(five, 1000)
  roll.answer([0, 1, 2], [1000, 1200])
  roll.pause(9000)
  roll.answer([0, 1, 2], [9200])
  expect roll.counted == 600 and roll.has_gap
}
