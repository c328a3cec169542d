import ./examples { ring_of }

fn Vineyard.wait(edit self, micros: Size) {
  voter_clocks: List<Size> = @voter_clocks.map(clock => clock + micros)
  var valve_clocks = copy @valve_clocks
  for _, edit clock in valve_clocks { clock += micros }
  @pass_time(micros, voter_clocks, valve_clocks)
}

// Has a run ask the last two voters, and returns whether its valve is then open.
fn Vineyard.ask(edit self, run: u64) -> Bool {
  @send_request(run)
  for voter in 1..3 { @deliver_request(@requests[@requests.size - 1], voter) }
  for promise in copy @promises { @deliver_promise(promise, run) }
  @try_open(run)
  @valves[run].is_open(reading(@valve_clocks[run]))
}

// The proof would be empty if no valve in a Vineyard could ever open.
test "valves in the model open, after a release and after a silent holder" {
  var vineyard = Vineyard(ring_of([7000, 7000, 7000]))
  for place in 0..3 { vineyard.start(place, u64(place)) }
  vineyard.wait(11_000_000)
  expect vineyard.ask(0) and not vineyard.ask(1)

  vineyard.wait(1000)
  vineyard.send_release(0)
  for voter in 0..3 { vineyard.deliver_release(vineyard.releases[0], voter) }
  expect vineyard.ask(1)

  vineyard.wait(9_000_000)
  expect not vineyard.ask(2)
  vineyard.wait(2_000_000)
  expect vineyard.ask(2)
}

test "so does one with a longer lease of its own, which is then waited out" {
  var vineyard = Vineyard(ring_of([1000, 1000, 7000]))
  vineyard.start(0, 0, own_lease: 7000)
  vineyard.start(1, 1)
  vineyard.wait(11_000_000)
  expect vineyard.ask(0)
  vineyard.wait(9_000_000)
  expect not vineyard.ask(1)
  vineyard.wait(2_000_000)
  expect vineyard.ask(1)
}
