import ./examples { ring_of }

// Lets a tenth of a second go by, and delivers each new message to every controller with power.
fn Installation.step(edit self) {
  var clocks = copy @model.valve_clocks
  for _, edit clock in clocks { clock += 100_000 }
  @pass_time(100_000, clocks)

  runs = @latest.filter_map(run => run)
  delivered = @network.size
  for run in runs {
    @tick(run)
    @send(run)
  }

  for datagram in copy @network[delivered..] {
    for run in runs { @deliver(datagram, run) }
  }
}

// Returns the next run to open its valve.
fn Installation.next_to_water(edit self) -> u64 {
  was_open = @open_valves()
  for _ in 0..200 {
    @step()
    open = @open_valves()
    if open != was_open and open.first() is some(run) { return run }
  }

  panic("nobody watered")
}

fn Installation.open_valves(self) -> List<u64> {
  @controllers.keys().filter(run => {
    @controllers[run].valve.is_open(reading(@model.valve_clocks[run]))
  })
}

// The proof would be empty if no controller in an Installation could ever water.
test "controllers in the model water, after a handover, a power cut and a stop" {
  var installation = Installation(ring_of([1000, 1000, 1000]))
  for place, run in [u64(30), 10, 20] { installation.start(place, run) }
  expect installation.next_to_water() == 30
  expect installation.next_to_water() == 10

  installation.start(1, 5)
  expect installation.next_to_water() == 20

  installation.stop(20)
  installation.deliver_from_other_ring(:watering(1, 1), 20)
  expect installation.open_valves().is_empty()
  expect installation.next_to_water() == 30
  expect installation.next_to_water() == 5
}
