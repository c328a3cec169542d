// The safety proof, carried over to whole controllers. Nothing here runs in the program.
//
// An Installation is a ring of the real Controllers, called as the server calls them, at any moment
// and in any order. A message stays in the network forever, and may arrive at any controller, any
// number of times or never. After each call, a Vineyard takes the steps that keep its voters and
// valves equal to the controllers'. So what safety.stet proves of it is true of them.
import ./conduct { Input, follows_protocol, valve_released, valve_told, voter_after }
import ./controller { Controller }
import ./keeper { State }
import ./message { Message }
import ./ring { Place, Ring, Span }
import ./safety { Promise, Vineyard, a_silent_holder_is_waited_out, keeps_time, reading }

pub data Datagram { sender: Place, message: Message }

pub type Installation {
  // By run. One that has lost power stays here, so its lease is still waited out.
  controllers: Map<u64, Controller> = Map(),
  // By place, the run that started last. Earlier ones have lost power, and are never called again.
  latest: List<u64?>,
  network: List<Datagram> = [],
  model: Vineyard,  // It also keeps the ring file, and each run's clock.
}
  claim @latest.size == @model.voters.size
  claim every run, _ in @model.valves { @controllers.has(run) }
  claim every run, controller in @controllers {
    controller.ring == @model.ring
      and @model.valves.get(run) is some(valve)
      and identical(valve, controller.valve)
  }
  claim every place, latest in @latest {
    if latest is some(run) {
      @controllers.get(run) is some(controller)
        and controller.place == place
        and controller.voter == @model.voters[place]
        and @model.valve_clocks.get(run) == @model.voter_clocks[place]
    }
  }

  // The model has sent everything that a controller has sent, or is about to.
  claim every datagram in @network { was_sent(@model, datagram.sender, datagram.message) }
  claim every _, controller in @controllers {
    every action in controller.actions {
      if action.message() is some(message) { was_sent(@model, controller.place, message) }
    }
  }

spec fn was_sent(model: Vineyard, sender: Place, message: Message) -> Bool {
  sender < model.voters.size and match message {
    :request(_, request, longer_lease) => model.requests.has(request)
      and model.valves.get(request.run) is some(valve)
      and longer_lease == valve.longer_lease(model.ring)
    :promise(request) => model.promises.has(Promise { voter: sender, request })
    :release(release) => model.releases.has(release)
    else => true
  }
}

pub fn Installation.new(ring: Ring) -> Installation {
  Installation { latest: List.filled(ring.size(), none), model: Vineyard(ring) }
}

pub spec fn Installation.has_power(self, run: u64) -> Bool { @latest.has(run) }

// Each run's clock is within 1% of the true time that has elapsed.
pub fn Installation.pass_time(edit self, elapsed: Size, clocks: Map<u64, Size>) {
  proved require every run, before in @model.valve_clocks {
    clocks.get(run) is some(after) and keeps_time(before, after, elapsed)
  }

  voter_clocks: List<Size> = List.filled_by(@latest.size, place => {
    if @latest[place] is some(run) { clocks[run] } else { @model.voter_clocks[place] + elapsed }
  })

  @model.pass_time(elapsed, voter_clocks, clocks)
}

// A controller starts, with a run number that hasn't been used, any state file or none, and any
// lease of its own that it accepts.
pub fn Installation.start(
  edit self,
  place: Place,
  run: u64,
  saved: State? = none,
  own_lease: Span? = none,
) {
  proved require place < @latest.size and not @controllers.has(run)

  @controllers[run] = Controller(@model.ring, place, run, saved, own_lease)
  @latest[place] = run
  @model.start(place, run, own_lease)
}

pub fn Installation.send(edit self, run: u64) {
  proved require @has_power(run)

  sender = @controllers[run].place
  for action in @controllers[run].take_actions() {
    if action.message() is some(message) { @network.push(Datagram { sender, message }) }
  }
}

pub fn Installation.tick(edit self, run: u64) {
  proved require @has_power(run)

  before = @controllers[run]
  @controllers[run].tick(reading(@model.valve_clocks[run]))
  follow(edit @model, run, before, @controllers[run], :nothing)
}

pub fn Installation.stop(edit self, run: u64) {
  proved require @has_power(run)

  before = @controllers[run]
  @controllers[run].stop(reading(@model.valve_clocks[run]))
  follow(edit @model, run, before, @controllers[run], :nothing)
}

pub fn Installation.begin_save(edit self, run: u64) {
  proved require @has_power(run)

  _ = @controllers[run].begin_save(reading(@model.valve_clocks[run]))
}

pub fn Installation.end_save(edit self, run: u64, is_saved: Bool) {
  proved require @has_power(run)

  @controllers[run].end_save(is_saved, reading(@model.valve_clocks[run]))
}

// The grower's command may send any order at all, and get any receipt.
pub fn Installation.give_order(edit self, sender: Place, message: Message) {
  proved require sender < @latest.size and message is :order(_) | :receipt(_)

  @network.push(Datagram { sender, message })
}

pub fn Installation.deliver(edit self, datagram: Datagram, run: u64) {
  proved require @has_power(run) and @network.has(datagram)

  Datagram { sender, message } = datagram
  if not message.fits(@model.ring) { return }
  before = @controllers[run]
  @controllers[run].receive(sender, message, reading(@model.valve_clocks[run]))
  follow(edit @model, run, before, @controllers[run], :from_ring(sender, message))
}

// This can be any message at all. The reply may reach this ring too, if its sender has since been
// given this file.
pub fn Installation.deliver_from_other_ring(edit self, message: Message, run: u64) {
  proved require @has_power(run)

  before = @controllers[run]
  reply = @controllers[run].receive_from_other_ring(message, reading(@model.valve_clocks[run]))
  follow(edit @model, run, before, @controllers[run], :from_other_ring(message))
  if reply is some(sent) {
    @network.push(Datagram { sender: before.place, message: sent })
  }
}

// Takes the steps in the model that a call of a controller amounted to.
fn follow(edit model: Vineyard, run: u64, before: Controller, after: Controller, input: Input) {
  proved require before.ring == model.ring and model.valves.get(run) == before.valve
  proved require model.voters.get(before.place) == before.voter
    and model.voter_clocks.get(before.place) == model.valve_clocks.get(run)
  proved require follows_protocol(before, after, input, reading(model.valve_clocks[run]))
  proved require if input is :from_ring(sender, message) { was_sent(model, sender, message) }

  // Otherwise the proof would leave out a call that the real controller could make.
  claim never panics
  claim model.valves.get(run) is some(valve) and identical(valve, after.valve)
  claim model.voters.get(before.place) == after.voter
  claim every place, voter in (old model).voters {
    place == before.place or model.voters.get(place) == voter
  }

  claim every other: u64 {
    other == run or identical(model.valves.get(other), (old model).valves.get(other))
  }

  claim every action in after.actions {
    before.actions.has(action)
      or if action.message() is some(message) { was_sent(model, before.place, message) }
  }

  place = before.place
  now = reading(model.valve_clocks[run])
  model.send_request(run)
  if after.voter == voter_after(before, input, now) {
    match input {
      :from_ring(_, :request(_, request, _)) => model.deliver_request(request, place)
      :from_ring(_, :release(release)) => model.deliver_release(release, place)
      :from_other_ring(:watering(_, left)) => model.hear_other_ring(place, left)
      else => {}
    }
  }

  if after.valve == valve_released(before, now) {
    model.send_release(run)
  } else if after.valve != before.valve and input is :from_ring(voter, :promise(request)) {
    model.deliver_promise(Promise { voter, request }, run)
    if after.valve != valve_told(before, input) { model.try_open(run) }
  }
}

// This run has a lease that it hasn't given back, and that isn't yet a margin past its end.
pub spec fn Installation.holds_pump(self, run: u64) -> Bool {
  @controllers.get(run) is some(controller)
    and @model.valve_clocks.get(run) is some(clock)
    and controller.valve.lease_end is some(end)
    and reading(clock) < end + controller.ring.margin
}

pub spec fn Installation.is_watering(self, run: u64) -> Bool {
  @controllers.get(run) is some(controller)
    and @model.valve_clocks.get(run) is some(clock)
    and controller.valve.is_open(reading(clock))
}

// No controller gets a lease until a silent holder's lease and the safety margin have run out.
pub proof fn a_silent_controller_is_waited_out(installation: Installation, a: u64, b: u64) {
  require installation.holds_pump(a) and installation.holds_pump(b)
  claim a == b

  a_silent_holder_is_waited_out(installation.model, a, b)
}

// Two controllers never have their valves open at once.
pub proof fn one_controller_waters_at_a_time(installation: Installation, a: u64, b: u64) {
  require installation.is_watering(a) and installation.is_watering(b)
  claim a == b

  a_silent_controller_is_waited_out(installation, a, b)
}
