// A ring of controllers on a simulated network, which runs hours in a moment. It checks the safety
// rules at every opening, from what the valves do and not from what the controllers believe.
import random
import ./backlog { Backlog }
import ./command { Command, Outcome, Wish }
import ./controller { Controller }
import ./keeper { State }
import ./message { Message, Order, Turn }
import ./pauses { Level, Pauses, Scope }
import ./ring { Place, Ring, Span }

// A machine is known by its place in the field's first file, which lists them all.
pub data RingFile {
  ring: Ring,
  machines: List<Place>,  // of each block
  // For what's sent to a machine that isn't running this file, if the field's weather isn't.
  weather_abroad: Weather? = none,
}

pub data Disk {
  state: State? = none,  // none if there's no state file
  delay: Int = 10,       // how long a save takes
  is_broken: Bool = false,
  done_at: Int? = none,  // when the save that's under way ends
}

// Times here are true ones, in milliseconds.
pub data Machine {
  controller: Controller? = none,  // none while it has no power
  backlog: Backlog = Backlog(),
  file: Size = 0,
  own_lease: Span? = none,
  disk: Disk = Disk {},
  started_at: Int = 0,
  clock_percent: Int = 100,
  delayed_until: Int = 0,  // Nothing that's sent to it arrives before then.
  thaws_at: Int = 0,  // It does nothing until then, though its clock and its valve's timer run.
}

pub data Packet { arrives_at: Int, from: Place, to: Place, file: Size, message: Message }

pub data Watering {
  place: Place,
  file: Size,
  lease: Span,
  turn: Turn,
  opened_at: Int,
  shut_at: Int? = none,
  // No other valve of its ring may open before this. It's past the lease and the margin, unless the
  // holder shuts its valve itself.
  reserved_until: Int,
}

pub data Weather {
  loss: F64 = 0.0,
  repeats: F64 = 0.0,
  lateness: F64 = 0.0,
  min_delay: Int = 1,
  max_delay: Int = 5,
}

// Returns weather that's no worse than this.
pub fn draw_storm(
  edit rng: random.Rng,
  max_loss: F64 = 0.5,
  max_repeats: F64 = 0.5,
  max_delay: Int = 1000,
) -> Weather {
  Weather {
    loss: rng.float() * max_loss,
    repeats: rng.float() * max_repeats,
    lateness: rng.float() / 4.0,
    max_delay: 1 + rng.below(max_delay),
  }
}

// A run of the grower's command. They have the places after the machines', in the order they began.
pub data Errand { command: Command, began_at: Int, outcome: Outcome? = none, ended_at: Int? = none }

pub data Field {
  ring: Ring,  // of the first file
  files: List<RingFile>,
  machines: List<Machine>,
  rng: random.Rng,
  now: Int = 0,
  date_at_start: Moment = Moment.from_seconds(1_800_000_000),  // on the grower's machine
  draws_leases: Bool = false,  // whether a controller that starts may get a lease of its own
  weather: Weather = Weather {},
  cut_links: Set<(Place, Place)> = Set(),
  in_flight: List<Packet> = [],
  waterings: List<Watering> = [],
  errands: List<Errand> = [],
  recording: List<Packet>? = none,  // all that's sent, unless it's none
  sent: Int = 0,                    // datagrams, including those that are lost
}

// How late a late packet may be.
pub const max_lateness = 60_000

pub fn Field.new(ring: Ring, seed: Int = 0) -> Field {
  file = RingFile { ring, machines: List.filled_by(ring.size(), i => i) }
  machines = List.filled(ring.size(), Machine {})
  var field = Field { ring, files: [file], machines, rng: random.new(seed) }
  for place in 0..ring.size() { field.power_on(place) }
  field
}

pub fn Field.power_on(
  edit self,
  place: Place,
  clock_percent: Int = 100,
  file: Size = 0,
  own_lease: Span? = none,
) {
  @power_off(place)
  disk = copy @machines[place].disk
  given = @files[file]
  lease: Span? = if @draws_leases and @rng.chance(0.7) {
    draw_lease(edit @rng, given.ring)
  } else {
    own_lease
  }

  controller = Controller(given.ring, given.place_of(place), @rng.next(), disk.state, lease)
  @machines[place] = Machine {
    controller,
    file,
    own_lease: lease,
    disk,
    started_at: @now,
    clock_percent,
  }
}

pub fn draw_lease(edit rng: random.Rng, ring: Ring) -> Span {
  [1, 1 + rng.below(ring.longest_lease()), ring.longest_lease()][rng.below(3)]
}

pub fn Field.restart_all(edit self) {
  for place in 0..@ring.size() { @power_on(place) }
}

pub fn Field.with_state_files(ring: Ring, seed: Int = 0) -> Field {
  var field = Field(ring, seed)
  for place in 0..ring.size() { field.give_state_file(place) }
  field
}

// Starts a controller again, with a new state file.
pub fn Field.give_state_file(edit self, place: Place, file: Size = 0) {
  @power_off(place)
  @machines[place].disk.state = State { pauses: Pauses(@files[file].ring), last_watered: 0 }
  @power_on(place, file: file)
}

fn RingFile.place_of(self, machine: Place) -> Place {
  @machines.find(machine) else panic("the file lists the machine")
}

pub fn Field.power_off(edit self, place: Place) {
  // A save that's cut short may or may not have reached the disk.
  edit machine = @machines[place]
  if machine.disk.done_at.take() is not none and @rng.chance(0.5) { machine.write_state() }
  machine.controller = none
  for edit watering in @waterings {
    if watering.place == place and watering.shut_at is none { watering.shut_at = @now }
  }
}

pub fn Field.stop(edit self, place: Place) {
  @drive(place, (edit controller, now) => controller.stop(now))
  @power_off(place)
}

// Holds a controller up for this long. What's sent to it meanwhile waits, as in a socket.
pub fn Field.freeze(edit self, place: Place, time: Int) { @machines[place].thaws_at = @now + time }

// Hands an order straight to a controller, if it has power.
pub fn Field.tell(edit self, place: Place, scope: Scope, level: Level) {
  @drive(place, (edit controller, now) => {
    controller.receive(
      0,
      :order(Order { command: 0, run: controller.valve.run, scope, level }),
      now,
    )
  })
}

pub fn Field.tell_all(edit self, scope: Scope, level: Level) {
  for place in 0..@ring.size() { @tell(place, scope, level) }
}

pub fn Field.begin_order(edit self, scope: Scope, wish: Wish) {
  command = Command(@ring, @rng.next(), scope, wish, @date_at_start + Duration.from_ms(@now))
  @errands.push(Errand { command, began_at: @now })
}

// Runs the command to its end.
pub fn Field.give_order(edit self, scope: Scope, wish: Wish) -> Outcome {
  @begin_order(scope, wish)
  loop {
    if @errands.last()?.outcome is some(outcome) { return outcome }
    _ = @step(@now + @ring.timeout)
  }
}

// Gives a command that's running a packet, or just the time, and sends its orders.
fn Field.run_errand(edit self, number: Size, packet: Packet?) {
  edit errand = @errands[number]
  if errand.ended_at is not none { return }
  clock = @now - errand.began_at
  expect clock <= 20 * @ring.timeout
  if packet is some(heard) and heard.message is :receipt(receipt) {
    errand.command.hear(heard.from, receipt, clock)
  }

  errand.outcome = errand.command.outcome(clock)
  if errand.outcome is not none {
    errand.ended_at = @now
    return
  }

  for (to, order) in errand.command.take_orders(clock) {
    @transmit(@machines.size + number, to, 0, :order(order), @weather)
  }
}

// Nothing that the first sends reaches the second.
pub fn Field.cut_link(edit self, from: Place, to: Place) { @cut_links.add((from, to)) }

// Cuts each of these links in both directions.
pub fn Field.break_links(edit self, links: [(Place, Place)]) {
  for (one, other) in links {
    @cut_link(one, other)
    @cut_link(other, one)
  }
}

// Cuts these blocks off from the rest, in both directions.
pub fn Field.partition(edit self, side: [Place]) {
  for inside in side {
    for outside in 0..@machines.size {
      if not side.has(outside) { @break_links([(inside, outside)]) }
    }
  }
}

pub fn Field.mend_links(edit self) { @cut_links.clear() }

pub fn Field.run_for(edit self, time: Int) {
  end = @now + time
  while @step(end) {}
}

// Runs until a block opens its valve, which has to happen within ten minutes.
pub fn Field.run_until_opens(edit self, place: Place) {
  end = @now + 600_000
  count = @waterings.size
  while not @waterings[count..].any(watering => watering.place == place) { expect @step(end) }
}

// Runs until there have been this many more waterings, and returns their machines.
pub fn Field.next_to_water(edit self, count: Size) -> List<Place> {
  seen = @waterings.size
  end = @now + 600_000
  while @waterings.size < seen + count { expect @step(end) }
  @order_since(0)[seen..].first_items(count)
}

// Returns the blocks that have opened their valves since then, in order.
pub fn Field.order_since(self, time: Int) -> List<Place> {
  @waterings.filter(watering => watering.opened_at >= time).map(watering => watering.place)
}

pub fn Field.run_until_count(edit self, count: Int) {
  end = @now + 600_000
  while @waterings.size < count {
    expect @now < end
    @run_for(@ring.timeout)
  }
}

// Returns every place, in the order of their turns after this one's.
pub fn Field.places_after(self, last: Place) -> List<Place> { @files[0].line_after(last) }

fn RingFile.line_after(self, last: Place) -> List<Place> {
  next = @place_of(last) + 1
  @machines[next..] + @machines[..next]
}

// This says the rule a second time, so it mustn't call the program's.
pub fn RingFile.is_quorum(self, side: [Place]) -> Bool {
  2 * side.size > @machines.size or (2 * side.size == @machines.size and side.has(@machines[0]))
}

pub fn Field.is_quorum(self, side: [Place]) -> Bool { @files[0].is_quorum(side) }

// Expects just these to water, for this many rounds and one more turn. They go in the file's order,
// from the one after the last that watered, or else from the first.
pub fn Field.expect_rounds(edit self, live: [Place], rounds: Size = 1, file: Size = 0) {
  listed = copy @files[file].machines
  line = if @waterings.last() is some(last) { @files[file].line_after(last.place) } else { listed }
  round = line.filter(each => live.has(each))
  expect round.size == live.size
  expected = List.filled_by(rounds * round.size + 1, at => round[at % round.size])
  count = @waterings.size
  @run_until_count(count + expected.size)
  expect @order_since(0)[count..].first_items(expected.size) == expected
}

// Returns whether this block can hear a quorum that has none of the absent, and be heard by it.
pub fn Field.reaches_a_quorum(self, place: Place, absent: [Place] = []) -> Bool {
  @is_quorum(@places_after(0).filter(other => {
    not absent.has(other)
      and not @cut_links.has((place, other))
      and not @cut_links.has((other, place))
  }))
}

pub fn Field.reaching_a_quorum(self) -> List<Place> {
  @places_after(0).filter(place => @reaches_a_quorum(place))
}

pub fn Field.is_holding_off(self, place: Place) -> Bool {
  machine = @machines[place]
  machine.controller is some(controller) and controller.truce.is_held(machine.clock(@now))
}

// Takes the next event, or returns false if there's none before `end`.
pub fn Field.step(edit self, end: Int) -> Bool {
  wakes = @machines.map(machine => machine.wake_at() else end)
  sleeper = wakes.find_min_by(time => time) else panic("a ring isn't empty")
  arrival = @in_flight.last()?.arrives_at else end
  dues = @errands.map(errand => if errand.ended_at is none {
    errand.began_at + errand.command.wake_at()
  } else {
    end
  })

  @now = max(@now, min(min(end, dues.min() else end), min(arrival, wakes[sleeper])))
  if @now == end { return false }

  if dues.find_where(due => due <= @now) is some(number) {
    @run_errand(number, none)
  } else if arrival < wakes[sleeper] and @in_flight.pop() is some(packet) {
    @deliver(packet)
  } else {
    @machines[sleeper].finish_save(@now)
    @drive(sleeper, (edit controller, now) => controller.tick(now))
  }

  true
}

fn Field.deliver(edit self, packet: Packet) {
  if packet.to >= @machines.size { return @run_errand(packet.to - @machines.size, packet) }
  arrives_at = max(@machines[packet.to].thaws_at, @machines[packet.to].delayed_until)
  if @now < arrives_at {
    @schedule(Packet { ..packet, arrives_at })
    return
  }

  Packet { from, to, file, message, .. } = packet
  if file == @machines[to].file and message is :order(order) {
    @drive(to, (edit controller, now) => controller.receive(0, message, now))
    if @machines[to].controller?.receipt(order) is some(receipt) {
      @transmit(to, from, file, :receipt(receipt), @weather)
    }
  } else if file == @machines[to].file {
    if @machines[to].backlog.is_stale(message, @machines[to].clock(@now)) { return }
    sender = @files[file].place_of(from)
    @drive(to, (edit controller, now) => controller.receive(sender, message, now))
  } else {
    var reply: Message? = none
    @drive(to, (edit controller, now) => {
      reply = controller.receive_from_other_ring(message, now)
    })

    if reply is some(sent) { @post(to, from, sent) }
  }
}

fn Machine.clock(self, now: Int) -> Int { (now - @started_at) * @clock_percent / 100 }

fn Machine.wake_at(self) -> Int? {
  due = @started_at + ((try @controller?.wake_at()) * 100).ceil_div(@clock_percent)
  max(min(due, @disk.done_at else due), @thaws_at)
}

fn Machine.write_state(edit self) {
  if not @disk.is_broken and @controller is some(controller) {
    @disk.state = controller.keeper.saving
  }
}

fn Machine.finish_save(edit self, now: Int) {
  done_at = @disk.done_at else return
  if now < done_at { return }
  @disk.done_at = none
  @write_state()
  clock = @clock(now)
  if edit @controller is some(controller) { controller.end_save(not @disk.is_broken, clock) }
}

// Calls a controller that has power, and carries out its actions.
fn Field.drive(edit self, place: Place, call: fn(edit Controller, Int)) {
  listed = copy @files[@machines[place].file].machines
  edit machine = @machines[place]
  clock = machine.clock(@now)
  edit controller = machine.controller else return
  machine.backlog.note_waking(controller.ring, clock)
  call(edit controller, clock)
  if controller.begin_save(clock) is not none { machine.disk.done_at = @now + machine.disk.delay }
  for action in controller.take_actions() {
    match action {
      :send(to, message) => @post(place, listed[to], message)
      :broadcast(message) => for to in listed { @post(place, to, message) }
      :valve_opened(turn, _) => @record_opening(place, turn)
      :valve_shut(_, _) => @record_shutting(place)
    }
  }
}

fn Field.post(edit self, from: Place, to: Place, message: Message) {
  file = @machines[from].file
  is_abroad = @machines[to].controller is none or @machines[to].file != file
  weather = if is_abroad { @files[file].weather_abroad else @weather } else { @weather }
  @transmit(from, to, file, message, weather)
}

fn Field.transmit(
  edit self,
  from: Place,
  to: Place,
  file: Size,
  message: Message,
  weather: Weather,
) {
  @sent += 1
  if edit @recording is some(recorded) {
    recorded.push(Packet { arrives_at: @now, from, to, file, message })
  }

  if @cut_links.has((from, to)) or @rng.chance(weather.loss) { return }
  loop {
    max_delay = if @rng.chance(weather.lateness) { max_lateness } else { weather.max_delay }
    arrives_at = @now + weather.min_delay + @rng.below(max_delay - weather.min_delay + 1)
    @schedule(Packet { arrives_at, from, to, file, message })
    if not @rng.chance(weather.repeats) { return }
  }
}

// Has these packets arrive again, in order, spread over this much time.
pub fn Field.replay(edit self, packets: [Packet], time: Int) {
  for at, packet in packets {
    @schedule(Packet { ..packet, arrives_at: @now + time * at / packets.size })
  }
}

// The next to arrive is last.
fn Field.schedule(edit self, packet: Packet) {
  at = @in_flight.partition_point(other => other.arrives_at > packet.arrives_at)
  @in_flight.insert(at, packet)
}

// Returns whether the valve's own timer has shut it, while its controller was frozen.
fn Field.shut_while_frozen(self, watering: Watering) -> Bool {
  machine = @machines[watering.place]
  lease_end = machine.clock(watering.opened_at) + watering.lease
  @now <= machine.thaws_at and machine.clock(@now) >= lease_end
}

fn Field.record_opening(edit self, place: Place, turn: Turn) {
  if @waterings.last() is some(previous) {
    expect previous.shut_at is not none or @shut_while_frozen(previous)
  }

  file = @machines[place].file
  if @waterings.last_where(each => each.file == file) is some(previous) {
    expect @now >= previous.reserved_until
  }

  // A controller never uses a turn again, or goes back to an earlier one, while it has power.
  started_at = @machines[place].started_at
  expect @waterings.all(earlier => {
    earlier.place != place or earlier.opened_at <= started_at or earlier.turn < turn
  })

  ring = @files[file].ring
  lease = @machines[place].own_lease else ring.blocks[@files[file].place_of(place)].lease
  reserved_until = @now + lease + ring.margin
  @waterings.push(Watering { place, file, lease, turn, opened_at: @now, reserved_until })
}

fn Field.record_shutting(edit self, place: Place) {
  at = @waterings.find_last_where(each => each.place == place) else panic("it never opened")
  is_reported_late = @shut_while_frozen(@waterings[at])
  edit watering = @waterings[at]
  expect watering.shut_at is none
  watering.shut_at = @now
  watering.reserved_until = @now
  if is_reported_late { return }

  // It shut at the first step at which its own clock showed that the lease was over, or sooner.
  machine = @machines[place]
  expect at == @waterings.size - 1
  expect machine.clock(@now - 1) < machine.clock(watering.opened_at) + watering.lease
}
