// A ring of controllers on a simulated network, which runs hours in a moment. It checks the safety
// rules at every opening, from what the valves do and not from what the controllers believe.
import random
import ./backlog { Backlog }
import ./command { Command, Outcome, Wish }
import ./controller { Controller }
import ./keeper { State }
import ./level { Level }
import ./message { Message, Order, Turn }
import ./pauses { Pauses, Scope }
import ./ring { Place, Ring, Span }

// The first ring file lists every machine, and they're numbered in its order. A block's Place in
// any other file may be another number.
pub type MachineId = Size

// What sends and receives packets. Commands are numbered in the order that they began.
pub type Node = machine(MachineId) | command(Size)

pub data RingFile {
  ring: Ring,
  machines: List<MachineId>,  // of each block
  // For what's sent to a machine that isn't running this file, if the field's weather isn't.
  weather_abroad: Weather? = none,
}

pub data Disk {
  state: State? = none,  // none if there's no state file
  delay: Int = 10,       // how long a save takes
  is_broken: Bool = false,
  done_at: Int? = none,  // when the save that's under way ends
}

// Times here are true ones, in milliseconds.
pub data Machine {
  controller: Controller? = none,  // none while it has no power
  backlog: Backlog = Backlog(),
  file: Size = 0,
  own_lease: Span? = none,
  disk: Disk = Disk {},
  started_at: Int = 0,
  clock_percent: Int = 100,
  delayed_until: Int = 0,  // Nothing that's sent to it arrives before then.
  thaws_at: Int = 0,  // It does nothing until then, though its clock and its valve's timer run.
}

pub data Packet { arrives_at: Int, from: Node, to: Node, file: Size, message: Message }

pub data Watering {
  machine: MachineId,
  file: Size,
  lease: Span,
  turn: Turn,
  opened_at: Int,
  shut_at: Int? = none,
  // No other valve of its ring may open before this. It's past the lease and the margin, unless the
  // holder shuts its valve itself.
  reserved_until: Int,
}

pub data Weather {
  loss: F64 = 0.0,
  repeats: F64 = 0.0,
  lateness: F64 = 0.0,
  min_delay: Int = 1,
  max_delay: Int = 5,
}

// Returns weather that's no worse than this.
pub fn draw_storm(
  edit rng: random.Rng,
  max_loss: F64 = 0.5,
  max_repeats: F64 = 0.5,
  max_delay: Int = 1000,
) -> Weather {
  Weather {
    loss: rng.float() * max_loss,
    repeats: rng.float() * max_repeats,
    lateness: rng.float() / 4.0,
    max_delay: 1 + rng.below(max_delay),
  }
}

// A run of the grower's command.
pub data Errand { command: Command, began_at: Int, outcome: Outcome? = none, ended_at: Int? = none }

pub data Field {
  ring: Ring,  // of the first file
  files: List<RingFile>,
  machines: List<Machine>,
  rng: random.Rng,
  now: Int = 0,
  date_at_start: Moment = Moment.from_seconds(1_800_000_000),  // on the grower's machine
  draws_leases: Bool = false,  // whether a controller that starts may get a lease of its own
  weather: Weather = Weather {},
  cut_links: Set<(Node, Node)> = Set(),
  in_flight: List<Packet> = [],
  waterings: List<Watering> = [],
  errands: List<Errand> = [],
  recording: List<Packet>? = none,  // all that's sent, unless it's none
  sent: Int = 0,                    // datagrams, including those that are lost
}

// How late a late packet may be.
pub const max_lateness = 60_000

pub fn Field.new(ring: Ring, seed: Int = 0) -> Field {
  file = RingFile { ring, machines: List.filled_by(ring.size(), i => i) }
  machines = List.filled(ring.size(), Machine {})
  var field = Field { ring, files: [file], machines, rng: random.new(seed) }
  for id in 0..ring.size() { field.power_on(id) }
  field
}

pub fn Field.power_on(
  edit self,
  id: MachineId,
  clock_percent: Int = 100,
  file: Size = 0,
  own_lease: Span? = none,
) {
  @power_off(id)
  disk = copy @machines[id].disk
  given = @files[file]
  lease: Span? = if @draws_leases and @rng.chance(0.7) {
    draw_lease(edit @rng, given.ring)
  } else {
    own_lease
  }

  controller = Controller(given.ring, given.place_of(id), @rng.next(), disk.state, lease)
  @machines[id] = Machine {
    controller,
    file,
    own_lease: lease,
    disk,
    started_at: @now,
    clock_percent,
  }
}

pub fn draw_lease(edit rng: random.Rng, ring: Ring) -> Span {
  [1, 1 + rng.below(ring.longest_lease()), ring.longest_lease()][rng.below(3)]
}

pub fn Field.restart_all(edit self) {
  for id in 0..@machines.size { @power_on(id) }
}

pub fn Field.with_state_files(ring: Ring, seed: Int = 0) -> Field {
  var field = Field(ring, seed)
  for id in 0..ring.size() { field.give_state_file(id) }
  field
}

// Starts a controller again, with a new state file.
pub fn Field.give_state_file(edit self, id: MachineId, file: Size = 0) {
  @power_off(id)
  @machines[id].disk.state = State { pauses: Pauses(@files[file].ring), last_watered: 0 }
  @power_on(id, file: file)
}

fn RingFile.place_of(self, id: MachineId) -> Place {
  @machines.find(id) else panic("the file lists the machine")
}

pub fn Field.power_off(edit self, id: MachineId) {
  // A save that's cut short may or may not have reached the disk.
  edit machine = @machines[id]
  if machine.disk.done_at.take() is not none and @rng.chance(0.5) { machine.write_state() }
  machine.controller = none
  for edit watering in @waterings {
    if watering.machine == id and watering.shut_at is none { watering.shut_at = @now }
  }
}

pub fn Field.stop(edit self, id: MachineId) {
  @drive(id, (edit controller, now) => controller.stop(now))
  @power_off(id)
}

// Holds a controller up for this long. What's sent to it meanwhile waits, as in a socket.
pub fn Field.freeze(edit self, id: MachineId, time: Int) { @machines[id].thaws_at = @now + time }

// Hands an order straight to a controller, if it has power.
pub fn Field.tell(edit self, id: MachineId, scope: Scope, level: Level) {
  @drive(id, (edit controller, now) => {
    controller.receive(
      0,
      :order(Order { command: 0, run: controller.valve.run, scope, level }),
      now,
    )
  })
}

pub fn Field.tell_all(edit self, scope: Scope, level: Level) {
  for id in 0..@machines.size { @tell(id, scope, level) }
}

pub fn Field.begin_order(edit self, scope: Scope, wish: Wish) {
  command = Command(@ring, @rng.next(), scope, wish, @date_at_start + Duration.from_ms(@now))
  @errands.push(Errand { command, began_at: @now })
}

// Runs the command to its end.
pub fn Field.give_order(edit self, scope: Scope, wish: Wish) -> Outcome {
  @begin_order(scope, wish)
  loop {
    if @errands.last()?.outcome is some(outcome) { return outcome }
    _ = @step(@now + @ring.timeout)
  }
}

// Gives a command that's running a packet, or just the time, and sends its orders.
fn Field.run_errand(edit self, number: Size, packet: Packet?) {
  edit errand = @errands[number]
  if errand.ended_at is not none { return }
  clock = @now - errand.began_at
  expect clock <= 20 * @ring.timeout
  if packet is some(Packet { from: :machine(id), message: :receipt(receipt), .. }) {
    errand.command.hear(@files[0].place_of(id), receipt, clock)
  }

  errand.outcome = errand.command.outcome(clock)
  if errand.outcome is not none {
    errand.ended_at = @now
    return
  }

  for (place, order) in errand.command.take_orders(clock) {
    @transmit(:command(number), :machine(@files[0].machines[place]), 0, :order(order), @weather)
  }
}

// Nothing that the first sends reaches the second.
pub fn Field.cut_link(edit self, from: MachineId, to: MachineId) {
  @cut_links.add((:machine(from), :machine(to)))
}

// Nothing that this run of the command sends reaches the machine.
pub fn Field.cut_command_link(edit self, number: Size, to: MachineId) {
  @cut_links.add((:command(number), :machine(to)))
}

fn Field.is_cut(self, from: MachineId, to: MachineId) -> Bool {
  @cut_links.has((:machine(from), :machine(to)))
}

// Cuts each of these links in both directions.
pub fn Field.break_links(edit self, links: [(MachineId, MachineId)]) {
  for (one, other) in links {
    @cut_link(one, other)
    @cut_link(other, one)
  }
}

// Cuts these blocks off from the rest, in both directions.
pub fn Field.partition(edit self, side: [MachineId]) {
  for inside in side {
    for outside in 0..@machines.size {
      if not side.has(outside) { @break_links([(inside, outside)]) }
    }
  }
}

pub fn Field.mend_links(edit self) { @cut_links.clear() }

pub fn Field.run_for(edit self, time: Int) {
  end = @now + time
  while @step(end) {}
}

// Runs until a block opens its valve, which has to happen within ten minutes.
pub fn Field.run_until_opens(edit self, id: MachineId) {
  end = @now + 600_000
  count = @waterings.size
  while not @waterings[count..].any(watering => watering.machine == id) { expect @step(end) }
}

// Runs until there have been this many more waterings, and returns their machines.
pub fn Field.next_to_water(edit self, count: Size) -> List<MachineId> {
  seen = @waterings.size
  end = @now + 600_000
  while @waterings.size < seen + count { expect @step(end) }
  @order_since(0)[seen..].first_items(count)
}

// Returns the blocks that have opened their valves since then, in order.
pub fn Field.order_since(self, time: Int) -> List<MachineId> {
  @waterings.filter(watering => watering.opened_at >= time).map(watering => watering.machine)
}

pub fn Field.run_until_count(edit self, count: Int) {
  end = @now + 600_000
  while @waterings.size < count {
    expect @now < end
    @run_for(@ring.timeout)
  }
}

// Returns every machine, in the order of their turns after this one's.
pub fn Field.line_after(self, last: MachineId) -> List<MachineId> { @files[0].line_after(last) }

fn RingFile.line_after(self, last: MachineId) -> List<MachineId> {
  next = @place_of(last) + 1
  @machines[next..] + @machines[..next]
}

// This says the rule a second time, so it mustn't call the program's.
pub fn RingFile.is_quorum(self, side: [MachineId]) -> Bool {
  2 * side.size > @machines.size or (2 * side.size == @machines.size and side.has(@machines[0]))
}

pub fn Field.is_quorum(self, side: [MachineId]) -> Bool { @files[0].is_quorum(side) }

// Expects just these to water, for this many rounds and one more turn. They go in the file's order,
// from the one after the last that watered, or else from the first.
pub fn Field.expect_rounds(edit self, live: [MachineId], rounds: Size = 1, file: Size = 0) {
  listed = copy @files[file].machines
  line = if @waterings.last() is some(last) {
    @files[file].line_after(last.machine)
  } else {
    listed
  }

  round = line.filter(each => live.has(each))
  expect round.size == live.size
  expected = List.filled_by(rounds * round.size + 1, at => round[at % round.size])
  count = @waterings.size
  @run_until_count(count + expected.size)
  expect @order_since(0)[count..].first_items(expected.size) == expected
}

// Returns whether this block can hear a quorum that has none of the absent, and be heard by it.
pub fn Field.reaches_a_quorum(self, id: MachineId, absent: [MachineId] = []) -> Bool {
  @is_quorum(@line_after(0).filter(other => {
    not absent.has(other) and not @is_cut(id, other) and not @is_cut(other, id)
  }))
}

pub fn Field.reaching_a_quorum(self) -> List<MachineId> {
  @line_after(0).filter(id => @reaches_a_quorum(id))
}

pub fn Field.is_holding_off(self, id: MachineId) -> Bool {
  machine = @machines[id]
  machine.controller is some(controller) and controller.truce.is_held(machine.clock(@now))
}

// Takes the next event, or returns false if there's none before `end`.
pub fn Field.step(edit self, end: Int) -> Bool {
  wakes = @machines.map(machine => machine.wake_at() else end)
  sleeper = wakes.find_min_by(time => time) else panic("a ring isn't empty")
  arrival = @in_flight.last()?.arrives_at else end
  dues = @errands.map(errand => if errand.ended_at is none {
    errand.began_at + errand.command.wake_at()
  } else {
    end
  })

  @now = max(@now, min(min(end, dues.min() else end), min(arrival, wakes[sleeper])))
  if @now == end { return false }

  if dues.find_where(due => due <= @now) is some(number) {
    @run_errand(number, none)
  } else if arrival < wakes[sleeper] and @in_flight.pop() is some(packet) {
    @deliver(packet)
  } else {
    @machines[sleeper].finish_save(@now)
    @drive(sleeper, (edit controller, now) => controller.tick(now))
  }

  true
}

fn Field.deliver(edit self, packet: Packet) {
  match packet.to {
    :command(number) => @run_errand(number, packet)
    :machine(id) => {
      arrives_at = max(@machines[id].thaws_at, @machines[id].delayed_until)
      if @now < arrives_at {
        @schedule(Packet { ..packet, arrives_at })
      } else {
        @receive(id, packet)
      }
    }
  }
}

fn Field.receive(edit self, id: MachineId, packet: Packet) {
  Packet { from, file, message, .. } = packet
  match from {
    :command(_) => {
      :order(order) = message else panic("a command sends only orders")
      @drive(id, (edit controller, now) => controller.receive(0, message, now))
      if @machines[id].controller?.receipt(order) is some(receipt) {
        @transmit(:machine(id), from, file, :receipt(receipt), @weather)
      }
    }
    :machine(sender) if file == @machines[id].file => {
      if @machines[id].backlog.is_stale(message, @machines[id].clock(@now)) { return }
      place = @files[file].place_of(sender)
      @drive(id, (edit controller, now) => controller.receive(place, message, now))
    }
    :machine(sender) => {
      var reply: Message? = none
      @drive(id, (edit controller, now) => {
        reply = controller.receive_from_other_ring(message, now)
      })

      if reply is some(sent) { @post(id, sender, sent) }
    }
  }
}

fn Machine.clock(self, now: Int) -> Int { (now - @started_at) * @clock_percent / 100 }

fn Machine.wake_at(self) -> Int? {
  due = @started_at + ((try @controller?.wake_at()) * 100).ceil_div(@clock_percent)
  max(min(due, @disk.done_at else due), @thaws_at)
}

fn Machine.write_state(edit self) {
  if not @disk.is_broken and @controller is some(controller) {
    @disk.state = controller.keeper.saving
  }
}

fn Machine.finish_save(edit self, now: Int) {
  done_at = @disk.done_at else return
  if now < done_at { return }
  @disk.done_at = none
  @write_state()
  clock = @clock(now)
  if edit @controller is some(controller) { controller.end_save(not @disk.is_broken, clock) }
}

// Calls a controller that has power, and carries out its actions.
fn Field.drive(edit self, id: MachineId, call: fn(edit Controller, Int)) {
  listed = copy @files[@machines[id].file].machines
  edit machine = @machines[id]
  clock = machine.clock(@now)
  edit controller = machine.controller else return
  machine.backlog.note_waking(controller.ring, clock)
  call(edit controller, clock)
  if controller.begin_save(clock) is not none { machine.disk.done_at = @now + machine.disk.delay }
  for action in controller.take_actions() {
    match action {
      :send(to, message) => @post(id, listed[to], message)
      :broadcast(message) => for to in listed { @post(id, to, message) }
      :valve_opened(turn, _) => @record_opening(id, turn)
      :valve_shut(_, _) => @record_shutting(id)
    }
  }
}

fn Field.post(edit self, from: MachineId, to: MachineId, message: Message) {
  file = @machines[from].file
  is_abroad = @machines[to].controller is none or @machines[to].file != file
  weather = if is_abroad { @files[file].weather_abroad else @weather } else { @weather }
  @transmit(:machine(from), :machine(to), file, message, weather)
}

fn Field.transmit(edit self, from: Node, to: Node, file: Size, message: Message, weather: Weather) {
  @sent += 1
  if edit @recording is some(recorded) {
    recorded.push(Packet { arrives_at: @now, from, to, file, message })
  }

  if @cut_links.has((from, to)) or @rng.chance(weather.loss) { return }
  loop {
    max_delay = if @rng.chance(weather.lateness) { max_lateness } else { weather.max_delay }
    arrives_at = @now + weather.min_delay + @rng.below(max_delay - weather.min_delay + 1)
    @schedule(Packet { arrives_at, from, to, file, message })
    if not @rng.chance(weather.repeats) { return }
  }
}

// Has these packets arrive again, in order, spread over this much time.
pub fn Field.replay(edit self, packets: [Packet], time: Int) {
  for at, packet in packets {
    @schedule(Packet { ..packet, arrives_at: @now + time * at / packets.size })
  }
}

// The next to arrive is last.
fn Field.schedule(edit self, packet: Packet) {
  at = @in_flight.partition_point(other => other.arrives_at > packet.arrives_at)
  @in_flight.insert(at, packet)
}

// Returns whether the valve's own timer has shut it, while its controller was frozen.
fn Field.shut_while_frozen(self, watering: Watering) -> Bool {
  machine = @machines[watering.machine]
  lease_end = machine.clock(watering.opened_at) + watering.lease
  @now <= machine.thaws_at and machine.clock(@now) >= lease_end
}

fn Field.record_opening(edit self, id: MachineId, turn: Turn) {
  if @waterings.last() is some(previous) {
    expect previous.shut_at is not none or @shut_while_frozen(previous)
  }

  file = @machines[id].file
  if @waterings.last_where(each => each.file == file) is some(previous) {
    expect @now >= previous.reserved_until
  }

  // A controller never uses a turn again, or goes back to an earlier one, while it has power.
  started_at = @machines[id].started_at
  expect @waterings.all(earlier => {
    earlier.machine != id or earlier.opened_at <= started_at or earlier.turn < turn
  })

  ring = @files[file].ring
  lease = @machines[id].own_lease else ring.blocks[@files[file].place_of(id)].lease
  reserved_until = @now + lease + ring.margin
  @waterings.push(Watering { machine: id, file, lease, turn, opened_at: @now, reserved_until })
}

fn Field.record_shutting(edit self, id: MachineId) {
  at = @waterings.find_last_where(each => each.machine == id) else panic("it never opened")
  is_reported_late = @shut_while_frozen(@waterings[at])
  edit watering = @waterings[at]
  expect watering.shut_at is none
  watering.shut_at = @now
  watering.reserved_until = @now
  if is_reported_late { return }

  // It shut at the first step at which its own clock showed that the lease was over, or sooner.
  machine = @machines[id]
  expect at == @waterings.size - 1
  expect machine.clock(@now - 1) < machine.clock(watering.opened_at) + watering.lease
}
