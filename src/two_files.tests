// Drawn pairs of ring files, of which the first lists every address in the second. The field checks
// at every opening that no other valve is open.
import random
import ./examples { ring_of }
import ./field { Field, MachineId, Packet, RingFile, Weather }
import ./level { Level }
import ./pauses { Scope }
import ./ring { Ring, Span }

// Its times are from the least that a file may have to a hundred times as much.
fn draw_ring(edit rng: random.Rng, size: Size) -> Ring {
  longest = [20, 400, 3000][rng.below(3)]
  leases: List<Span> = List.filled_by(size, _ => 1 + rng.below(longest))
  margin = [1, 200, 2000][rng.below(3)]
  Ring { ..ring_of(leases), margin, timeout: [50, 100, 1000, 5000][rng.below(4)] }
}

// Returns steady or varying delays, of up to this long.
fn draw_weather(edit rng: random.Rng, max_delay: Int) -> Weather {
  Weather { min_delay: [1, max_delay][rng.below(2)], max_delay }
}

// Returns a field in which nothing has power yet. No message is lost, and a round trip may take
// nearly all of the shorter timeout, even if those among controllers with one file are quick.
fn draw_field(edit rng: random.Rng) -> Field {
  var field = Field(draw_ring(edit rng, 2 + rng.below(5)), rng.below(1 << 32))
  var machines = copy field.files[0].machines
  for machine in machines { field.power_off(machine) }
  rng.shuffle(edit machines)
  machines.truncate(1 + rng.below(machines.size))
  field.files.push(RingFile { ring: draw_ring(edit rng, machines.size), machines })

  round_trip = min(field.ring.timeout, field.files[1].ring.timeout) - 1
  there = [1, round_trip / 2, round_trip - 1][rng.below(3)]
  back = [1, round_trip - there][rng.below(2)]
  field.files[0].weather_abroad = draw_weather(edit rng, there)
  field.files[1].weather_abroad = draw_weather(edit rng, back)

  // A block is skipped unless its own ring replies within the timeout by its clock, which may be
  // fast.
  field.weather = draw_weather(edit rng, [1, round_trip * 49 / 100][rng.below(2)])
  field
}

// Returns how long PROTOCOL.md gives a lease of this ring to be waited out, by a slow clock.
fn Ring.time_to_wait_out(self) -> Int { (@timeout + @longest_lease() + @margin) * 105 / 100 + 2 }

// Returns about how long a ring takes from its start to its first opening.
fn Ring.time_to_start(self) -> Int { @time_to_wait_out() + 2 * @timeout }

fn Field.start(edit self, machine: MachineId, file: Size) {
  @power_on(machine, clock_percent: 99 + @rng.below(3), file: file)
}

// Returns a field, and for each file the machines that are to run it, which are a quorum.
fn draw_two_quorums(edit rng: random.Rng) -> (Field, List<List<MachineId>>) {
  loop {
    field = draw_field(edit rng)
    second = field.files[1].machines.filter(_ => rng.chance(0.7))
    first = field.files[0].machines.filter(machine => not second.has(machine))
    if field.files[0].is_quorum(first) and field.files[1].is_quorum(second) {
      return (field, [first, second])
    }
  }
}

// Starts one side and then the other, whichever is drawn.
fn Field.start_in_turn(edit self, edit rng: random.Rng, sides: [List<MachineId>]) {
  first = rng.below(2)
  for file in [first, 1 - first] {
    for machine in sides[file] { @start(machine, file) }
    @run_for(rng.below(2 * @files[file].ring.time_to_start()))
  }
}

// Gives a file to a few controllers at a time, and now and then stops one or cuts its power.
fn Field.walk_about(edit self, edit rng: random.Rng) {
  for _ in 0..10 {
    file = rng.below(2)
    for machine in copy @files[file].machines {
      match rng.below(10) {
        0 => @power_off(machine)
        1 => @stop(machine)
        2..=4 => {
          if rng.chance(0.7) { @stop(machine) }
          @start(machine, file)
        }
        else => {}
      }
    }

    @run_for(rng.below(2 * @files[rng.below(2)].ring.time_to_start()))
  }
}

test "however the grower goes from one file to the other, two valves are never open" (seed: Int) {
  var rng = random.new(seed)
  draws_leases = each(false, true)
  for _ in 0..3 {
    var (field, sides) = draw_two_quorums(edit rng)
    field.draws_leases = draws_leases
    field.start_in_turn(edit rng, sides)
    field.walk_about(edit rng)
  }
}

test "nor are they if both sides are ready to water at about the same moment" (seed: Int) {
  var rng = random.new(seed)
  for _ in 0..10 {
    var (field, sides) = draw_two_quorums(edit rng)

    // Each side is tried alone first, to see how long it takes.
    times = List.filled_by(2, file => {
      var alone = copy field
      for machine in sides[file] { alone.power_on(machine, file: file) }
      while alone.waterings.is_empty() and alone.step(2 * field.files[file].ring.time_to_start()) {}
      alone.now
    })

    slower = if times[0] > times[1] { 0 } else { 1 }
    spread = [1, 100, 2 * field.files[rng.below(2)].ring.timeout][rng.below(3)]
    for machine in sides[slower] { field.power_on(machine, file: slower) }
    field.run_for(max(times[slower] - times[1 - slower] + rng.below(2 * spread) - spread, 0))
    for machine in sides[1 - slower] { field.power_on(machine, file: 1 - slower) }
    field.run_for(2 * field.files[1 - slower].ring.time_to_start())
  }
}

test "nor if either side is paused and resumed, in whole or in part" (seed: Int) {
  var rng = random.new(seed)
  var (field, sides) = draw_two_quorums(edit rng)
  for file, side in sides {
    for machine in side {
      field.machines[machine].disk.delay = 1 + rng.below(2 * field.files[file].ring.timeout)
      if rng.chance(0.5) { field.give_state_file(machine, file) }
      field.power_off(machine)
    }
  }

  field.start_in_turn(edit rng, sides)
  for number in 1..=16 {
    file = rng.below(2)
    scope: Scope = if rng.chance(0.7) {
      :ring
    } else {
      :block(rng.below(field.files[file].ring.size()))
    }

    level: Level = 2 * number + rng.below(2)
    for machine in sides[file] {
      if rng.chance(0.8) { field.tell(machine, scope, level) }
    }

    ring = copy field.files[rng.below(2)].ring
    field.run_for(rng.below(2 * [ring.timeout, ring.time_to_start()][rng.below(2)]))
  }
}

test "nor if a fast clock waits for a reply that takes the whole timeout" {
  var field = Field(ring_of([1000; 3]))
  field.weather.max_delay = 1
  field.files[0].weather_abroad = Weather { min_delay: 998, max_delay: 998 }
  field.files.push(RingFile { ring: ring_of([1000]), machines: [2] })
  for machine in 0..2 { field.power_off(machine) }
  field.power_on(2, file: 1)
  field.run_for(each(0, 5, 10, 1500))
  for machine in 0..2 { field.power_on(machine, clock_percent: 101) }
  field.run_for(20_000)
  expect not field.waterings.is_empty()
}

test "nor if a side that's holding off is played a recording of itself watering" (seed: Int) {
  var rng = random.new(seed), field = Field(ring_of([5000; 4]), seed), recorded = List<Packet>()
  field.files.push(RingFile { ring: ring_of([500]), machines: [3] })
  field.power_off(3)
  while field.step(30_000) {
    if field.in_flight.last() is some(next) and next.message is :watering(_, _) | :token(_) {
      if next.to != :machine(3) { recorded.push(next) }
    }
  }

  for machine in 0..3 { field.power_off(machine) }
  field.power_on(3, file: 1)
  field.run_for(10_000)
  for machine in 0..3 { field.power_on(machine) }
  field.run_for(10_000 + rng.below(1000))
  expect field.is_holding_off(1)

  // The news of an open valve keeps them from calling, and so from hearing the other ring's
  // replies.
  start = field.now - recorded[0].arrives_at
  for packet in recorded {
    field.run_for(max(start + packet.arrives_at - field.now, 0))
    field.in_flight.push(Packet { ..packet, arrives_at: field.now })
  }
}

test "once one file's controllers are updated or stopped, the rest water, and promptly" (
  seed: Int,
) {
  var rng = random.new(seed)
  for _ in 0..3 {
    var (field, sides) = draw_two_quorums(edit rng)
    kept = rng.below(2)

    // As in outage.tests. With slower round trips, a block that has just started can ask at the
    // same time as the one behind it, and the roll call is then held twice.
    max_delay = min(field.weather.max_delay, field.files[kept].ring.timeout / 3)
    field.weather = draw_weather(edit rng, max_delay)
    field.start_in_turn(edit rng, sides)
    for machine in copy sides[1 - kept] {
      field.run_for(rng.below(1000))
      if rng.chance(0.5) { field.stop(machine) } else { field.power_off(machine) }
      if field.files[kept].machines.has(machine) and rng.chance(0.5) {
        field.start(machine, kept)
        sides[kept].push(machine)
      }
    }

    // A lease is waited out, and a roll call takes three timeouts and one for each block it skips.
    ring = copy field.files[kept].ring
    lease = max(max(ring.longest_lease(), field.files[1 - kept].ring.longest_lease()), 200)
    skipped = ring.size() - sides[kept].size
    limit = field.now + (ring.time_to_outlast(lease) + (3 + skipped) * ring.timeout) * 100 / 99
    _ = field.next_to_water(1)
    expect field.now <= limit

    field.run_for(max(limit - field.now, 0))
    expect sides[kept].has(field.next_to_water(1)[0])
    field.expect_rounds(sides[kept], rounds: 2, file: kept)
  }
}

test "controllers that are too few for a quorum never hold the others off" (seed: Int) {
  var rng = random.new(seed)
  for _ in 0..3 {
    var (field, sides) = draw_two_quorums(edit rng)
    few = rng.below(2)
    rng.shuffle(edit sides[few])
    while field.files[few].is_quorum(sides[few]) { _ = sides[few].pop() }
    field.start_in_turn(edit rng, sides)
    expect sides[1 - few].has(field.next_to_water(1)[0])
    field.expect_rounds(sides[1 - few], rounds: 2, file: 1 - few)
    expect field.waterings.all(watering => watering.file != few)
    expect sides[1 - few].all(machine => field.machines[machine].controller?.truce.held_until == 0)
  }
}

test "a side that's watering keeps the pump, and all of the other side holds off" (seed: Int) {
  var rng = random.new(seed), field = Field(ring_of([3000, 500, 2000, 1, 1000]), seed)
  field.files.push(RingFile { ring: ring_of([1000]), machines: [3] })
  sides: List<List<MachineId>> = [[0, 1, 2, 4], [3]]
  for machine in 0..5 { field.power_off(machine) }
  first = rng.below(2)
  for machine in sides[first] { field.start(machine, first) }
  _ = field.next_to_water(1)
  field.run_for(rng.below(10_000))
  for machine in sides[1 - first] { field.start(machine, 1 - first) }

  field.run_for(10_000)
  for _ in 0..200 {
    field.run_for(100)
    expect sides[1 - first].all(machine => field.is_holding_off(machine))
  }

  field.expect_rounds(sides[first], rounds: 2, file: first)
  expect field.waterings.all(watering => watering.file == first)
}
