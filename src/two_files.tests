// Drawn pairs of ring files, of which the first lists every address in the second. The field checks
// at every opening that no other valve is open.
import random
import ./examples { ring_of }
import ./field { Field, RingFile, Weather }
import ./ring { Place, Ring, Span }

// Its times are from the least that a file may have to a hundred times as much.
fn draw_ring(edit rng: random.Rng, size: Size) -> Ring {
  longest = [20, 400, 3000][rng.below(3)]
  leases: List<Span> = List.filled_by(size, _ => 1 + rng.below(longest))
  margin = [1, 200, 2000][rng.below(3)]
  Ring { ..ring_of(leases), margin, timeout: [50, 100, 1000, 5000][rng.below(4)] }
}

// Returns steady or varying delays, of up to this long.
fn draw_weather(edit rng: random.Rng, max_delay: Int) -> Weather {
  Weather { min_delay: [1, max_delay][rng.below(2)], max_delay }
}

// Returns a field in which nothing has power yet. No message is lost, and a round trip may take
// nearly all of the shorter timeout, even if those among controllers with one file are quick.
fn draw_field(edit rng: random.Rng) -> Field {
  var field = Field(draw_ring(edit rng, 2 + rng.below(5)), rng.below(1 << 32))
  var machines = copy field.files[0].machines
  for machine in machines { field.power_off(machine) }
  rng.shuffle(edit machines)
  machines.truncate(1 + rng.below(machines.size))
  field.files.push(RingFile { ring: draw_ring(edit rng, machines.size), machines })

  round_trip = min(field.ring.timeout, field.files[1].ring.timeout) - 1
  there = [1, round_trip / 2, round_trip - 1][rng.below(3)]
  back = [1, round_trip - there][rng.below(2)]
  field.files[0].weather_abroad = draw_weather(edit rng, there)
  field.files[1].weather_abroad = draw_weather(edit rng, back)
  field.weather = draw_weather(edit rng, [1, round_trip / 2][rng.below(2)])
  field
}

// Returns how long README.md gives a lease of this ring to be waited out, by a slow clock.
fn Ring.time_to_wait_out(self) -> Int { (@timeout + @longest_lease() + @margin) * 105 / 100 + 2 }

// Returns about how long a ring takes from its start to its first opening.
fn Ring.time_to_start(self) -> Int { @time_to_wait_out() + 2 * @timeout }

fn Field.start(edit self, machine: Place, file: Size) {
  @power_on(machine, clock_percent: 99 + @rng.below(3), file: file)
}

fn RingFile.is_quorum(self, side: [Place]) -> Bool {
  2 * side.size > @machines.size or (2 * side.size == @machines.size and side.has(@machines[0]))
}

// Returns a field, and for each file the machines that are to run it, which are a quorum.
fn draw_two_quorums(edit rng: random.Rng) -> (Field, List<List<Place>>) {
  loop {
    field = draw_field(edit rng)
    second = field.files[1].machines.filter(_ => rng.chance(0.7))
    first = field.files[0].machines.filter(machine => not second.has(machine))
    if field.files[0].is_quorum(first) and field.files[1].is_quorum(second) {
      return (field, [first, second])
    }
  }
}

// Starts one side and then the other, whichever is drawn.
fn Field.start_in_turn(edit self, edit rng: random.Rng, sides: [List<Place>]) {
  first = rng.below(2)
  for file in [first, 1 - first] {
    for machine in sides[file] { @start(machine, file) }
    @run_for(rng.below(2 * @files[file].ring.time_to_start()))
  }
}

// Gives a file to a few controllers at a time, and now and then stops one or cuts its power.
fn Field.walk_about(edit self, edit rng: random.Rng) {
  for _ in 0..10 {
    file = rng.below(2)
    for machine in copy @files[file].machines {
      match rng.below(10) {
        0 => @power_off(machine)
        1 => @stop(machine)
        2..=4 => {
          if rng.chance(0.7) { @stop(machine) }
          @start(machine, file)
        }
        else => {}
      }
    }

    @run_for(rng.below(2 * @files[rng.below(2)].ring.time_to_start()))
  }
}

test "however the grower goes from one file to the other, two valves are never open" (seed: Int) {
  var rng = random.new(seed)
  for _ in 0..3 {
    var (field, sides) = draw_two_quorums(edit rng)
    field.start_in_turn(edit rng, sides)
    field.walk_about(edit rng)
  }
}

test "nor are they if both sides are ready to water at about the same moment" (seed: Int) {
  var rng = random.new(seed)
  for _ in 0..10 {
    var (field, sides) = draw_two_quorums(edit rng)

    // Each side is tried alone first, to see how long it takes.
    times = List.filled_by(2, file => {
      var alone = copy field
      for machine in sides[file] { alone.power_on(machine, file: file) }
      while alone.waterings.is_empty() and alone.step(2 * field.files[file].ring.time_to_start()) {}
      alone.now
    })

    slower = if times[0] > times[1] { 0 } else { 1 }
    spread = [1, 100, 2 * field.files[rng.below(2)].ring.timeout][rng.below(3)]
    for machine in sides[slower] { field.power_on(machine, file: slower) }
    field.run_for(max(times[slower] - times[1 - slower] + rng.below(2 * spread) - spread, 0))
    for machine in sides[1 - slower] { field.power_on(machine, file: 1 - slower) }
    field.run_for(2 * field.files[1 - slower].ring.time_to_start())
  }
}
