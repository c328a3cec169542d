// Rings in which controllers have leases of their own.
import random
import ./examples { ring_of }
import ./field { Field, draw_lease }
import ./ring { Span }

test "each block waters for its own lease if it has one, and otherwise for the file's" (seed: Int) {
  var rng = random.new(seed)
  var leases: List<Span> = List.filled_by(1 + rng.below(6), _ => 1 + rng.below(8000))
  var field = if rng.chance(0.5) {
    Field(ring_of(leases), seed)
  } else {
    Field.with_state_files(ring_of(leases), seed)
  }

  for place, edit lease in leases {
    if rng.chance(0.3) { continue }
    lease = draw_lease(edit rng, field.ring)
    field.power_on(place, own_lease: lease)
  }

  field.run_until_opens(0)
  first = field.waterings.size - 1
  field.expect_rounds(field.line_after(0), rounds: 2)
  for at in first..first + 2 * leases.size {
    watering = field.waterings[at]
    shut_at = watering.opened_at + leases[watering.machine]
    expect watering.shut_at == shut_at and field.waterings[at + 1].opened_at - shut_at < 250
  }
}

// The field checks that the margin is waited out too.
test "a longer lease is waited out, even by voters that restart or never hear that it has begun" {
  var field = Field(ring_of([1000, 1000, 60_000]))
  field.power_on(0, clock_percent: 99, own_lease: 60_000)
  field.run_until_opens(0)
  field.run_for(each(0, 500))
  field.in_flight.clear()
  if each(false, true) { field.partition([0]) } else { field.power_off(0) }
  for place in 1..3 {
    if each(false, true) { field.power_on(place, clock_percent: 101) }
  }

  expect field.next_to_water(1) == [1] and field.now - field.waterings[0].opened_at >= 62_000
}

test "a holder that's cut off still waters for the whole of its longer lease" {
  var field = Field(ring_of([1000, 1000, 60_000]))
  field.power_on(0, own_lease: 30_000)
  field.run_until_opens(0)
  field.partition([0])
  expect field.next_to_water(2) == [1, 2]
  expect field.waterings[0].shut_at == field.waterings[0].opened_at + 30_000
}

// Restarts one block with a new lease now and then, at any moment. Returns how many turns it
// missed.
fn check_changes_of_lease(seed: Int) -> Int {
  var rng = random.new(seed)
  var field = Field.with_state_files(ring_of([3000, 8000, 1000, 5000, 2000]), seed)
  changed = rng.below(5)
  var stops = List<Int>()
  for _ in 0..6 {
    field.run_until_opens(rng.below(5))
    field.run_for(rng.below(8000))
    stops.push(field.now)
    field.stop(changed)
    field.power_on(changed, own_lease: draw_lease(edit rng, field.ring))
  }

  field.run_until_opens(changed)
  var due = 0, shut_at = 0, missed = 0
  for watering in field.waterings {
    // As without --lease, it can miss a turn by being stopped once it has been handed the token.
    if due == changed and watering.machine != changed {
      expect stops.any(time => shut_at <= time <= watering.opened_at)
      due = (due + 1) % 5
      missed += 1
    }

    expect watering.machine == due
    if watering.machine != changed {
      expect watering.shut_at == watering.opened_at + field.ring.blocks[due].lease
    }

    due = (due + 1) % 5
    shut_at = watering.shut_at else field.now
  }

  missed
}

test "changing one block's lease leaves the others' leases and the order as they were" (seed: Int) {
  _ = check_changes_of_lease(seed)
}

test "so it does if that block is stopped as it saves its turn, which it then misses" {
  expect check_changes_of_lease(291) == 1
}
