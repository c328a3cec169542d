// How a ring waters once its controllers have heard an order.
import random
import ./examples { ring_of }
import ./field { Field, Weather }
import ./pauses { Pauses, Scope }

// Returns five blocks with long leases, 1 s after the second has opened.
fn early_in_second_lease(seed: Int = 0) -> Field {
  var field = Field(ring_of([20_000; 5]), seed)
  field.run_until_opens(1)
  field.run_for(1000)
  field
}

test "a paused valve shuts at once, and the next block takes over" {
  var field = early_in_second_lease()
  paused_at = field.now
  field.tell_all(:block(1), 1)
  expect field.waterings[1].shut_at == paused_at
  expect field.next_to_water(1) == [2] and field.now - paused_at < 250
  expect field.next_to_water(4) == [3, 4, 0, 2]
}

test "it has had its turn, however soon it's resumed" {
  var field = early_in_second_lease()
  scope = each(Scope.ring, :block(1))
  field.tell_all(scope, 1)
  field.run_for(each(0, 3, 500))
  field.tell_all(scope, 2)
  field.run_until_opens(1)
  expect field.order_since(0) == [0, 1, 2, 3, 4, 0, 1]
}

test "paused blocks are skipped as quickly as dead ones" {
  var paused = early_in_second_lease()
  paused.weather.max_delay = 1
  var dead = copy paused
  next = each(3, 4)
  for place in 2..next {
    paused.tell_all(:block(place), 1)
    dead.power_off(place)
  }

  expect paused.next_to_water(1) == [next] and dead.next_to_water(1) == [next]
  expect paused.now <= dead.now
}

test "paused blocks count toward the quorum" {
  var field = early_in_second_lease()
  for place in [0, 1, 2, 4] { field.tell_all(:block(place), 1) }
  expect field.next_to_water(3) == [3, 3, 3]
}

test "a resumed block waits for its place, and a late copy of its pause changes nothing" {
  var field = early_in_second_lease()
  field.tell_all(:block(2), 1)
  expect field.next_to_water(1) == [3]
  field.tell_all(:block(2), 2)
  field.tell_all(:block(2), 1)
  expect field.next_to_water(4) == [4, 0, 1, 2]
  expect field.now - field.waterings[5].reserved_until < 250
}

test "a holder that's first to hear of the ring's pause doesn't use up the next block's turn" {
  var field = early_in_second_lease()
  field.tell(1, :ring, 1)
  field.run_for(500)
  field.tell_all(:ring, 1)
  field.run_for(60_000)
  expect field.waterings.size == 2
}

test "a resumed ring goes on promptly from the last to water, and leaves a block paused" (
  seed: Int,
) {
  var rng = random.new(seed), field = early_in_second_lease(seed)
  skipped = rng.below(2)
  if skipped == 1 { field.tell_all(:block(2), 1) }

  // The pause comes early in the lease, or as the token is handed on.
  field.run_for([0, 18_998 + rng.below(5)][rng.below(2)])
  field.tell_all(:ring, 1)
  field.run_for(rng.below([20, 2000, 100_000][rng.below(3)]))
  expect field.waterings.size == 2

  resumed_at = field.now
  field.tell_all(:ring, 2)
  expect field.next_to_water(1) == [2 + skipped]
  expect field.now - resumed_at <= (3 + skipped) * 1000
}

test "so it does if nobody heard the valve shut" {
  var field = early_in_second_lease()
  field.weather = Weather { loss: 1.0 }
  field.tell_all(:ring, 1)
  field.run_for(5000)
  field.weather = Weather {}
  resumed_at = field.now
  field.tell_all(:ring, 2)
  expect field.next_to_water(1) == [2] and field.now - resumed_at <= 3000
}

test "or if the pause came in the very millisecond that the lease ended" {
  var field = early_in_second_lease()
  field.run_for(19_000)
  field.tell_all(:ring, 1)
  field.tell_all(:ring, 2)
  resumed_at = field.now
  expect field.next_to_water(1) == [2] and field.now - resumed_at <= 3000
}

fn Field.agrees_on(self, pauses: Pauses) -> Bool {
  @machines.all(machine => machine.controller?.pauses == pauses)
}

test "controllers that heard different orders come to agree, even along a line" (seed: Int) {
  var field = early_in_second_lease(seed)
  for place in 0..5 {
    for other in place + 2..5 { field.break_links([(place, other)]) }
  }

  field.tell(0, :block(4), 1)
  field.tell(0, :block(2), 1)
  field.tell(4, :block(2), 2)
  field.run_for(5000)
  expect field.agrees_on(Pauses { ring: 0, blocks: [0, 0, 2, 0, 1] })
}

test "a block that missed its pause never waters, and catches up within a timeout or two" (
  seed: Int,
) {
  var field = early_in_second_lease(seed)
  field.power_off(2)
  field.tell_all(:block(2), 1)

  // It starts just in time for the token.
  field.run_for(19_000)
  field.power_on(2)
  field.run_for(1100)
  expect field.agrees_on(Pauses { ring: 0, blocks: [0, 0, 1, 0, 0] })
  field.run_until_opens(4)
  expect field.order_since(0) == [0, 1, 3, 4]
}
