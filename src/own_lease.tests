// Rings in which controllers have leases of their own.
import random
import ./examples { ring_of }
import ./field { Field }
import ./ring { Span }

// Expects two rounds in order, with the pump hardly idle and each valve open for just this long.
fn Field.expect_rounds_of(edit self, leases: [Span]) {
  @run_until_opens(0)
  first = @waterings.size - 1
  _ = @next_to_water(2 * leases.size)
  for at in first..first + 2 * leases.size {
    watering = @waterings[at]
    shut_at = watering.opened_at + leases[watering.place]
    expect watering.place == (at - first) % leases.size and watering.shut_at == shut_at
    expect @waterings[at + 1].opened_at - shut_at < 250
  }
}

test "each block waters for its own lease if it has one, and otherwise for the file's" (seed: Int) {
  var rng = random.new(seed)
  var leases: List<Span> = List.filled_by(1 + rng.below(6), _ => 1 + rng.below(8000))
  var field = if rng.chance(0.5) {
    Field(ring_of(leases), seed)
  } else {
    Field.with_state_files(ring_of(leases), seed)
  }

  for place, edit lease in leases {
    if rng.chance(0.3) { continue }
    most = lease
    lease = [1, 1 + rng.below(most), most][rng.below(3)]
    field.power_on(place, own_lease: lease)
  }

  field.expect_rounds_of(leases)
}
