// That what befell a block earlier costs no live, unpaused block its turn.
import ./examples { ring_of }
import ./field { Field }
import ./ring { Place, Ring }

const a = 0
const b = 1
const c = 2
const d = 3
const e = 4

fn Field.break_links(edit self, links: [(Place, Place)]) {
  for (one, other) in links { @cut_links.extend([(one, other), (other, one)]) }
}

test "pausing and resuming a block that has no quorum leaves the next its turn in every round" {
  ring = Ring { ..ring_of([1000; 5]), margin: 200, timeout: each(500, 100, 1000) }
  var field = Field.with_state_files(ring)
  field.break_links([(b, c), (b, d), (b, e), (c, e)])
  expect field.next_to_water(5) == [a, c, d, e, a]
  expect field.give_order(:block(b), :pause) == :confirmed([])
  field.run_until_opens(d)
  expect field.give_order(:block(b), :resume) == :confirmed([])
  field.run_until_opens(e)
  for _ in 0..10 { expect field.next_to_water(4) == [a, c, d, e] }
}
