import ./examples { ring_of }
import ./field { Field }

fn four_blocks() -> Field { Field(ring_of([5000, 8000, 3000, 6000])) }

test "the blocks water in order, each for its lease, with the pump hardly idle" {
  var field = four_blocks()
  field.run_for(60_000)
  expect field.order_since(0) == [0, 1, 2, 3, 0, 1, 2, 3, 0]
  for at in 0..8 {
    watering = field.waterings[at]
    shut_at = watering.opened_at + field.ring.blocks[watering.place].lease
    expect watering.turn == at + 1 and watering.shut_at == shut_at
    expect field.waterings[at + 1].opened_at - shut_at < 250
  }
}

test "a ring of one passes the token to itself" {
  var field = Field(ring_of([5000]))
  field.run_for(20_000)
  expect field.order_since(0) == [0, 0, 0]
}

test "a dead controller is skipped after a timeout, and rejoins when it has power" {
  var field = four_blocks()
  field.power_off(1)
  field.run_until_opens(2)
  expect field.order_since(0) == [0, 2]
  expect 1000 <= field.waterings[1].opened_at - field.waterings[0].reserved_until < 1250

  field.power_on(1)
  field.run_until_opens(2)
  expect field.order_since(0) == [0, 2, 3, 0, 1, 2]
}

test "a token that dies with its holder is replaced after the lease and the margin" {
  var field = four_blocks()
  field.run_until_opens(1)
  opened_at = field.now
  field.run_for(each(0, 100, 7999))
  field.power_off(1)
  if each(false, true) { field.power_on(1) }
  field.run_until_opens(2)
  expect field.order_since(0) == [0, 1, 2]
  expect 10_000 <= field.now - opened_at < 13_000
}

test "a holder that's stopped hands the token on at once" {
  var field = four_blocks()
  field.run_until_opens(1)
  field.run_for(100)
  field.stop(1)
  stopped_at = field.now
  field.run_until_opens(2)
  expect field.now - stopped_at < 250
}
