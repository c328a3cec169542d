import random
import ./examples { ring_of }
import ./message { Order }
import ./ring { Span }
import ./field { Field, Packet, Weather, draw_storm, max_lateness }

fn four_blocks() -> Field { Field(ring_of([5000, 8000, 3000, 6000])) }

test "the blocks water in order, each for its lease, with the pump hardly idle" {
  var field = four_blocks()
  field.run_for(60_000)
  expect field.order_since(0) == [0, 1, 2, 3, 0, 1, 2, 3, 0]
  for at in 0..8 {
    watering = field.waterings[at]
    shut_at = watering.opened_at + field.ring.blocks[watering.machine].lease
    expect watering.turn == at + 1 and watering.shut_at == shut_at
    expect field.waterings[at + 1].opened_at - shut_at < 250
  }
}

test "a ring of one passes the token to itself" {
  var field = Field(ring_of([5000]))
  field.run_for(20_000)
  expect field.order_since(0) == [0, 0, 0]
}

test "a dead controller is skipped after a timeout, and rejoins when it has power" {
  var field = four_blocks()
  field.power_off(1)
  field.run_until_opens(2)
  expect field.order_since(0) == [0, 2]
  expect 1000 <= field.waterings[1].opened_at - field.waterings[0].reserved_until < 1250

  field.power_on(1)
  field.run_until_opens(2)
  expect field.order_since(0) == [0, 2, 3, 0, 1, 2]
}

test "a token that dies with its holder is replaced after the lease and the margin" {
  var field = four_blocks()
  field.run_until_opens(1)
  opened_at = field.now
  field.run_for(each(0, 100, 7999))
  field.power_off(1)
  if each(false, true) { field.power_on(1) }
  field.run_until_opens(2)
  expect field.order_since(0) == [0, 1, 2]
  expect 10_000 <= field.now - opened_at < 13_000
}

test "a holder that's stopped hands the token on at once" {
  var field = four_blocks()
  field.run_until_opens(1)
  field.run_for(100)
  field.stop(1)
  stopped_at = field.now
  field.run_until_opens(2)
  expect field.now - stopped_at < 250
}

test "when the next block is stopped just as it asks, its lease isn't waited out" {
  var field = Field(ring_of([5000, 60_000, 5000, 5000, 5000]))
  field.weather.max_delay = 1
  field.run_until_opens(0)
  field.run_for(100)
  field.stop(0)
  while field.machines[1].controller?.activity is not some(:asking(_)) {
    expect field.step(field.now + 1000)
  }

  field.stop(1)
  stopped_at = field.now
  field.run_until_opens(2)
  expect field.now - stopped_at < 3000
}

fn five_blocks(seed: Int = 0) -> Field { Field(ring_of([5000, 8000, 3000, 6000, 4000]), seed) }

test "an old token, or any other old message, changes nothing" {
  var field = four_blocks(), recorded = List<Packet>()
  for _ in 0..40_000 {
    field.run_for(1)
    recorded.extend(field.in_flight.filter(packet => packet.arrives_at == field.now))
  }

  expect recorded.any(packet => packet.message == :token(3))
  field.run_until_opens(0)
  since = field.now
  for packet in recorded {
    field.in_flight.push(Packet { ..packet, arrives_at: field.now })
    field.run_for(100)
  }

  order = field.order_since(since)
  expect order.size > 4 and order == List.filled_by(order.size, i => i % 4)
}

test "when all the others try to replace the token at once, one waters" (seed: Int) {
  var field = five_blocks(seed)
  field.run_until_opens(0)
  field.power_off(0)
  for place in 0..5 { field.partition([place]) }
  field.run_for(30_000)
  expect field.machines[1..].all(machine => machine.controller?.activity is some(:calling(_)))

  field.weather.max_delay = 300
  field.mend_links()
  field.run_for(2500)
  expect field.waterings.size == 2
}

test "a holder that's cut off finishes its lease, and then only the larger side waters" {
  var field = five_blocks()
  field.run_until_opens(1)
  field.partition([0, 1])
  field.expect_rounds([2, 3, 4], rounds: 4)
  field.mend_links()
  field.expect_rounds([0, 1, 2, 3, 4], rounds: 4)
}

test "of two equal halves, the one with the first block waters" {
  var field = four_blocks()
  field.partition([1, 2])
  field.expect_rounds([0, 3], rounds: 4)
}

test "without a quorum nobody waters, until there is one again" {
  var field = five_blocks()
  for place in [0, 2, 3] { field.power_off(place) }
  field.run_for(300_000)
  expect field.waterings.is_empty()
  field.power_on(3)
  field.expect_rounds([1, 3, 4], rounds: 4)
}

test "voters that restart during a lease don't let a second valve open" {
  var field = Field(ring_of([60_000, 1000, 1000]))
  field.run_until_opens(0)
  field.partition([0])
  for place in [1, 2] { field.power_on(place) }
  field.expect_rounds([1, 2], rounds: 4)
}

test "a slow holder's day-long lease is waited out by fast voters" {
  var field = Field(Ring { ..ring_of([86_400_000, 1000, 1000]), margin: 1, timeout: 100_000 })
  for place in 0..3 {
    field.power_on(place, clock_percent: if place == 0 { 99 } else { 101 })
  }

  while field.waterings.is_empty() { field.run_for(1_000_000) }
  expect field.order_since(0).last() == 0
  field.partition([0])
  field.run_for(90_000_000)
  expect field.order_since(0).has(1)
}

test "a controller that can't hear, or can't be heard, is skipped" {
  var field = five_blocks()
  field.run_for(each(0, 20_000, 25_000))
  is_deaf = each(false, true)
  for other in [0, 1, 3, 4] {
    if is_deaf { field.cut_link(other, 2) } else { field.cut_link(2, other) }
  }

  field.run_for(60_000)
  field.expect_rounds([0, 1, 3, 4], rounds: 4)
}

test "one broken link costs no block its turn" {
  var field = five_blocks()
  field.cut_link(1, each(0, 2, 3, 4))
  field.expect_rounds([0, 1, 2, 3, 4], rounds: 4)
}

// The blocks are linked in a line: 0, 1, 3, 2. All but block 2 can reach a quorum.
test "a block that can reach a quorum gets water, though the block after it can't hear it" {
  var field = four_blocks()
  field.break_links([(0, 2), (0, 3), (1, 2)])
  field.expect_rounds([0, 1, 3], rounds: 4)
}

test "with a third of the messages lost, every block gets nearly all its turns" (seed: Int) {
  var field = five_blocks(seed)
  field.weather = Weather { loss: 0.33, repeats: 0.2, max_delay: 100 }
  field.run_for(600_000)

  // There's time for 22 rounds.
  for place in 0..5 {
    expect field.order_since(0).count(each => each == place) >= 15
  }
}

// The field checks the safety rules throughout.
test "no storm opens two valves, and afterward the ring recovers" (seed: Int) {
  var rng = random.new(seed)
  size = 1 + rng.below(6)
  leases: List<Span> = List.filled_by(size, _ => 1 + rng.below(8000))
  var field = Field(Ring { ..ring_of(leases), margin: 1 + rng.below(1000) }, seed)
  field.draws_leases = each(false, true)
  for _ in 0..60 {
    place = rng.below(size)
    match rng.below(10) {
      0 => field.power_off(place)
      1 => field.stop(place)
      2 | 3 | 4 => field.power_on(place, clock_percent: 99 + rng.below(3))
      5 => field.cut_link(place, rng.below(size))
      6 => field.partition([place, rng.below(size)])
      7 | 8 => field.mend_links()
      else => field.weather = draw_storm(edit rng)
    }

    field.run_for(rng.below(15_000))
  }

  field.weather = Weather {}
  field.mend_links()
  for dead in 0..size {
    if field.machines[dead].controller is none { field.power_on(dead) }
  }

  field.run_for(max_lateness + 30_000)
  field.run_until_opens(0)
  field.expect_rounds(field.line_after(0), rounds: 3)
}

test "no message that fits the ring makes a controller panic" (steps: List<(u8, Message, u16)>) {
  var controller = Controller(ring_of([5000, 8000, 3000]), 1, 0), now = 0
  for (sender, heard, delay) in steps {
    now += delay
    if heard.fits(controller.ring) { controller.receive(sender % 3, heard, now) }
    _ = controller.receive_from_other_ring(heard, now)
    controller.tick(now)
    expect controller.wake_at() > now
  }
}

test "a message about a block, a turn or a lease that can't exist doesn't fit the ring" {
  trio = ring_of([5000, 8000, 3000])
  last = Ticket { place: 2, run: 1, time: 1 }
  beyond = Ticket { ..last, place: 3 }
  furthest = Memory { turn: 1 << 53, age: 1 << 53 }
  expect Message.request(1 << 53, last, none).fits(trio)
    and Message.answer(furthest, last).fits(trio)
  expect Message.request(1, last, 8000).fits(trio)
  misfits: List<Message> = [
    :request(1, last, 8001),
    :request(1, beyond, 8000),
    :request(1, beyond, none),
    :promise(beyond),
    :release(beyond),
    :lapsed(1, beyond),
    :call(furthest, beyond, false),
    :answer(furthest, beyond),
    :request((1 << 53) + 1, last, none),
    :call(Memory { ..furthest, turn: (1 << 53) + 1 }, last, false),
    :answer(Memory { ..furthest, age: (1 << 53) + 1 }, last),
    :token((1 << 53) + 1),
    :hold((1 << 53) + 1),
    :watering((1 << 53) + 1, 1),
    :shut((1 << 53) + 1),
    :order(Order { command: 1, run: 1, scope: :block(3), level: 1 }),
    :gossip(Gossip { from_run: 1, for_run: 1, pauses: Pauses { ring: 1, blocks: [0, 0] } }),
  ]

  expect misfits.all(misfit => not misfit.fits(trio))
}
