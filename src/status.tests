import ./examples { ring_of }
import ./level { Level }
import ./message { Message, Order }
import ./pauses { Scope }
import ./ring { Block, Ring, max_blocks, max_span }
import ./ticket { Ticket }

// No address is longer.
const rival: addr.Endpoint = addr.Endpoint {
  address: :v6(0xfd00_ffff_ffff_ffff, 0xffff_ffff_ffff_ffff),
  port: 65535,
}

// Returns the lines about the valve, the token and the pump.
fn summary(controller: Controller, now: Time) -> Text {
  report(controller, Ignored {}, rival, now).lines()[2..5].join("; ")
}

test "a report follows the token through a turn" {
  var controller = Controller(ring_of([7000, 7000, 7000]), 1, 22)
  expect summary(controller, 301)
    == "valve: shut; token: not seen since this controller started; "
      + "pump: may be in use by an unknown holder for 10s more"

  controller.receive(0, :watering(1, 5000), 20_000)
  expect summary(controller, 24_999)
    == "valve: shut; token: turn 1, held by block-1; pump: not promised"
  expect summary(controller, 25_000)
    == "valve: shut; token: turn 1, overdue from block-1; pump: not promised"

  controller.receive(0, :token(2), 25_000)
  expect summary(controller, 25_000)
    == "valve: shut, until a quorum promises the pump; "
      + "token: turn 2, claimed by block-2; pump: not promised"

  ask = Ticket { place: 1, run: 22, time: 25_000 }
  controller.receive(1, :request(2, ask, none), 25_000)
  for voter in 0..2 { controller.receive(voter, :promise(ask), 25_000) }
  expect summary(controller, 25_301)
    == "valve: open for 6.699s more; "
      + "token: turn 2, held by block-2; pump: promised to block-2 for up to 10s more"

  // The valve has shut by itself, though the controller hasn't noticed yet.
  expect summary(controller, 32_000).starts_with("valve: shut;")
  controller.tick(32_000)
  expect summary(controller, 32_000).contains("token: turn 3, passed to block-3")
}

test "a report names another ring file's controller for just as long as this one holds off" {
  var controller = Controller(ring_of([7000, 7000, 7000]), 1, 22)
  _ = controller.receive_from_other_ring(:hello, 20_000)
  expect summary(controller, 20_000).starts_with("valve: shut;")
  _ = controller.receive_from_other_ring(:watering(1, 7000), 20_000)
  expect summary(controller, 30_300)
    .starts_with("valve: shut, holding off for another ring file at {rival};")
  expect summary(controller, 30_301).starts_with("valve: shut;")
}

fn Controller.hear_level(edit self, scope: Scope, level: Level, now: Time = 0) {
  @receive(0, :order(Order { command: 0, run: @valve.run, scope, level }), now)
}

fn last_line(controller: Controller) -> Text { report(controller, Ignored {}, none, 0).lines()[6] }

test "a report tells the ring's pause from this block's and the others'" {
  var controller = Controller(ring_of([7000, 7000, 7000]), 1, 22)
  expect last_line(controller) == "paused: ring no, this block no, other blocks 0"
  controller.hear_level(:ring, 1)
  expect last_line(controller) == "paused: ring yes, this block no, other blocks 0"
  for place in 0..3 { controller.hear_level(:block(place), 1) }
  controller.hear_level(:ring, 2)
  expect last_line(controller) == "paused: ring no, this block yes, other blocks 2"
  controller.hear_level(:block(1), 2)
  expect last_line(controller) == "paused: ring no, this block no, other blocks 2"
}

test "the longest report is no longer than a request" {
  blocks = List.filled(max_blocks, Block { name: "n".repeat(64), lease: max_span - 1 })
  var controller = Controller(
    Ring { blocks, margin: max_span, timeout: max_span },
    255,
    1,
    own_lease: max_span - 1,
  )
  now = 4 * max_span
  ask = Ticket { place: 255, run: 1, time: now }
  controller.receive(0, :token(1 << 53), now)
  controller.receive(255, :request(1 << 53, ask, none), now)
  for place in 0..255 { controller.hear_level(:block(place), 1, now) }
  most = Ignored { unsigned: Int.max_value(), other_ring: Int.max_value() }
  longest = report(controller, most, rival, now)
  expect longest.count("n".repeat(64)) == 3 and longest.size <= request_size

  _ = controller.receive_from_other_ring(:notice, now)
  for scope in [Scope.ring, :block(255)] { controller.hear_level(scope, 1, now) }
  held = report(controller, most, rival, now)
  expect held.contains("{rival}") and held.count("n".repeat(64)) == 3 and held.size <= request_size
}

// Anyone may ask, so a report that panicked would let anyone stop a controller.
test "whatever a controller has heard, it can report" (steps: List<(u8, Message, u16)>) {
  var controller = Controller(ring_of([5000, 8000, 3000]), 1, 0), now = 0
  for (sender, heard, delay) in steps {
    now += delay
    if heard.fits(controller.ring) { controller.receive(sender % 3, heard, now) }
    reported = report(controller, Ignored {}, rival, now)
    expect reported.lines().size == 7 and reported.size <= request_size
  }
}
