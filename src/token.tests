import ./examples { ring_of }

// With the timeout and the margin, it takes 10,301 ms to outlast one of these leases.
const trio: Ring = ring_of([7000, 7000, 7000])

// Returns a block's next turn, and when it asks for it if a quorum answers each call at once.
fn Token.next_claim(self, ring: Ring, place: Place, first_answer: Time = 0) -> (Turn, Time) {
  var now = @call_at(ring, place), roll = RollCall(ring, now)
  loop {
    if now >= first_answer {
      for voter in 0..ring.size() { _ = roll.hear_answer(ring, voter, now, now) }
      if @has_waited(ring, place, roll, now) { return (@next_turn(ring, place), now) }
    }

    now += ring.resend_interval()
  }
}

fn claims(token: Token, first_answer: Time = 0) -> List<(Turn, Time)> {
  List.filled_by(3, place => token.next_claim(trio, place, first_answer))
}

// Returns a token that was passed to the second block at time 500.
fn passed_to_second() -> Token {
  var token = Token(0)
  token.hear_passed(5, 500)
  token
}

test "the first block makes the first token, once any earlier lease must be over" {
  expect claims(Token(9000)) == [(1, 10_000), (2, 11_000), (3, 12_000)]
}

test "the others give a token's owner a timeout each, and send it on to the end of the first" {
  token = passed_to_second()
  expect claims(token)[2] == (6, 1700) and claims(token)[0] == (7, 2700)
  expect token.is_worth_sending(trio, 1699) and not token.is_worth_sending(trio, 1700)
}

test "in the largest ring too, each block ahead gets a timeout" {
  largest = ring_of([7000; 256])
  place = each(0, 1, 2, 3, 4, 127, 128, 255)
  expect Token(0).next_claim(largest, place) == (place + 1, 1000 * (place + 1))
}

test "after an outage, the timeouts start when a quorum answers" {
  expect claims(passed_to_second(), 60_100) == [(7, 62_700), (5, 60_900), (6, 61_900)]
}

test "an owner that has asked, or is watering, is waited out" {
  var token = passed_to_second()
  expect token.hear_claim(5, 600)
  token.wait_until(10_901)
  expect claims(token) == [(7, 13_901), (5, 11_901), (6, 12_901)]
  token.hear_watering(trio, 5, 7000, 700)
  expect claims(token) == [(7, 13_001), (8, 14_001), (6, 12_001)]
}

test "repeats and old messages don't put off a replacement" {
  var token = passed_to_second()
  expect token.hear_claim(5, 600)
  before = copy token
  token.hear_passed(each(0..=5), 900)
  token.hear_watering(trio, 4, 7000, 900)
  token.hear_used(Memory { turn: 4, age: 0 }, 900)
  token.stop_waiting(900)
  expect not token.hear_claim(4, 900)
  expect token.hear_claim(5, 900)
  expect token == before
}

test "a claim to a later turn uses up no earlier one" {
  var token = passed_to_second()
  expect token.hear_claim(7, 600)
  expect token.next_turn(trio, 1) == 5 and token.hear_claim(5, 600)
}

test "an open valve overrules any claim, until its lease ends" {
  var token = passed_to_second()
  expect token.hear_claim(6, 600)
  token.hear_watering(trio, 5, 7000, 700)
  expect token.turn == 5 and token.time_left(1700) == 6000
  expect not token.hear_claim(6, 7699)
  expect token.hear_claim(6, 7700)
}
