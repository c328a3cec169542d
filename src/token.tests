import ./examples { ring_of }

// With the timeout and the margin, it takes 10,301 ms to outlast one of these leases.
const trio: Ring = ring_of([7000, 7000, 7000])

fn claims(token: Token) -> List<(Turn, Time)> {
  List.filled_by(3, place => token.next_claim(trio, place))
}

// Returns a token that was passed to the second block at time 500.
fn passed_to_second() -> Token {
  var token = Token(0)
  token.hear_passed(5, 500)
  token
}

test "the first block makes the first token, once any earlier lease must be over" {
  expect claims(Token(9000)) == [(1, 10_000), (2, 11_000), (3, 12_000)]
}

test "a token's owner claims it at once, and the others give it a timeout each" {
  expect claims(passed_to_second()) == [(7, 2500), (5, 500), (6, 1500)]
}

test "an owner that has asked, or is watering, is waited out" {
  var token = passed_to_second()
  expect token.hear_claim(trio, 5, 0, 600)
  expect claims(token) == [(7, 12_901), (8, 13_901), (6, 11_901)]
  token.hear_watering(trio, 5, 7000, 700)
  expect claims(token) == [(7, 13_001), (8, 14_001), (6, 12_001)]
}

test "a claimant's time starts when the pump can be promised to it" {
  var token = passed_to_second()
  expect token.hear_claim(trio, 5, 50_000, 600)
  expect token.next_claim(trio, 2) == (6, 61_301)
}

test "repeats and old messages don't put off a replacement" {
  var token = passed_to_second()
  expect token.hear_claim(trio, 5, 0, 600)
  before = copy token
  token.hear_passed(each(0..=5), 900)
  token.hear_watering(trio, 4, 7000, 900)
  expect not token.hear_claim(trio, 4, 0, 900)
  expect token.hear_claim(trio, 5, 0, 900)
  expect token == before
}

test "of two claims, the later turn wins" {
  var token = passed_to_second()
  expect token.hear_claim(trio, 6, 0, 600)
  expect not token.hear_claim(trio, 5, 0, 600)
}

test "an open valve overrules any claim, until its lease ends" {
  var token = passed_to_second()
  expect token.hear_claim(trio, 6, 0, 600)
  token.hear_watering(trio, 5, 7000, 700)
  expect token.turn == 5 and token.time_left(1700) == 6000
  expect not token.hear_claim(trio, 6, 0, 7699)
  expect token.hear_claim(trio, 6, 0, 7700)
}
