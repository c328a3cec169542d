// What one controller knows of the token: whose turn it is, and when to stop waiting for them.
//
// This only decides who asks for the pump next. If controllers disagree about it, a block may miss
// a turn, but the promises still keep a second valve from opening.
import ./message { Turn }
import ./ring { Place, Ring, Span }
import ./ticket { Time }

pub type Stage =
  | unknown  // Nothing has been heard since this controller started.
  | passed   // The token was sent to the turn's owner, which hasn't answered.
  | claimed  // The owner has asked for the pump, so it may have it.
  | watering(ends: Time)

pub type Token {
  pub readonly turn: Turn = 0,
  pub readonly stage: Stage = :unknown,
  pub readonly last_watered: Turn = 0,  // the latest turn whose valve is known to have opened
  overdue_at: Time,                     // when the token is taken to be lost, unless more is heard
}
  claim @last_watered <= @turn
  claim if @stage is :passed { @last_watered < @turn }
  // A turn that has been used is never forgotten, however late or often its messages arrive.
  claim every method { @last_watered >= old @last_watered }

pub fn owner(ring: Ring, turn: Turn) -> Place { (turn - 1).floor_mod(ring.size()) }

// `free_at` is when any lease from before this controller started must be over.
pub fn Token.new(free_at: Time) -> Token { Token { overdue_at: free_at } }

pub fn Token.hear_passed(edit self, turn: Turn, now: Time) {
  // A token for a turn that has been used changes nothing.
  claim if turn <= old @last_watered { identical(self, old self) }

  previous = turn - 1
  if previous > @last_watered or (previous == @last_watered and @stage is :watering(_)) {
    self = Token { turn, stage: :passed, last_watered: previous, overdue_at: now }
  }
}

// An open valve overrules a claim to a later turn, which was made without knowing of it.
pub fn Token.hear_watering(edit self, ring: Ring, turn: Turn, left: Span, now: Time) {
  if turn <= @last_watered { return }
  overdue_at = now + ring.time_to_outlast(left)
  self = Token { turn, stage: :watering(now + left), last_watered: turn, overdue_at }
}

// Returns whether the claim is the one to support. Of two claims, the later turn wins, so that a
// controller that can send but not hear doesn't hold up the ring.
//
// `free_at` is when this controller can next promise the pump, and the claimant's time starts then.
pub fn Token.hear_claim(edit self, ring: Ring, turn: Turn, free_at: Time, now: Time) -> Bool {
  // No controller supports a turn that it knows has been used.
  claim if result { turn > @last_watered }

  if turn <= @last_watered or turn < @turn or @time_left(now) is not none { return false }
  if turn > @turn or @stage is :passed {
    @turn = turn
    @stage = :claimed
    @overdue_at = max(now, free_at) + ring.time_to_outlast(ring.blocks[owner(ring, turn)].lease)
  }

  true
}

// Returns how much longer the holder's valve is open, or none if it isn't known to be.
pub fn Token.time_left(self, now: Time) -> Span? {
  if @stage is :watering(ends) and now < ends { ends - now } else { none }
}

// Returns this block's next turn, and when to claim it if nothing more is heard. Each block that
// comes before it gets a timeout to go first, which is how a dead one is skipped.
pub fn Token.next_claim(self, ring: Ring, place: Place) -> (Turn, Time) {
  claim result.0 > @last_watered

  steps = (place - owner(ring, @turn)).floor_mod(ring.size())
  is_turn_taken = steps == 0 and @stage is not :passed
  distance = if is_turn_taken { ring.size() } else { steps }
  (@turn + distance, @overdue_at + distance * ring.timeout)
}
