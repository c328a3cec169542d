// What one controller knows of the token: whose turn it is, and when to stop waiting for them.
//
// This only decides who asks for the pump next. If controllers disagree about it, a block may miss
// a turn, but the promises still keep a second valve from opening.
import ./message { Memory, Turn }
import ./ring { Place, Ring, Span }
import ./roll_call { RollCall }
import ./ticket { Time }

pub type Stage =
  | unknown  // Nothing has been heard since this controller started.
  | remembered  // Nor has it, but its state file says that this turn was the last to water.
  | passed  // The token was sent to the turn's owner, which hasn't answered.
  | claimed  // The owner has asked for the pump, so it may have it.
  | opened(shuts_at: Time)  // The owner's valve has opened, and may since have shut.

pub type Token {
  pub readonly turn: Turn = 0,
  pub readonly stage: Stage = :unknown,
  pub readonly last_watered: Turn = 0,  // the latest turn that's known to have been used
  opened_at: Time = 0,                  // It had opened by then.
  pub readonly overdue_at: Time,        // when the token is taken to be lost, unless more is heard
}
  claim @last_watered <= @turn
  claim if @stage is :passed { @last_watered < @turn }
  // A turn that has been used is never forgotten, however late or often its messages arrive.
  claim every method { @last_watered >= old @last_watered }

pub fn owner(ring: Ring, turn: Turn) -> Place { (turn - 1).floor_mod(ring.size()) }

// `free_at` is when any lease from before this controller started must be over.
pub fn Token.new(free_at: Time, last_watered: Turn = 0) -> Token {
  stage: Stage = if last_watered == 0 { :unknown } else { :remembered }
  Token { turn: last_watered, stage, last_watered, overdue_at: free_at }
}

pub fn Token.hear_passed(edit self, turn: Turn, now: Time) {
  // A token for a turn that has been used changes nothing.
  claim if turn <= old @last_watered { identical(self, old self) }

  // One for a turn beyond the next is always news.
  claim if turn > old @last_watered + 1 { @turn == turn and @stage is :passed }

  previous = turn - 1
  if previous > @last_watered
      or (previous == @last_watered and @stage is :opened(_) | :remembered) {
    opened_at = if previous == @last_watered { @opened_at } else { now }
    self = Token { turn, stage: :passed, last_watered: previous, opened_at, overdue_at: now }
  }
}

// An open valve overrules a claim to a later turn, which was made without knowing of it.
pub fn Token.hear_watering(edit self, ring: Ring, turn: Turn, left: Span, now: Time) {
  if turn < @last_watered or (turn == @last_watered and @stage is not :remembered) { return }
  overdue_at = now + ring.time_to_outlast(left)
  self = Token { turn, stage: :opened(now + left), last_watered: turn, opened_at: now, overdue_at }
}

// This turn's valve has opened, and isn't known to be open still.
pub fn Token.hear_used(edit self, memory: Memory, now: Time) {
  turn = memory.turn
  if turn <= @last_watered { return }
  opened_at = now - memory.age
  self = Token { turn, stage: :opened(now), last_watered: turn, opened_at, overdue_at: now }
}

// This turn's valve is known to have shut, perhaps early, so the rest of its lease and the margin
// needn't be waited for.
pub fn Token.hear_lease_over(edit self, turn: Turn, now: Time) {
  @hear_used(Memory { turn, age: 0 }, now)
  if turn == @last_watered and @stage is :opened(_) {
    @stage = :opened(now)
    @stop_waiting(now)
  }
}

pub fn Token.memory(self, now: Time) -> Memory {
  Memory { turn: @last_watered, age: now - @opened_at }
}

// Returns whether the claim can be supported.
pub fn Token.hear_claim(edit self, turn: Turn, now: Time) -> Bool {
  // No controller supports a turn that it knows has been used.
  claim if result { turn > @last_watered }

  // It supports any other, unless it knows of an open valve.
  claim if turn > @last_watered and old @stage is not :opened(_) { result }

  if turn <= @last_watered or @time_left(now) is not none { return false }
  @turn = turn
  @stage = :claimed
  true
}

pub fn Token.wait_until(edit self, time: Time) { @overdue_at = time }

pub fn Token.stop_waiting(edit self, now: Time) { @overdue_at = min(@overdue_at, now) }

// Returns how much longer the holder's valve is open, or none if it isn't known to be.
pub fn Token.time_left(self, now: Time) -> Span? {
  if @stage is :opened(shuts_at) and now < shuts_at { shuts_at - now } else { none }
}

// A token lets its owner ask without a roll call, so it's only sent for a timeout, and once more at
// the end of it. After that, the ring may have gone on without the sender.
pub fn Token.is_worth_sending(self, ring: Ring, now: Time) -> Bool {
  @stage is :passed and now < @overdue_at + ring.timeout + ring.resend_interval()
}

// Returns how many blocks come between the last that watered and this one.
pub fn Token.blocks_ahead(self, ring: Ring, place: Place) -> Size {
  (place - @last_watered).floor_mod(ring.size())
}

pub fn Token.next_turn(self, ring: Ring, place: Place) -> Turn {
  require place < ring.size()

  // It's the block's first turn after the last that watered, whatever has been claimed since.
  claim @last_watered < result <= @last_watered + ring.size() and owner(ring, result) == place

  @last_watered + 1 + @blocks_ahead(ring, place)
}

// Returns when this block starts a roll call if nothing more is heard. Those further back start a
// little later, so that most of a large ring hears a nearer block's call first, and keeps quiet.
// A token that fell due during a pause is overdue from the end of it.
pub fn Token.call_at(self, ring: Ring, place: Place, resumed_at: Time = 0) -> Time {
  max(@overdue_at, resumed_at) + ring.resend_interval() + @stagger(ring, place)
}

// Returns whether this block's roll call has gone on for long enough. Each block ahead gets a
// timeout to go first, which is how a dead one is skipped.
pub fn Token.has_waited(self, ring: Ring, place: Place, roll: RollCall, now: Time) -> Bool {
  grace = if @stage is :passed and not roll.has_gap {
    // A block that's sent the token at the very end of its timeout needs time to answer.
    ring.resend_interval()
  } else {
    // Someone may know of a later turn, and gets a timeout from the first call to say so.
    ring.timeout - (now - roll.confirmed)
  }

  @stagger(ring, place) + roll.counted >= @blocks_ahead(ring, place) * ring.timeout + grace
}

// Returns whether a roll call that has counted this much may have only a timeout to go.
pub fn Token.is_nearly_due(self, ring: Ring, place: Place, counted: Size) -> Bool {
  @stagger(ring, place) + counted + ring.resend_interval()
    > @blocks_ahead(ring, place) * ring.timeout
}

fn Token.stagger(self, ring: Ring, place: Place) -> Int {
  (@blocks_ahead(ring, place) / 2).bit_width() * ring.resend_interval()
}
