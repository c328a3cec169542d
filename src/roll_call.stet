// The wait before a block asks for a pump that wasn't handed to it. The block calls the whole ring
// again and again, and only the time for which a quorum keeps answering counts. So an outage of any
// length uses up nobody's timeout, and a block that can't hear or be heard never gets to ask.
import ./quorum { has_quorum }
import ./ring { Place, Ring }
import ./ticket { Time }

// After this many timeouts without a quorum, the count starts again. A shorter gap only pauses it,
// or it might never finish on a network that loses many messages.
const timeouts_until_restart = 2

// So many calls are a crowd. A few could be from blocks that can't hear, and mustn't slow the rest.
const crowd = 8

pub type RollCall {
  answered: List<Time>,  // for each controller, when the latest call that it answered was made
  pub readonly confirmed: Time,  // when the latest call that a quorum answered was made
  pub readonly counted: Size = 0,
  pub readonly has_gap: Bool = false,  // whether any call has gone without a quorum
  is_backed: Bool = false,
  called_at: Time,
  calls_ahead: Size = 0,  // heard from blocks ahead of this one, since it last called
}

// The first call is made now, and each call stands for the interval before it.
pub fn RollCall.new(ring: Ring, now: Time) -> RollCall {
  confirmed = now - ring.resend_interval()
  RollCall { answered: List.filled(ring.size(), confirmed), confirmed, called_at: confirmed }
}

pub fn RollCall.hear_block_ahead(edit self) { @calls_ahead += 1 }

// Returns whether to call in this interval. A large ring would swamp itself if everyone always did,
// so a block with no quorum calls just once in a timeout while a crowd ahead of it is calling.
pub fn RollCall.try_call(edit self, ring: Ring, now: Time) -> Bool {
  has_no_quorum = @counted == 0 or now > @confirmed + timeouts_until_restart * ring.timeout
  is_crowded = has_no_quorum and @calls_ahead >= crowd
  if is_crowded and now < @called_at + ring.timeout { return false }
  @called_at = now
  @calls_ahead = 0
  true
}

// Leaves out a call. The time neither counts nor starts the count again.
pub fn RollCall.pause(edit self, now: Time) {
  @confirmed = now
  @has_gap = true
}

// Returns whether a quorum has answered since this was last asked.
pub fn RollCall.take_backing(edit self) -> Bool { replace(edit @is_backed, false) }

// Returns whether this answer completed a quorum for a newer call.
pub fn RollCall.hear_answer(
  edit self,
  ring: Ring,
  voter: Place,
  called_at: Time,
  now: Time,
) -> Bool {
  // Time counts only when a quorum has answered, and never more of it than has gone by.
  claim if result {
    has_quorum(@answered, time => time >= @confirmed)
      and @counted - old @counted <= @confirmed - old @confirmed
  } else {
    @counted == old @counted
  }

  @answered[voter] = max(@answered[voter], called_at)

  // An older call says nothing about who is in touch now.
  earliest = max(@confirmed + 1, now - ring.timeout)
  confirmed =
    @answered.filter(time => time >= earliest and @is_answered_since(time)).max() else return false
  gap = confirmed - @confirmed
  @confirmed = confirmed
  @is_backed = true
  if 2 * gap <= 3 * ring.resend_interval() {
    @counted += gap
  } else {
    @has_gap = true
    if gap > timeouts_until_restart * ring.timeout { @counted = 0 }
    @counted += ring.resend_interval()
  }

  true
}

// Returns whether a quorum has answered calls that were made at this time or later.
fn RollCall.is_answered_since(self, time: Time) -> Bool {
  has_quorum(@answered, called_at => called_at >= time)
}
