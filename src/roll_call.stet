// The wait before a block asks for a pump that wasn't handed to it. The block calls the whole ring
// again and again, and only the time for which a quorum keeps answering counts. So an outage of any
// length uses up nobody's timeout, and a block that can't hear or be heard never gets to ask.
import ./ring { Place, Ring }
import ./ticket { Time }
import ./valve { has_quorum }

// After this many timeouts without a quorum, the count starts again. A shorter gap only pauses it,
// or it might never finish on a network that loses many messages.
const timeouts_until_restart = 2

pub type RollCall {
  answered: List<Time>,  // for each controller, when the latest call that it answered was made
  pub readonly confirmed: Time,  // when the latest call that a quorum answered was made
  pub readonly counted: Size = 0,
  pub readonly has_gap: Bool = false,  // whether any call has gone without a quorum
  is_backed: Bool = false,
}

// The first call is made now, and each call stands for the interval before it.
pub fn RollCall.new(ring: Ring, now: Time) -> RollCall {
  confirmed = now - ring.resend_interval()
  RollCall { answered: List.filled(ring.size(), confirmed), confirmed }
}

// Returns whether a quorum has answered since this was last asked.
pub fn RollCall.take_backing(edit self) -> Bool { replace(edit @is_backed, false) }

// Returns whether this answer completed a quorum for a newer call.
pub fn RollCall.hear_answer(
  edit self,
  ring: Ring,
  voter: Place,
  called_at: Time,
  now: Time,
) -> Bool {
  // Time counts only when a quorum has answered, and never more of it than has gone by.
  claim if result {
    has_quorum(@answered, @confirmed) and @counted - old @counted <= @confirmed - old @confirmed
  } else {
    @counted == old @counted
  }

  @answered[voter] = max(@answered[voter], called_at)

  // An older call says nothing about who is in touch now.
  earliest = max(@confirmed + 1, now - ring.timeout)
  confirmed = @answered.filter(time => time >= earliest and has_quorum(@answered, time)).max()
    else return false
  gap = confirmed - @confirmed
  @confirmed = confirmed
  @is_backed = true
  if 2 * gap <= 3 * ring.resend_interval() {
    @counted += gap
  } else {
    @has_gap = true
    if gap > timeouts_until_restart * ring.timeout { @counted = 0 }
    @counted += ring.resend_interval()
  }

  true
}
