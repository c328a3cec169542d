// One attempt by a block to get the pump. It lasts from when the block asks until it opens its
// valve or gives its promises back.
//
// A bid may have to wait before the valve can open. The valve isn't told of promises that come
// during a wait, so the block asks again as the wait ends.
import ./message { Turn }
import ./quorum { has_quorum }
import ./ring { Place, Ring }
import ./ticket { Ticket, Time }

pub type Reason =
  | giving_notice  // A ring with another file needs time to reply (truce.stet).
  | saving_turn    // It could have opened, but the turn isn't in its state file yet.
  | left_over      // It needs no wait of its own, but the last bid's may not have run out.

pub data Wait { reason: Reason, until: Time }

pub type Bid {
  pub readonly turn: Turn,
  pub readonly since: Time,  // when it first asks
  pub readonly wait: Wait,
  // By place, who has promised it the pump, even during a wait. This only decides when it gives up.
  // What lets the valve open is the valve's own record.
  supporters: List<Bool>,
}

pub fn Bid.new(ring: Ring, turn: Turn, since: Time, wait: Wait) -> Bid {
  Bid { turn, since, wait, supporters: List.filled(ring.size(), false) }
}

pub fn Bid.is_waiting(self, now: Time) -> Bool { now < @wait.until }

// Returns whether it has got as far as saving its turn, even if that wait is over.
pub fn Bid.has_begun_saving(self) -> Bool { @wait.reason is :saving_turn }

// The request has to be one of this controller's.
pub fn Bid.hear_promise(edit self, voter: Place, request: Ticket) {
  if request.time >= @since { @supporters[voter] = true }
}

// Only a bid that has a quorum's promises may keep them through a wait. The next block may need one
// of them, and has just its own timeout before it's skipped.
pub fn Bid.gives_up_at(self, ring: Ring) -> Time {
  is_supported = has_quorum(@supporters, has_promised => has_promised)
  ring.timeout + if is_supported { max(@since, @wait.until) } else { @since }
}

// Makes its wait last until then, unless the wait is already over.
pub fn Bid.extend_wait(edit self, until: Time, now: Time) {
  if now <= @wait.until { @wait.until = max(@wait.until, until) }
}

// The disk gets only a timeout.
pub fn Bid.wait_for_save(edit self, ring: Ring, now: Time) {
  @wait = Wait { reason: :saving_turn, until: now + ring.timeout }
}

// Returns whether it was waiting for the save.
pub fn Bid.stop_waiting_for_save(edit self, now: Time) -> Bool {
  if not (@has_begun_saving() and @is_waiting(now)) { return false }
  @wait.until = now
  true
}
