// Each controller promises the pump to one holder at a time. A valve opens only with promises from
// a quorum, so this is half of what keeps two from being open at once. valve.stet is the other.
import ./ring { Ring, Span }
import ./ticket { Ticket, Time }

pub type Voter {
  // The latest request of the holder that has the promise. It's none if the holder isn't known.
  pub readonly promised: Ticket?,
  pub readonly bound_until: Time,
}

// Nothing is saved, so a controller that starts has to assume that it has just promised the
// longest lease to someone. It also has to have heard any ring that's watering under another file.
pub fn Voter.new(ring: Ring, now: Time) -> Voter {
  wait = max(ring.time_to_outlast(ring.longest_lease()), ring.time_to_hear())
  Voter { promised: none, bound_until: now + wait }
}

pub fn Voter.is_bound(self, now: Time) -> Bool { now < @bound_until }

// Returns whether the pump is now promised for this request. The holder that already has the
// promise can renew it, since it has only one valve.
pub fn Voter.promise(
  edit self,
  ring: Ring,
  request: Ticket,
  now: Time,
  longer_lease: Span? = none,
) -> Bool {
  // A voter that's free always promises, and one that's waiting out an unknown holder never does.
  claim if now >= old @bound_until { result } else if old @promised is none { not result }
  claim if not result { self == old self }

  if @is_bound(now) {
    latest = @promised else return false
    if latest.run != request.run { return false }

    // This request is a repeat, or was overtaken, so the promise already covers it.
    if request.time <= latest.time { return true }
  }

  @promised = request
  lease = longer_lease else ring.blocks[request.place].lease
  @bound_until = max(@bound_until, now + ring.time_to_outlast(lease))
  true
}

// A release only covers the requests that its holder made before it, since it may arrive late.
pub fn Voter.hear_release(edit self, release: Ticket, now: Time) {
  // Nobody can release the pump for an unknown holder.
  claim if old @promised is none { self == old self }

  if @promised is some(latest) and latest.run == release.run and latest.time < release.time {
    @promised = none
    @bound_until = now
  }
}

// Promises nothing more until a lease that someone outside the ring has, with this long left, must
// be over.
pub fn Voter.wait_out(edit self, ring: Ring, left: Span, now: Time) {
  @promised = none
  @bound_until = max(@bound_until, now + ring.time_to_outlast(left))
}
