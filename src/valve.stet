// The simulated valve, and its interlock. It opens only with promises from a quorum, and shuts by
// its own timer, so it's shut on time even if the controller is held up.
import ./quorum { has_quorum }
import ./ring { Place, Ring, Span }
import ./ticket { Ticket, Time }

pub type Valve {
  pub readonly place: Place,
  pub readonly run: u64,
  pub readonly own_lease: Span?,  // from --lease, in place of the ring file's
  // For each controller, the time until which its promise lets this valve be open.
  pub readonly covered_until: List<Time>,
  // Promises for requests from before this time were given back.
  pub readonly released_before: Time = 0,
  // When the lease ends or ended. It's none if there has been no lease since the last release.
  pub readonly lease_end: Time? = none,
}
  claim every method { @own_lease == old @own_lease }

// A valve is shut when its controller starts.
pub fn Valve.new(ring: Ring, place: Place, run: u64, own_lease: Span? = none) -> Valve {
  claim result.lease_end is none

  Valve { place, run, own_lease, covered_until: List.filled(ring.size(), 0) }
}

// Returns how long it's open for in each turn.
pub fn Valve.lease(self, ring: Ring) -> Span {
  claim if @own_lease is some(own) { result == own } else { result == ring.blocks[@place].lease }

  @own_lease else ring.blocks[@place].lease
}

// Returns its lease if the voters have to be told it, since the ring file's wouldn't cover it.
pub fn Valve.longer_lease(self, ring: Ring) -> Span? {
  if @lease(ring) > ring.blocks[@place].lease { @lease(ring) } else { none }
}

pub fn Valve.is_open(self, now: Time) -> Bool {
  claim result == (now < (@lease_end else now))

  @lease_end is some(end) and now < end
}

pub fn Valve.request(self, now: Time) -> Ticket { Ticket { place: @place, run: @run, time: now } }

// A promise is timed from the request, which certainly came before the voter began to count.
pub fn Valve.hear_promise(edit self, ring: Ring, voter: Place, request: Ticket) {
  claim @lease_end == old @lease_end

  // A promise counts for its own voter alone, so one controller can't make up a quorum.
  claim every other, until in @covered_until {
    other == voter or until == (old @covered_until)[other]
  }

  if request.run != @run or request.time < @released_before { return }
  end = request.time + ring.timeout + @lease(ring)
  @covered_until[voter] = max(@covered_until[voter], end)
}

// Returns whether a quorum's promises let a valve be open until this time.
pub fn is_covered(covered_until: [Time], end: Time) -> Bool {
  claim result == {
    twice = 2 * covered_until.count(until => until >= end)
    twice > covered_until.size
      or (twice == covered_until.size and (covered_until.first() is some(first) and first >= end))
  }

  has_quorum(covered_until, until => until >= end)
}

pub fn Valve.could_open(self, ring: Ring, now: Time) -> Bool {
  is_covered(@covered_until, now + @lease(ring))
}

// Opens the valve if a quorum's promises cover a whole lease from now, and returns whether it did.
pub fn Valve.try_open(edit self, ring: Ring, now: Time) -> Bool {
  claim result == (old @lease_end is none and is_covered(@covered_until, now + @lease(ring)))

  // A lease is exactly as long as the grower set, and is never extended.
  claim if result { old @lease_end is none and @lease_end == now + @lease(ring) }

  claim if not result { @lease_end == old @lease_end }

  end = now + @lease(ring)
  if @lease_end is not none or not is_covered(@covered_until, end) { return false }
  @lease_end = end
  true
}

// Shuts the valve, and gives back every promise. The ticket tells the voters so. It's dated a
// millisecond ahead, to cover a request that was made in this one, and so no request counts until
// then.
pub fn Valve.release(edit self, now: Time) -> Ticket {
  claim @lease_end is none

  @lease_end = none
  @released_before = now + 1
  @covered_until = List.filled(@covered_until.size, 0)
  @request(@released_before)
}
