// What a controller remembers of the requests and releases that it has heard, so that it can turn
// down a request that would upset the order. Safety doesn't depend on this, but only on voter.stet.
import ./message { Turn }
import ./ring { Place }
import ./ticket { Ticket, Time }
import ./voter { Voter }

pub type Ledger {
  promised_turn: Turn = 0,               // what the voter's latest promise was for
  releases: Map<Place, Ticket> = Map(),  // the last to arrive from each block
}

pub fn Ledger.new() -> Ledger { Ledger {} }

pub fn Ledger.note_promise(edit self, turn: Turn) { @promised_turn = turn }

pub fn Ledger.note_release(edit self, release: Ticket) { @releases[release.place] = release }

// After a very short lease, the release can overtake the request. A promise made then would hold up
// the next block, unless the last holder could be reminded of it.
pub fn Ledger.is_overtaken(self, request: Ticket) -> Bool {
  @releases.get(request.place) is some(release)
    and release.run == request.run
    and request.time < release.time
}

// Returns the turn of the voter's last promise, if that was to someone else, and ran out without
// being given back. Its holder may have watered unheard.
pub fn Ledger.lapsed_turn(self, voter: Voter, request: Ticket, now: Time) -> Turn? {
  earlier = try voter.promised
  if earlier.run != request.run and not voter.is_bound(now) { @promised_turn } else { none }
}
