// The proof that two valves are never open at once. Nothing here runs in the program.
//
// A Vineyard is a whole ring, made of the real Voters and Valves. Each method is something that can
// happen to it, at any moment and in any order, so the proof doesn't depend on the token, or on
// when a controller chooses to ask. A message stays in the network forever, and may arrive any
// number of times or never. installation.stet carries the proof over to whole controllers.
import ./ring { Place, Ring, Span }
import ./ticket { Ticket, Time }
import ./valve { Valve, is_covered }
import ./voter { Voter }

pub data Promise { voter: Place, request: Ticket }

pub type Vineyard {
  pub readonly ring: Ring,
  pub readonly voters: List<Voter>,  // by place
  // By run. The valve of a run that lost power stays here, so its lease is still waited out.
  pub readonly valves: Map<u64, Valve> = Map(),
  // Clocks are in microseconds, so that the proof covers their rounding to milliseconds.
  pub readonly voter_clocks: List<Size>,
  pub readonly valve_clocks: Map<u64, Size> = Map(),
  pub readonly requests: List<Ticket> = [],
  pub readonly promises: List<Promise> = [],
  pub readonly releases: List<Ticket> = [],
}
  claim @voters.size == @ring.blocks.size and @voter_clocks.size == @voters.size
  claim every run, valve in @valves {
    valve.run == run
      and @valve_clocks.has(run)
      and valve.place < @voters.size
      and (if valve.own_lease is some(lease) { lease <= @ring.longest_lease() })
      and valve.covered_until.size == @voters.size
      and valve.released_before <= reading(@valve_clocks[run]) + 1
  }

  // No request comes from its sender's future, and no release covers one that still counts.
  claim every request in @requests { was_issued(@valves, @valve_clocks, request) }
  claim every promise in @promises {
    promise.voter < @voters.size and was_issued(@valves, @valve_clocks, promise.request)
  }
  claim every release in @releases {
    @valves.get(release.run) is some(valve) and release.time <= valve.released_before
  }

  // The request that a voter remembers is one that it answered.
  claim every place, voter in @voters {
    if voter.promised is some(latest) {
      any promise in @promises { promise.voter == place and promise.request == latest }
    }
  }

  // A voter stays bound for as long as its promise matters, and only one run's promises do.
  claim every promise in @promises {
    if matters(@ring, @valves, @valve_clocks, promise.request) {
      outlasts(
        @voters[promise.voter],
        @voter_clocks[promise.voter],
        micros_left(@ring, @valves, @valve_clocks, promise.request),
        promise.request,
      )
    }
  }
  claim every a in @promises {
    every b in @promises {
      if a.voter == b.voter
          and matters(@ring, @valves, @valve_clocks, a.request)
          and matters(@ring, @valves, @valve_clocks, b.request) {
        a.request.run == b.request.run
      }
    }
  }

  // A valve only counts promises that were made, and only has a lease that a quorum covers.
  claim every _, valve in @valves {
    every voter, until in valve.covered_until {
      if until > 0 {
        any promise in @promises { backs(@ring, promise, voter, valve) }
      }
    }
  }
  claim every _, valve in @valves {
    if valve.lease_end is some(end) { end > 0 and is_covered(valve.covered_until, end) }
  }

pub fn reading(clock: Size) -> Time { clock / 1000 }

spec fn was_issued(valves: Map<u64, Valve>, clocks: Map<u64, Size>, request: Ticket) -> Bool {
  valves.get(request.run) is some(valve)
    and clocks.get(request.run) is some(clock)
    and request.place == valve.place
    and request.time <= reading(clock)
}

// The latest that a lease can end, if it rests on this request.
spec fn latest_end(ring: Ring, own_lease: Span?, request: Ticket) -> Int {
  request.time + ring.timeout + (own_lease else ring.blocks.get(request.place)?.lease else 0)
}

// How long the requester's clock has to go until that lease and the margin are over.
spec fn micros_left(
  ring: Ring,
  valves: Map<u64, Valve>,
  clocks: Map<u64, Size>,
  request: Ticket,
) -> Int {
  own_lease: Span? = if valves.get(request.run) is some(valve) { valve.own_lease } else { none }
  1000 * (latest_end(ring, own_lease, request) + ring.margin) - (clocks.get(request.run) else 0)
}

spec fn matters(
  ring: Ring,
  valves: Map<u64, Valve>,
  clocks: Map<u64, Size>,
  request: Ticket,
) -> Bool {
  valves.get(request.run) is some(valve)
    and request.time >= valve.released_before
    and micros_left(ring, valves, clocks, request) > 0
}

// The voter stays bound even if its clock is 1% fast and the requester's is 1% slow, and no release
// from before the request can free it.
spec fn outlasts(voter: Voter, clock: Size, left: Int, request: Ticket) -> Bool {
  99 * (1000 * voter.bound_until - clock) >= 101 * left
    and if voter.promised is some(latest) {
      latest.run == request.run and latest.time >= request.time
    }
}

spec fn backs(ring: Ring, promise: Promise, voter: Int, valve: Valve) -> Bool {
  promise.voter == voter
    and promise.request.run == valve.run
    and promise.request.time >= valve.released_before
    and valve.covered_until.get(voter) is some(until)
    and until <= latest_end(ring, valve.own_lease, promise.request)
}

pub fn Vineyard.new(ring: Ring) -> Vineyard {
  voters = List.filled(ring.size(), Voter(ring, 0))
  Vineyard { ring, voters, voter_clocks: List.filled(ring.size(), 0) }
}

// A clock is within 1% of the true time that has elapsed.
pub spec fn keeps_time(before: Int, after: Int, elapsed: Int) -> Bool {
  99 * elapsed <= 100 * (after - before) <= 101 * elapsed
}

pub fn Vineyard.pass_time(
  edit self,
  elapsed: Size,
  take voter_clocks: List<Size>,
  take valve_clocks: Map<u64, Size>,
) {
  proved require voter_clocks.size == @voter_clocks.size
  proved require every place, before in @voter_clocks {
    keeps_time(before, voter_clocks[place], elapsed)
  }

  proved require every run, before in @valve_clocks {
    valve_clocks.get(run) is some(after) and keeps_time(before, after, elapsed)
  }

  @voter_clocks = voter_clocks
  @valve_clocks = valve_clocks
}

// A controller starts, with its clock at 0, a run that's new, and no memory of its promises.
pub fn Vineyard.start(edit self, place: Place, run: u64, own_lease: Span? = none) {
  proved require place < @voters.size and not @valves.has(run)
  proved require if own_lease is some(lease) { lease <= @ring.longest_lease() }

  @voters[place] = Voter(@ring, 0)
  @voter_clocks[place] = 0
  @valves[run] = Valve(@ring, place, run, own_lease)
  @valve_clocks[run] = 0
}

pub fn Vineyard.send_request(edit self, run: u64) {
  proved require @valves.has(run)

  @requests.push(@valves[run].request(reading(@valve_clocks[run])))
}

// A run always asks for the same lease.
pub fn Vineyard.deliver_request(edit self, request: Ticket, voter: Place) {
  proved require @requests.has(request) and voter < @voters.size

  longer_lease = @valves[request.run].longer_lease(@ring)
  if @voters[voter].promise(@ring, request, reading(@voter_clocks[voter]), longer_lease) {
    @promises.push(Promise { voter, request })
  }
}

pub fn Vineyard.deliver_promise(edit self, promise: Promise, run: u64) {
  proved require @promises.has(promise) and @valves.has(run)

  @valves[run].hear_promise(@ring, promise.voter, promise.request)
}

pub fn Vineyard.try_open(edit self, run: u64) {
  proved require @valves.has(run)

  _ = @valves[run].try_open(@ring, reading(@valve_clocks[run]))
}

pub fn Vineyard.send_release(edit self, run: u64) {
  proved require @valves.has(run)

  release = @valves[run].release(reading(@valve_clocks[run]))
  @releases.push(release)
}

pub fn Vineyard.deliver_release(edit self, release: Ticket, voter: Place) {
  proved require @releases.has(release) and voter < @voters.size

  @voters[voter].hear_release(release, reading(@voter_clocks[voter]))
}

pub fn Vineyard.hear_other_ring(edit self, voter: Place, left: Span) {
  proved require voter < @voters.size

  @voters[voter].wait_out(@ring, left, reading(@voter_clocks[voter]))
}

// This run has a lease that it hasn't given back, and that isn't yet a margin past its end.
pub spec fn Vineyard.holds_pump(self, run: u64) -> Bool {
  @valves.get(run) is some(valve)
    and @valve_clocks.get(run) is some(clock)
    and valve.lease_end is some(end)
    and reading(clock) < end + @ring.margin
}

pub spec fn Vineyard.is_watering(self, run: u64) -> Bool {
  @valves.get(run) is some(valve)
    and @valve_clocks.get(run) is some(clock)
    and valve.is_open(reading(clock))
}

// Nobody else gets a lease until a silent holder's lease and the safety margin have run out.
pub proof fn a_silent_holder_is_waited_out(vineyard: Vineyard, a: u64, b: u64) {
  require vineyard.holds_pump(a) and vineyard.holds_pump(b)
  claim a == b

  first = vineyard.valves[a]
  second = vineyard.valves[b]
  quorums_overlap(
    first.covered_until,
    first.lease_end else 0,
    second.covered_until,
    second.lease_end else 0,
  )
}

// Two valves are never open at once.
pub proof fn one_valve_at_a_time(vineyard: Vineyard, a: u64, b: u64) {
  require vineyard.is_watering(a) and vineyard.is_watering(b)
  claim a == b

  a_silent_holder_is_waited_out(vineyard, a, b)
}

// Any two quorums share a voter, who can only have promised the pump to one of them.
proof fn quorums_overlap(a: [Time], a_end: Time, b: [Time], b_end: Time) {
  require a.size == b.size and a.size <= 256 and is_covered(a, a_end) and is_covered(b, b_end)
  claim any voter in 0..a.size { a[voter] >= a_end and b[voter] >= b_end }
}
