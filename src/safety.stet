// The proof that two valves are never open at once. Nothing here runs in the program.
//
// A Vineyard is a whole ring, made of the real Voters and Valves. Each method is something that can
// happen to it, at any moment and in any order, so the proof doesn't depend on the token, or on
// when a controller chooses to ask. A message stays in the network forever, and may arrive any
// number of times or never.
import ./ring { Place, Ring, Span }
import ./ticket { Ticket, Time }
import ./valve { Valve, has_quorum }
import ./voter { Voter }

data Promise { voter: Place, request: Ticket }

pub type Vineyard {
  ring: Ring,
  voters: List<Voter>,  // by place
  // By run. The valve of a run that lost power stays here, so its lease is still waited out.
  valves: List<Valve> = [],
  // Clocks are in microseconds, so that the proof covers their rounding to milliseconds.
  voter_clocks: List<Size>,
  valve_clocks: List<Size> = [],
  requests: List<Ticket> = [],
  promises: List<Promise> = [],
  releases: List<Ticket> = [],
}
  claim @voters.size == @ring.blocks.size and @voter_clocks.size == @voters.size
  claim @valve_clocks.size == @valves.size
  claim every run, valve in @valves {
    valve.run == run
      and valve.place < @voters.size
      and valve.covered_until.size == @voters.size
      and valve.released_before <= reading(@valve_clocks[run])
  }

  // No message comes from its sender's future.
  claim every request in @requests { was_issued(@valves, @valve_clocks, request) }
  claim every promise in @promises {
    promise.voter < @voters.size and was_issued(@valves, @valve_clocks, promise.request)
  }
  claim every release in @releases {
    release.run < @valves.size and release.time <= @valves[Int(release.run)].released_before
  }

  // The request that a voter remembers is one that it answered.
  claim every place, voter in @voters {
    if voter.promised is some(latest) {
      any promise in @promises { promise.voter == place and promise.request == latest }
    }
  }

  // A voter stays bound for as long as its promise matters, and only one run's promises do.
  claim every promise in @promises {
    if matters(@ring, @valves, @valve_clocks, promise.request) {
      outlasts(
        @voters[promise.voter],
        @voter_clocks[promise.voter],
        micros_left(@ring, @valve_clocks, promise.request),
        promise.request,
      )
    }
  }
  claim every a in @promises {
    every b in @promises {
      if a.voter == b.voter
          and matters(@ring, @valves, @valve_clocks, a.request)
          and matters(@ring, @valves, @valve_clocks, b.request) {
        a.request.run == b.request.run
      }
    }
  }

  // A valve only counts promises that were made, and only has a lease that a quorum covers.
  claim every valve in @valves {
    every voter, until in valve.covered_until {
      if until > 0 {
        any promise in @promises { backs(@ring, promise, voter, valve) }
      }
    }
  }
  claim every valve in @valves {
    if valve.lease_end is some(end) { end > 0 and has_quorum(valve.covered_until, end) }
  }

fn reading(clock: Size) -> Time { clock / 1000 }

spec fn was_issued(valves: [Valve], clocks: [Size], request: Ticket) -> Bool {
  run = Int(request.run)
  run < valves.size
    and run < clocks.size
    and request.place == valves[run].place
    and request.time <= reading(clocks[run])
}

// The latest that a lease can end, if it rests on this request.
spec fn latest_end(ring: Ring, request: Ticket) -> Int {
  request.time + ring.timeout + (ring.blocks.get(request.place)?.lease else 0)
}

// How long the requester's clock has to go until that lease and the margin are over.
spec fn micros_left(ring: Ring, clocks: [Size], request: Ticket) -> Int {
  1000 * (latest_end(ring, request) + ring.margin) - (clocks.get(Int(request.run)) else 0)
}

spec fn matters(ring: Ring, valves: [Valve], clocks: [Size], request: Ticket) -> Bool {
  run = Int(request.run)
  run < valves.size
    and request.time >= valves[run].released_before
    and micros_left(ring, clocks, request) > 0
}

// The voter stays bound even if its clock is 1% fast and the requester's is 1% slow, and no release
// from before the request can free it.
spec fn outlasts(voter: Voter, clock: Size, left: Int, request: Ticket) -> Bool {
  99 * (1000 * voter.bound_until - clock) >= 101 * left
    and if voter.promised is some(latest) {
      latest.run == request.run and latest.time >= request.time
    }
}

spec fn backs(ring: Ring, promise: Promise, voter: Int, valve: Valve) -> Bool {
  promise.voter == voter
    and promise.request.run == valve.run
    and promise.request.time >= valve.released_before
    and valve.covered_until.get(voter) is some(until)
    and until <= latest_end(ring, promise.request)
}

pub fn Vineyard.new(ring: Ring) -> Vineyard {
  voters = List.filled(ring.size(), Voter(ring, 0))
  Vineyard { ring, voters, voter_clocks: List.filled(ring.size(), 0) }
}

spec fn keeps_time(before: [Size], after: [Size], elapsed: Int) -> Bool {
  after.size == before.size and every i in 0..before.size {
    99 * elapsed <= 100 * (after[i] - before[i]) <= 101 * elapsed
  }
}

// Each clock is within 1% of the true time that has elapsed.
pub fn Vineyard.pass_time(
  edit self,
  elapsed: Size,
  take voter_clocks: List<Size>,
  take valve_clocks: List<Size>,
) {
  proved require keeps_time(@voter_clocks, voter_clocks, elapsed)
  proved require keeps_time(@valve_clocks, valve_clocks, elapsed)

  @voter_clocks = voter_clocks
  @valve_clocks = valve_clocks
}

// A controller starts, with its clock at 0, a run that's new, and no memory of its promises.
pub fn Vineyard.start(edit self, place: Place) {
  require place < @voters.size

  @voters[place] = Voter(@ring, 0)
  @voter_clocks[place] = 0
  @valves.push(Valve(@ring, place, u64(@valves.size)))
  @valve_clocks.push(0)
}

pub fn Vineyard.send_request(edit self, run: Size) {
  require run < @valves.size

  @requests.push(@valves[run].request(reading(@valve_clocks[run])))
}

pub fn Vineyard.deliver_request(edit self, index: Size, voter: Place) {
  require index < @requests.size and voter < @voters.size

  request = @requests[index]
  if @voters[voter].promise(@ring, request, reading(@voter_clocks[voter])) {
    @promises.push(Promise { voter, request })
  }
}

pub fn Vineyard.deliver_promise(edit self, index: Size, run: Size) {
  require index < @promises.size and run < @valves.size

  promise = @promises[index]
  @valves[run].hear_promise(@ring, promise.voter, promise.request)
}

pub fn Vineyard.try_open(edit self, run: Size) {
  require run < @valves.size

  _ = @valves[run].try_open(@ring, reading(@valve_clocks[run]))
}

pub fn Vineyard.send_release(edit self, run: Size) {
  require run < @valves.size

  release = @valves[run].release(reading(@valve_clocks[run]))
  @releases.push(release)
}

pub fn Vineyard.deliver_release(edit self, index: Size, voter: Place) {
  require index < @releases.size and voter < @voters.size

  @voters[voter].hear_release(@releases[index], reading(@voter_clocks[voter]))
}

pub fn Vineyard.hear_other_ring(edit self, voter: Place, left: Span) {
  require voter < @voters.size

  @voters[voter].wait_out(@ring, left, reading(@voter_clocks[voter]))
}

// This run has a lease that it hasn't given back, and that isn't yet a margin past its end.
pub spec fn Vineyard.holds_pump(self, run: Int) -> Bool {
  0 <= run < @valves.size
    and run < @valve_clocks.size
    and @valves[run].lease_end is some(end)
    and reading(@valve_clocks[run]) < end + @ring.margin
}

pub spec fn Vineyard.is_watering(self, run: Int) -> Bool {
  0 <= run < @valves.size
    and run < @valve_clocks.size
    and @valves[run].is_open(reading(@valve_clocks[run]))
}

// Nobody else gets a lease until a silent holder's lease and the safety margin have run out.
pub proof fn a_silent_holder_is_waited_out(vineyard: Vineyard, a: Int, b: Int) {
  require vineyard.holds_pump(a) and vineyard.holds_pump(b)
  claim a == b

  first = vineyard.valves[a]
  second = vineyard.valves[b]
  quorums_overlap(
    first.covered_until,
    first.lease_end else 0,
    second.covered_until,
    second.lease_end else 0,
  )
}

// Two valves are never open at once.
pub proof fn one_valve_at_a_time(vineyard: Vineyard, a: Int, b: Int) {
  require vineyard.is_watering(a) and vineyard.is_watering(b)
  claim a == b

  a_silent_holder_is_waited_out(vineyard, a, b)
}

// Any two quorums share a voter, who can only have promised the pump to one of them.
proof fn quorums_overlap(a: [Time], a_end: Time, b: [Time], b_end: Time) {
  require a.size == b.size and a.size <= 256 and has_quorum(a, a_end) and has_quorum(b, b_end)
  claim any voter in 0..a.size { a[voter] >= a_end and b[voter] >= b_end }
}
