// Where a block stands among those that want a pump that wasn't handed to them. Of the callers that
// have a quorum, the one with the earliest turn goes first.
import ./message { Turn }
import ./ring { Ring }
import ./ticket { Time }

pub type Line {
  // A block that's ahead of this one has until then to take the pump.
  pub readonly deferred_until: Time = 0,
  backed_until: Time = 0,  // a timeout after a quorum last answered this block's call
  // The turn of the first in line of the callers that have a quorum. That's forgotten soon after
  // its last call.
  pub readonly front_runner: Turn = 0,
  front_runner_until: Time = 0,
}

pub fn Line.new() -> Line { Line {} }

pub fn Line.is_deferring(self, now: Time) -> Bool { now < @deferred_until }

pub fn Line.defer(edit self, ring: Ring, now: Time) { @deferred_until = now + ring.timeout }

pub fn Line.stop_deferring(edit self, now: Time) { @deferred_until = now }

pub fn Line.note_backing(edit self, ring: Ring, now: Time) { @backed_until = now + ring.timeout }

pub fn Line.forget_backing(edit self) { @backed_until = 0 }

// Returns whether this block has a quorum, and knows of none ahead of it that has.
pub fn Line.is_next(self, now: Time) -> Bool { @deferred_until <= now < @backed_until }

pub fn Line.note_front_runner(edit self, ring: Ring, turn: Turn, now: Time) {
  @front_runner = turn
  @front_runner_until = now + ring.timeout / 2
}

// Returns whether the front runner is still calling, for an unused turn that comes before this one.
pub fn Line.is_behind_front_runner(self, turn: Turn, last_watered: Turn, now: Time) -> Bool {
  now < @front_runner_until and last_watered < @front_runner < turn
}
