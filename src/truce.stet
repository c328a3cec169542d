// What keeps a controller from watering beside a ring that has the same key but another file. The
// two rings' quorums needn't overlap, so promises can't do that.
//
// From when a ring has a quorum until its last valve shuts, it gives notice to every address in its
// file, without a break. A controller with another file that hears this either replies that its own
// ring has the pump, or holds off. So only one of the files need list the other's addresses.
import ./ring { Ring, Span }
import ./ticket { Time }

pub type Truce {
  pub readonly held_until: Time = 0,  // The other ring may be using the pump until then.
  // When this ring's latest lease ends or ended. It's none if this controller has heard of none.
  watered_until: Time? = none,
}

pub fn Truce.new() -> Truce { Truce {} }

pub fn Truce.is_held(self, now: Time) -> Bool { now < @held_until }

pub fn Truce.hold_off(edit self, until: Time) { @held_until = max(@held_until, until) }

// `left` is how much longer a valve of this ring is open, or none if none is known to be.
pub fn Truce.note_lease(edit self, left: Span?, now: Time) {
  if left is some(time) {
    @watered_until = now + time
  } else if edit @watered_until is some(end) {
    end = min(end, now)
  }
}

// A ring has the pump while it waters, and for a timeout afterward, which covers a handover.
pub fn Truce.has_pump(self, ring: Ring, now: Time) -> Bool {
  @watered_until is some(end) and now < end + ring.timeout
}
