// What keeps a controller from watering beside a ring that has the same key but another file. The
// two rings' quorums needn't overlap, so promises can't do that.
//
// From when a ring has a quorum until its last valve shuts, it gives notice to every address in its
// file, without a break. A controller with another file that hears this either replies that its own
// ring has the pump, or holds off. So only one of the files need list the other's addresses.
//
// A reply takes up to a timeout, and a ring may water sooner than that after it gets its quorum. So
// a block says hello a timeout before it could ask for the pump. If no other file replies, any
// controller that has one is too newly started to matter. If one does, the block is wary, and
// doesn't water until its notice has had a timeout too. A handover needs no wait, since the last
// holder's notice runs on into the next one's.
import ./ring { Ring, Span }
import ./ticket { Time }

pub type Truce {
  pub readonly held_until: Time = 0,  // The other ring may be using the pump until then.
  // When this ring's latest lease ends or ended. It's none if this controller has heard of none.
  watered_until: Time? = none,
  wary_until: Time = 0,        // It has lately heard from a controller with another file.
  notice_since: Time? = none,  // none unless this controller is giving notice
  // A token is no sign that notice has been given, until this controller has next watered.
  pub readonly doubts_token: Bool = false,
}

pub fn Truce.new() -> Truce { Truce {} }

pub fn Truce.is_held(self, now: Time) -> Bool { now < @held_until }

// The other ring may not have heeded this one's notice, so that has to begin again. Nor has this
// ring been giving notice, whatever a late or replayed token may suggest.
pub fn Truce.hold_off(edit self, until: Time) {
  @held_until = max(@held_until, until)
  @end_notice()
  @doubt_token()
}

pub fn Truce.doubt_token(edit self) { @doubts_token = true }

pub fn Truce.note_opening(edit self) { @doubts_token = false }

// It stays wary until well after the next reply is due.
pub fn Truce.hear_other_file(edit self, ring: Ring, now: Time) {
  @wary_until = now + 2 * ring.time_to_hear()
}

pub fn Truce.note_notice(edit self, now: Time) { @notice_since = @notice_since else now }

pub fn Truce.end_notice(edit self) { @notice_since = none }

// Returns when a block that wasn't handed the token may open its valve, for all it has heard so
// far.
pub fn Truce.clear_at(self, ring: Ring, now: Time) -> Time {
  if now < @wary_until { (@notice_since else now) + ring.time_to_reply() } else { now }
}

// `left` is how much longer a valve of this ring is open, or none if none is known to be.
pub fn Truce.note_lease(edit self, left: Span?, now: Time) {
  if left is some(time) {
    @watered_until = now + time
  } else if edit @watered_until is some(end) {
    end = min(end, now)
  }
}

// A ring has the pump while it waters, and for a timeout afterward, which covers a handover.
pub fn Truce.has_pump(self, ring: Ring, now: Time) -> Bool {
  @watered_until is some(end) and now < end + ring.timeout
}
