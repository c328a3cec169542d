// The messages that waited in a controller's socket while it was frozen.
//
// A request and news of an open valve each start a wait for a lease, timed from when they're read.
// If that was late and the holder then lost power, the controller would still be waiting when its
// turn came. So it treats those as lost. Both are sent again and again for as long as they're true.
import ./message { Message }
import ./ring { Ring }
import ./ticket { Time }

pub type Backlog {
  awake_at: Time = 0,
  read_by: Time = 0,  // What's read before then may have waited.
}

pub fn Backlog.new() -> Backlog { Backlog {} }

// Call this whenever the controller wakes, which is at least once in a resend interval.
pub fn Backlog.note_waking(edit self, ring: Ring, now: Time) {
  if now - @awake_at > ring.timeout { @read_by = now + ring.resend_interval() }
  @awake_at = now
}

pub fn Backlog.is_stale(self, message: Message, now: Time) -> Bool {
  now < @read_by and message is :request(_, _, _) | :watering(_, _)
}
