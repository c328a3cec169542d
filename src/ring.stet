// The ring as the grower configured it. Every controller has the same one.

pub const max_blocks = 256
pub const max_span: Int = 30 * 24 * 60 * 60 * 1000
pub const min_timeout = 50

// A message that may have been lost is sent this many times before a timeout is up.
const sends_per_timeout = 5

// The longest that a ring keeps silent while it waters, or is about to. It can't come from the ring
// file, since it's for controllers that have another.
pub const notice_interval = 200

// A length of time that the grower chose, in milliseconds.
pub type Span = Int where 1 <= it <= max_span

// A block's position in the ring, from 0.
pub type Place = Int where 0 <= it < max_blocks

pub data Block { name: Text, lease: Span }

pub data Ring {
  blocks: List<Block>,
  margin: Span,   // how long to wait past the end of a silent holder's lease
  timeout: Span,  // how long a controller has to answer
} where 1 <= blocks.size <= max_blocks and timeout >= min_timeout

pub fn Ring.size(self) -> Int { @blocks.size }

pub fn Ring.place_of(self, name: Str) -> Place? { @blocks.find_where(block => block.name == name) }

pub fn Ring.resend_interval(self) -> Int { @timeout / sends_per_timeout }

// How long to wait, by this controller's clock, to be sure that a lease of this length is over by
// its holder's. A lease may begin as late as a timeout after it was asked for.
pub fn Ring.time_to_outlast(self, lease: Span) -> Int { with_drift(@timeout + lease + @margin) }

// In this long, a reply is sure to have come, even by a clock that's 1% fast and rounded down.
pub fn Ring.time_to_reply(self) -> Int { @timeout + @timeout.ceil_div(100) + 1 }

// In this long, a controller is sure to hear from any ring that's giving it notice.
pub fn Ring.time_to_hear(self) -> Int { with_drift(notice_interval + @timeout) }

// The most that a length of time by one clock can be by another. The 3% covers two clocks that are
// each 1% off, in opposite directions, and the last millisecond covers rounding.
pub fn with_drift(nominal: Size) -> Int { nominal + (nominal * 3).ceil_div(100) + 1 }

pub fn Ring.longest_lease(self) -> Span {
  claim every block in @blocks { block.lease <= result }
  claim any block in @blocks { block.lease == result }

  @blocks.map(block => block.lease).max() else panic("a ring isn't empty")
}
