import ./ring { Place }

// A reading of one controller's own clock, in milliseconds since it started. Readings from
// different controllers are never compared.
pub type Time = Int

// A Time that a clock can really show. The limit is 285,000 years, and leaves room to add to it.
pub type Uptime = Int where 0 <= it <= 1 << 53

// Names one request for the pump, or one release of it.
pub data Ticket {
  place: Place,
  run: u64,    // drawn at random at each start, so that nothing from before a power cut counts
  time: Size,  // when it was issued, by the issuer's clock
}
