// The orders for the ring, or for one block, each have a level, and the highest stands. An odd
// level is a pause, an even one is a resume, and 0 means that there has been no order.
//
// A quorum knows of the last order only if the ring file and the state files have been kept. So a
// pause's level also goes by its date, which puts it above older orders that nobody in touch has
// heard of. A resume's doesn't, so it ends no pause that's newer than one it was told of.

pub type Level = Size

pub fn is_pause(level: Level) -> Bool { level % 2 == 1 }

// Returns the level for a resume. If the highest that's known is a resume already, it's that one.
pub fn resume_after(highest: Level) -> Level {
  if is_pause(highest) { highest + 1 } else { highest }
}

// Returns the level for a pause. Each millisecond since 1970 has one, followed by one for the
// resume that ends it. But whatever its date, a pause gets above any resume that went unconfirmed.
pub fn pause_after(highest: Level, date: Moment) -> Level {
  max(resume_after(highest), 2 * date.ms()) + 1
}

// Returns the pause that this level ends, or none if it isn't a resume.
pub fn pause_ended_by(level: Level) -> Level? {
  if is_pause(level) or level == 0 { none } else { level - 1 }
}
