// A quorum is more than half of the ring, or exactly half with the first block, so any two overlap.

// Returns whether the controllers that are in favor make a quorum. `by_place` has an item for each.
pub fn has_quorum<T>(by_place: [T], is_in_favor: fn(T) -> Bool) -> Bool {
  claim result == {
    twice = 2 * by_place.count(is_in_favor)
    twice > by_place.size
      or (twice == by_place.size and (by_place.first() is some(first) and is_in_favor(first)))
  }

  in_favor = by_place.count(is_in_favor)
  against = by_place.size - in_favor
  in_favor > against or (in_favor == against and in_favor > 0 and is_in_favor(by_place[0]))
}
