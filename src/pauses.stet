// What the grower has paused, as far as one controller knows.
import ./level { Level, is_pause }
import ./ring { Place, Ring, max_blocks }

// What an order applies to.
pub type Scope = ring | block(Place)

pub type Levels = List<Level> where it.size <= max_blocks

pub data Pauses { ring: Level, blocks: Levels }

pub fn Pauses.new(ring: Ring) -> Pauses { Pauses { ring: 0, blocks: List.filled(ring.size(), 0) } }

pub fn Pauses.level(self, scope: Scope) -> Level {
  match scope {
    :ring => @ring
    :block(place) => @blocks[place]
  }
}

// Returns whether this block's valve has to stay shut.
pub fn Pauses.covers(self, place: Place) -> Bool { is_pause(@ring) or is_pause(@blocks[place]) }

pub fn Pauses.raised(self, scope: Scope, level: Level) -> Pauses {
  var raised = copy self
  match scope {
    :ring => raised.ring = max(@ring, level)
    :block(place) => raised.blocks[place] = max(@blocks[place], level)
  }

  raised
}

pub fn Pauses.merged(self, other: Pauses) -> Pauses {
  require other.blocks.size == @blocks.size

  blocks: List<Level> =
    List.filled_by(@blocks.size, place => max(@blocks[place], other.blocks[place]))
  Pauses { ring: max(@ring, other.ring), blocks }
}

pub fn Pauses.has_orders(self) -> Bool { @ring > 0 or @blocks.any(level => level > 0) }
