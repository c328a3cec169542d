// What a controller knows of its state file: what's safely in it, and when to save it again. A save
// runs beside the controller, so that a slow or broken disk can't keep it from watering.
import ./level { Level }
import ./message { Storage, Turn }
import ./pauses { Pauses, Scope }
import ./ring { Ring }
import ./ticket { Time }

// What outlasts a power cut. Promises don't, so nothing in it can shorten the wait at a start.
pub data State { pauses: Pauses, last_watered: Turn }

pub type Keeper {
  pub readonly has_file: Bool,
  // It's none until this run has saved, since what it read may never have been synced. It's also
  // none once a save has failed.
  pub readonly saved: State? = none,
  pub readonly saving: State? = none,
  retry_at: Time? = none,  // none unless the last save failed
}
  claim every method except [end_save] { @saved == old @saved }

pub fn Keeper.new(has_file: Bool) -> Keeper { Keeper { has_file } }

// Returns what to save, if a save is due.
pub fn Keeper.begin_save(edit self, pauses: Pauses, last_watered: Turn, now: Time) -> State? {
  if not @has_file or @saving is not none or now < (@retry_at else now) { return none }
  if @saved is some(state) and state.last_watered == last_watered and state.pauses == pauses {
    return none
  }

  @saving = State { pauses, last_watered }
  @saving
}

pub fn Keeper.end_save(edit self, ring: Ring, is_saved: Bool, now: Time) {
  claim @saved == if is_saved { old @saving } else { none }

  state = @saving.take()
  @saved = if is_saved { state } else { none }
  @retry_at = if is_saved { none } else { now + ring.timeout }
}

// Returns whether this turn isn't in the file yet, and a save is worth waiting for.
pub fn Keeper.has_yet_to_save(self, turn: Turn) -> Bool {
  @has_file and @retry_at is none and @saved?.last_watered != turn
}

pub fn Keeper.storage(self, scope: Scope, level: Level) -> Storage {
  if not @has_file { return :no_file }
  if @saved is some(state) and state.pauses.level(scope) == level { :saved } else { :unsaved }
}
