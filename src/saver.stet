// Saves the state file in a task of its own, one save at a time, while the server goes on serving.
import cores
import tasks
import ./keeper { State }
import ./state_file { StateFile }

const changed = tasks.Notify.new()

pub shared port Saves = Tray { begin, take_state, end, has_ended, take_outcome }

pub type Tray { state: State? = none, is_saved: Bool? = none }

pub fn Tray.new() -> Tray { Tray {} }

pub fn Tray.begin(edit self, take state: State) {
  @state = state
  changed.wake_all()
}

pub fn Tray.take_state(edit self) -> State? { @state.take() }

pub fn Tray.end(edit self, is_saved: Bool) {
  @is_saved = is_saved
  changed.wake_all()
}

pub fn Tray.has_ended(self) -> Bool { @is_saved is not none }

// Returns whether the save succeeded, or none if none has ended since the last call.
pub fn Tray.take_outcome(edit self) -> Bool? { @is_saved.take() }

// Returns false if it was canceled first.
pub fn wait_for_end() -> Bool { changed.wait_until(() => Saves.has_ended()) }

// Runs until it's canceled.
pub fn run(given: StateFile?) {
  var was_saved = true
  while changed.wait_for_item(() => Saves.take_state()) is :ok(state) {
    file = given else panic("only a controller with a state file saves")
    var is_saved = true
    cores.without_blocking(() => file.save(state)) catch e {
      if was_saved { Log.line("can't save the state file: {e}") }
      is_saved = false
    }

    was_saved = is_saved
    Saves.end(is_saved)
  }
}
