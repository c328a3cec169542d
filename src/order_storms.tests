// Orders that are given through faults, and played back afterward.
import random
import ./command { Wish }
import ./examples { ring_of }
import ./field { Field, MachineId, Weather, draw_storm, max_lateness }
import ./keeper { State }
import ./pauses { Scope }
import ./ring { Ring, Span }

// Goes by what the commands said and the valves did, and not by any level.
fn Field.expect_pauses_held(self) {
  for pause in @errands {
    if pause.command.wish is :resume or pause.outcome is not some(:confirmed(_)) { continue }
    scope = pause.command.scope
    confirmed_at = pause.ended_at else panic("it has an outcome")
    resume = @errands.first_where(errand => {
      errand.command.wish is :resume
        and errand.command.scope == scope
        and (errand.ended_at else @now) > pause.began_at
    })

    for watering in @waterings {
      if scope is :ring or scope == :block(watering.machine) {
        expect not (confirmed_at <= watering.opened_at <= (resume?.began_at else @now))
      }
    }
  }
}

test "a recording neither resumes a block nor pauses it" (seed: Int) {
  var field = Field.with_state_files(Ring { ..ring_of([1000; 4]), margin: 200, timeout: 100 }, seed)
  field.recording = []
  for wish in Wish.all {
    expect field.give_order(:block(2), wish) == :confirmed([])
    field.run_for(3000)
  }

  recorded = field.recording.take() else panic("it was recording")
  expect field.give_order(:block(2), :pause) == :confirmed([])
  field.restart_all()
  field.replay(recorded, 5000)
  field.run_for(15_000)
  field.expect_pauses_held()

  // That's so even if the state files have been deleted.
  expect field.give_order(:block(2), :resume) == :confirmed([])
  if seed % 2 == 0 {
    for place in 0..4 { field.give_state_file(place) }
  }

  field.replay(recorded, 5000)
  field.run_for(7000)
  expect field.next_to_water(4).sorted() == [0, 1, 2, 3]
}

fn Field.suffer_one(edit self, edit rng: random.Rng, scopes: [Scope]) {
  size = @ring.size()
  place = rng.below(size)
  match rng.below(14) {
    0 => if rng.chance(0.5) { @power_off(place) } else { @stop(place) }
    1 | 2 => @power_on(place, clock_percent: 99 + rng.below(3))
    3 => if rng.chance(0.3) { @restart_all() } else { @freeze(place, rng.below(3000)) }
    4 => @partition([place, rng.below(size)])
    5 => @mend_links()
    6 => {
      @machines[place].disk.is_broken = rng.chance(0.3)
      @machines[place].disk.delay = 1 + rng.below(2000)
    }
    7 => {
      recorded = @recording else panic("it's recording")
      @replay(recorded.filter(_ => rng.below(recorded.size) < 100), 2000)
    }
    8 => @weather = draw_storm(edit rng, max_loss: 1.0 / 3.0, max_repeats: 0.25, max_delay: 600)
    else => {
      // The command may lose touch with some controllers partway, or with all but one.
      number = @errands.size

      // With one ring file and the state files kept, its date doesn't have to be right.
      @date_at_start = Moment.from_seconds([-1000, 1_800_000_000, 500_000_000_000][rng.below(3)])
      @begin_order(scopes[rng.below(scopes.size)], if rng.chance(0.4) { :pause } else { :resume })
      @run_for(rng.below(2 * @weather.max_delay))
      chance = rng.float()
      for other in 0..size {
        if other != place and rng.chance(chance) { @cut_command_link(number, other) }
      }
    }
  }
}

// The field checks that two valves are never open.
test "no storm undoes a confirmed pause, and afterward the unpaused blocks water in order" (
  seed: Int,
) {
  var rng = random.new(seed)
  size = 2 + rng.below(4)
  leases: List<Span> = List.filled_by(size, _ => 1 + rng.below([50, 3000][rng.below(2)]))
  var field = Field.with_state_files(Ring { ..ring_of(leases), margin: 1 + rng.below(1000) }, seed)
  field.recording = []
  field.draws_leases = each(false, true)
  field.power_off(size - 1)
  if rng.chance(0.3) { field.machines[size - 1].disk.state = none }
  field.power_on(size - 1)

  paused = rng.below(size)
  for _ in 0..40 {
    field.suffer_one(edit rng, [:ring, :block(paused), :block(paused)])
    field.run_for(rng.below([100, 8000][rng.below(2)]))
  }

  field.recording = none
  field.weather = Weather {}
  field.mend_links()
  for place in 0..size {
    field.machines[place].disk.is_broken = false
    if field.machines[place].controller is none { field.power_on(place) }
  }

  field.run_for(max_lateness + 10_000)
  expect field.machines.all(
    machine => machine.controller?.pauses == field.machines[0].controller?.pauses
  )
  expect field.give_order(:block(paused), :pause) == :confirmed([])
  expect field.give_order(:ring, :resume) == :confirmed([])
  round: List<MachineId> = List.filled_by(size - 1, i => (paused + 1 + i) % size)
  field.run_until_opens(round[size - 2])
  expect field.next_to_water(2 * round.size) == round + round
  field.expect_pauses_held()
}

// Cuts the power, and starts a quorum. Each state file is kept, lost, or put back from a backup. A
// block that has just been added is like one whose file was lost.
fn Field.restart_some_with_any_files(edit self, edit rng: random.Rng, edit backups: List<State?>) {
  var places: List<MachineId> = List.filled_by(@ring.size(), place => place)
  for place in places {
    @power_off(place)
    match rng.below(4) {
      0 => @give_state_file(place)
      1 => swap(edit @machines[place].disk.state, edit backups[place])
      else => {}
    }

    @power_off(place)
  }

  rng.shuffle(edit places)
  for place in places.first_items(places.size / 2 + 1) { @power_on(place) }
}

// Gives a pause, and then has every controller join in.
fn Field.expect_a_pause_stands(edit self, scope: Scope) {
  expect @give_order(scope, :pause) is :confirmed(_)
  paused_at = @now
  @restart_all()
  @run_for(4000)
  expect @order_since(paused_at).all(place => scope is :block(paused) and place != paused)
  expect @give_order(scope, :resume) == :confirmed([])
  @run_until_opens(1)
}

test "whatever became of the state files before it, a pause stands until it's resumed" (seed: Int) {
  var rng = random.new(seed)
  ring = Ring { ..ring_of(List.filled(3 + rng.below(3), 500)), margin: 200, timeout: 100 }
  var field = Field.with_state_files(ring, seed)
  var backups = field.machines.map(machine => machine.disk.state)
  scope = each(Scope.ring, :block(1))
  for _ in 0..10 {
    for _ in 0..rng.below(10) {
      expect field.give_order(scope, Wish.all[rng.below(2)]) is :confirmed(_)
    }

    field.restart_some_with_any_files(edit rng, edit backups)
    var branch = copy field
    branch.expect_a_pause_stands(scope)
  }
}
