import ./examples { ring_of }
import ./field { Field }
import ./level { is_pause }
import ./message { Storage }

fn five_with_files() -> Field {
  var field = Field.with_state_files(ring_of([5000; 5]))
  field.run_until_opens(0)
  field
}

fn Field.levels(self) -> List<Level> {
  @machines.filter_map(machine => machine.controller?.pauses.ring)
}

test "an order is confirmed once everyone has saved it, and each overrides the last" {
  var field = five_with_files()
  for wish in [Wish.resume, :pause, :pause, :resume, :resume, :pause] {
    given_at = field.now
    expect field.give_order(:ring, wish) == :confirmed([]) and field.now - given_at < 250
    expect field.levels().all(level => is_pause(level) == (wish is :pause))
  }
}

test "a quorum is enough, and those that didn't answer are named" {
  var field = five_with_files()
  for place in [3, 0] { field.power_off(place) }
  expect field.give_order(:ring, :pause) == :confirmed([0, 3])
}

test "without a quorum of state files, nothing changes" {
  var field = five_with_files()
  is_dead = each(false, true)
  for place in 0..3 {
    field.power_off(place)
    field.machines[place].disk.state = none
    if not is_dead { field.power_on(place) }
  }

  expect field.give_order(:ring, each(Wish.all)) == :unconfirmed
  expect field.levels().all(level => level == 0)
}

test "controllers that fail to save obey an order, but don't confirm it until they can" {
  var field = five_with_files()
  for place in 0..3 { field.machines[place].disk.is_broken = true }
  paused = 2 * (field.date_at_start.ms() + field.now) + 1
  expect field.give_order(:ring, :pause) == :unconfirmed and field.levels() == [paused; 5]
  field.machines[0].disk.is_broken = false
  expect field.give_order(:ring, :resume) == :confirmed([]) and field.levels() == [paused + 1; 5]
}

// Gives it the same receipt from the first two of three controllers, and returns the level that it
// then sends the third.
fn Command.level_after(edit self, level: Level, storage: Storage, id: u64 = 7) -> Level? {
  for place in 0..2 {
    @hear(place, Receipt { command: id, run: 1, level, storage }, 0)
  }

  @take_orders(@wake_at()).last().map(sent => sent.1.level)
}

fn command_to(wish: Wish, date_ms: Int = 0) -> Command {
  Command(ring_of([5000; 3]), 7, :ring, wish, Moment.from_ms(date_ms))
}

test "a pause's level goes by its date, unless that's too low, and a resume's never does" {
  (date_ms, level) = each((1000, 2001), (4, 9), (3, 7), (2, 7), (-1000, 7))
  var pause = command_to(:pause, date_ms), resume = command_to(:resume, date_ms)
  expect pause.level_after(6, :saved) == level and resume.level_after(5, :saved) == 6
}

test "a pause gets above a resume that only the controllers it didn't hear may have" {
  var command = command_to(:pause)
  expect command.level_after(5, :saved) == 7
}

test "a resume is sent only once a quorum has saved the pause that it ends" {
  var command = command_to(:resume)
  expect command.level_after(5, :unsaved) == 5
  expect command.level_after(5, :saved) == 6
}

test "a resume that has no pause to end stays at 0, even if it then hears of one" {
  var command = command_to(:resume)
  expect command.level_after(0, :unsaved) == 0
  expect command.level_after(5, :unsaved) == 0
}

test "a receipt for another command counts for nothing" {
  var command = command_to(:pause)
  expect command.level_after(5, :saved, id: 8) == 0
}

test "a pause isn't confirmed while promises that are on their way could open the valve" {
  var field = five_with_files()
  field.power_off(1)
  field.machines[1].disk.state = none
  field.power_on(1)
  while not field.in_flight.any(packet => packet.message is :request(2, _, _)) { field.run_for(1) }

  // Only the promises get through to it, at the last moment.
  arrives_at = field.now + 990
  for _ in 0..10 {
    for edit packet in field.in_flight {
      if packet.message is :promise(_) { packet.arrives_at = arrives_at }
    }

    field.in_flight.sort_by(packet => -packet.arrives_at)
    field.run_for(1)
  }

  field.partition([1])
  field.cut_command_link(0, 1)
  expect field.give_order(:block(1), :pause) == :confirmed([1])
  expect field.order_since(0) == [0, 1]
}
