// What a ring with state files does after a power cut.
import random
import ./examples { ring_of }
import ./field { Field }
import ./keeper { State }
import ./pauses { Pauses }

fn five_with_files(seed: Int = 0) -> Field { Field.with_state_files(ring_of([5000; 5]), seed) }

test "after a total power cut, the order goes on, and the wait is as long as ever" (seed: Int) {
  var rng = random.new(seed), field = five_with_files(seed)
  holder = rng.below(5)
  field.run_until_opens(holder)
  field.run_for(rng.below([1, 20, 5000][rng.below(3)]))
  field.in_flight.clear()
  field.restart_all()
  free_at = field.now + field.ring.time_to_outlast(5000)
  expect field.next_to_water(1) == [(holder + 1) % 5]
  expect 0 <= field.now - free_at <= 3000
}

test "a pause outlasts a total power cut" {
  var field = five_with_files()
  field.tell_all(:block(1), 1)
  field.run_for(100)
  field.restart_all()
  expect field.next_to_water(2) == [0, 2]
}

test "a block that restarts with its state file still takes the token at once" {
  var field = five_with_files()
  field.run_until_opens(1)
  field.run_for(each(1000, 4999))
  field.power_on(2)
  expect field.next_to_water(1) == [2] and field.now - field.waterings[1].reserved_until < 250
}

test "an old turn in one state file doesn't set back a ring that's watering" (seed: Int) {
  var rng = random.new(seed), field = Field(ring_of([5000; 5]), seed)
  field.run_until_opens(0)
  field.run_for(rng.below(4500))
  field.machines[4].disk.state = State {
    pauses: Pauses(field.ring),
    last_watered: 50 + rng.below(5),
  }

  field.power_on(4)
  expect field.next_to_water(5) == [1, 2, 3, 4, 0]
}

test "blocks whose disks fail or hang still water in order" {
  var field = five_with_files()
  fails_at_once = each(false, true)
  for edit machine in field.machines {
    if fails_at_once { machine.disk.is_broken = true } else { machine.disk.delay = 1_000_000 }
  }

  expect field.next_to_water(6) == [0, 1, 2, 3, 4, 0]
}

test "a handover waits for one save, for no more than a timeout, and not for a broken disk" {
  var field = five_with_files()
  (delay, is_broken, wait) = each((300, false, 300), (1_000_000, false, 1000), (300, true, 0))
  field.machines[1].disk.delay = delay
  field.machines[1].disk.is_broken = is_broken
  field.run_until_opens(1)
  expect wait <= field.now - field.waterings[0].reserved_until < wait + 250
}

test "a block that asked without getting a quorum hasn't had its turn" {
  var field = five_with_files()
  field.run_until_opens(0)
  field.run_for(100)
  for place in 2..5 { field.power_off(place) }
  field.run_for(5400)
  expect field.machines[1].controller?.activity is some(:asking(_))
  field.restart_all()
  expect field.next_to_water(1) == [1]
}

test "nor has one that's paused while it saves its turn" {
  var field = five_with_files()
  field.machines[1].disk.delay = 500
  field.run_until_opens(0)
  field.run_for(5400)
  field.tell_all(:ring, 1)
  field.run_for(2000)
  field.restart_all()
  field.tell_all(:ring, 2)
  expect field.waterings.size == 1 and field.next_to_water(1) == [1]
}
