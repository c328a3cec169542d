// Whose turn it is after the ring has been without a quorum.
import random
import ./examples { ring_of }
import ./field { Field, MachineId, Packet, Weather, draw_storm, max_lateness }
import ./message { Message }
import ./ring { Ring, Span }

const blackout: Weather = Weather { loss: 1.0 }

// Returns five blocks, A to E, with the default margin and timeout, 1 s before B's lease ends.
fn near_end_of_b(seed: Int) -> Field {
  var field = Field(Ring { ..ring_of([10_000; 5]), margin: 5000 }, seed)
  field.run_until_opens(1)
  field.run_for(9000)
  field
}

fn Field.lose_everything_for(edit self, time: Int) {
  weather = replace(edit @weather, blackout)
  @run_for(time)
  @weather = weather
}

// Runs until there have been this many waterings, and returns their blocks as letters.
fn Field.first_blocks(edit self, count: Int) -> Text {
  @run_until_count(count)
  @order_since(0).first_items(count).map(place => "{Char(u8('A' + place))}").join("")
}

test "after an outage of any length, the next block waters within three timeouts" {
  var field = near_end_of_b(each(0..4))
  field.lose_everything_for(1000 + each(5000, 30_000, 3_600_000))
  back_at = field.now
  expect field.first_blocks(6) == "ABCDEA"
  expect field.waterings[2].opened_at - back_at <= 3000
}

test "a block that died in the outage is skipped, which takes one more timeout" {
  var field = near_end_of_b(each(0..4))
  field.power_off(2)
  field.lose_everything_for(1000 + each(30_000, 3_600_000))
  back_at = field.now
  expect field.first_blocks(5) == "ABDEA"
  expect field.waterings[2].opened_at - back_at <= 4000
}

test "when most controllers lose power and come back, the order goes on" {
  var field = near_end_of_b(each(0..4))
  places: List<MachineId> = [each(2, 0), 3, 4]
  for place in places { field.power_off(place) }
  field.run_for(31_000)
  for place in places { field.power_on(place) }
  counted_at = field.now + field.ring.time_to_outlast(10_000)
  expect field.first_blocks(5) == "ABCDE"
  expect 0 <= field.waterings[2].opened_at - counted_at <= 3000
}

test "a block that stays cut off is skipped, and doesn't get that water back" {
  var field = near_end_of_b(each(0..4))
  field.partition([2])
  field.lose_everything_for(1000 + each(30_000, 3_600_000))
  field.run_for(8000)
  field.mend_links()
  expect field.first_blocks(7) == "ABDEABC"
}

test "an outage that ends while the blocks are replacing the token passes none of them over" {
  var field = Field(Ring { ..ring_of([1000; 8]), margin: 250, timeout: 50 }, each(0..4))
  field.run_until_opens(1)
  field.run_for(900)
  field.lose_everything_for(650)
  expect field.first_blocks(4) == "ABCD"
}

test "in a ring of two, the first block waters alone if the second is dead" {
  var field = Field(Ring { ..ring_of([10_000; 2]), margin: 5000 })
  field.power_off(1)
  expect field.first_blocks(3) == "AAA"
}

// Returns a ring with drifting clocks, on a network whose round trip is up to 2/3 of the timeout.
fn draw_field(edit rng: random.Rng, has_own_leases: Bool) -> Field {
  timeout = [50, 333, 1000][rng.below(3)]
  leases: List<Span> = List.filled_by(2 + rng.below(8), _ => 2 * timeout + rng.below(6 * timeout))
  ring = Ring { ..ring_of(leases), margin: 1 + rng.below(5 * timeout), timeout }
  var field = Field(ring, rng.below(1 << 32))
  field.weather.max_delay = 1 + rng.below(timeout / 3)
  for place in 0..ring.size() {
    own_lease: Span? = if has_own_leases {
      2 * timeout + rng.below(ring.longest_lease() - 2 * timeout + 1)
    } else {
      none
    }

    field.power_on(place, clock_percent: 99 + rng.below(3), own_lease: own_lease)
  }

  field
}

// What an outage does to a controller. Only the first two are in touch afterward.
type Fate = unharmed | restarted | dead | deaf | mute

fn in_touch(fates: [Fate]) -> List<MachineId> {
  places: List<MachineId> = List.filled_by(fates.size, i => i)
  places.filter(place => fates[place] is :unharmed | :restarted)
}

// A quorum is in touch afterward, and one of them remembers the turn.
fn Field.draw_fates(self, edit rng: random.Rng) -> List<Fate> {
  loop {
    fates = List.filled_by(@ring.size(), _ => Fate.all[max(rng.below(7) - 2, 0)])
    if fates.has(:unharmed) and @is_quorum(in_touch(fates)) { return fates }
  }
}

// Leaves no quorum in touch for this long. Each controller is alone, or in one group that's too
// small, or has no power.
fn Field.suffer_outage(edit self, edit rng: random.Rng, fates: [Fate], length: Int) {
  var group = List<MachineId>()
  for place, fate in fates {
    if fate is :restarted | :dead { @power_off(place) }
    if rng.chance(0.7) and not @is_quorum(group + [place]) { group.push(place) }
  }

  @partition(group)
  for place in 0..fates.size {
    if not group.has(place) {
      for other in 0..fates.size { @break_links([(place, other)]) }
    }
  }

  @cut_one_way(fates)
  until_power = rng.below(length + 1)
  @run_for(until_power)
  for place, fate in fates {
    if fate is :restarted { @power_on(place, clock_percent: 99 + rng.below(3)) }
  }

  @run_for(length - until_power)
  @mend_links()
  @cut_one_way(fates)
}

// Cuts the links of the deaf and the mute.
fn Field.cut_one_way(edit self, fates: [Fate]) {
  for place, fate in fates {
    for other in 0..fates.size {
      if other != place and fate is :deaf { @cut_link(other, place) }
      if other != place and fate is :mute { @cut_link(place, other) }
    }
  }
}

// Returns when a quorum can promise the pump, going by PROTOCOL.md and not by the controllers'
// state.
fn Field.promisable_at(self, fates: [Fate]) -> Int {
  last = @waterings[@waterings.size - 1]
  promised = max(last.lease, @ring.blocks[last.machine].lease)
  busy_for = if fates[last.machine] is :unharmed {
    last.lease
  } else {
    @ring.time_to_outlast(promised)
  }

  free_at = List.filled_by(fates.size, place => {
    if fates[place] is :restarted {
      wait = @ring.time_to_outlast(max(@ring.longest_lease(), 200 - @ring.margin))
      @machines[place].started_at + (100 * wait).ceil_div(99)
    } else {
      last.opened_at + (100 * busy_for).ceil_div(99)
    }
  })

  times =
    free_at.filter(time => @is_quorum(in_touch(fates).filter(place => free_at[place] <= time)))
  max(@now, times.min() else panic("a quorum is in touch"))
}

test "after any outage, the order goes on from the last to water, and promptly" (seed: Int) {
  var rng = random.new(seed)
  has_own_leases = each(false, true)
  for _ in 0..10 {
    var field = draw_field(edit rng, has_own_leases)
    timeout = field.ring.timeout
    holder = rng.below(field.ring.size())
    field.run_until_opens(holder)
    lease = field.waterings[field.waterings.size - 1].lease
    field.run_for(rng.below(lease - timeout) + timeout / 2)

    fates = field.draw_fates(edit rng)
    field.suffer_outage(edit rng, fates, rng.below([10, 40][rng.below(2)] * timeout))
    count = field.waterings.size
    promisable_at = field.promisable_at(fates)
    field.expect_rounds(in_touch(fates))

    next = field.waterings[count]
    skipped = field.line_after(holder).find(next.machine) else panic("it's in the ring")
    expect next.opened_at - promisable_at <= (3 + skipped) * timeout
  }
}

test "a block that's back within a timeout of the others keeps its turn" (seed: Int) {
  var rng = random.new(seed), field = near_end_of_b(seed)
  is_c_dead = rng.chance(0.5)
  if is_c_dead { field.power_off(2) }
  field.partition([if is_c_dead { 3 } else { 2 }])
  field.lose_everything_for(1000 + rng.below([1000, 4000, 30_000][rng.below(3)]))

  // The rest of the timeout is for its answer to arrive.
  field.run_for(each(500, 980))
  field.mend_links()
  expect field.first_blocks(4) == if is_c_dead { "ABDE" } else { "ABCD" }
}

test "one broken link costs no block its turn after an outage" {
  var field = near_end_of_b(0)
  field.break_links([(each(0..5), each(0..5))])
  field.lose_everything_for(each(1300, 2500, 30_000))
  expect field.first_blocks(7) == "ABCDEAB"
}

test "an outage at any moment of a handover or a skip leaves the order as it was" (seed: Int) {
  var rng = random.new(seed), field = near_end_of_b(seed)
  is_c_dead = rng.chance(0.5)
  if is_c_dead { field.power_off(2) }
  field.run_for(995 + [0, 1000][rng.below(2)] + rng.below(35))
  field.lose_everything_for(rng.below([1500, 40_000][rng.below(2)]))
  expect field.first_blocks(6) == if is_c_dead { "ABDEAB" } else { "ABCDEA" }
}

test "a block that goes deaf as it's handed the token gives its promises back" {
  var field = near_end_of_b(0)
  while field.machines[2].controller?.activity is not some(:asking(_)) { field.run_for(1) }
  for other in 0..5 { field.cut_link(other, 2) }
  deaf_at = field.now
  expect field.first_blocks(6) == "ABDEAB"
  expect field.waterings[2].opened_at - deaf_at <= 4000
}

test "a next block whose link keeps dropping out doesn't stop the others" {
  var field = near_end_of_b(0)
  field.lose_everything_for(30_000)
  down_for = each(500, 1100, 1700, 1900, 2100, 3000)
  for _ in 0..10 {
    field.mend_links()
    field.run_for(450)
    field.partition([2])
    field.run_for(down_for)
  }

  expect field.waterings.size > 2
}

test "nor does it stop a block behind it that can't hear it" {
  var field = Field(ring_of([3000; 11]))
  field.run_until_opens(0)
  for place in 1..4 { field.power_off(place) }
  field.run_for(each(0, 1500))
  up_for = each(1600, 1900, 2500)
  down_for = each(2650, 3550)
  for _ in 0..5 {
    field.mend_links()
    field.break_links([(4, 5)])
    field.run_for(up_for)
    field.partition([4])
    field.run_for(down_for)
  }

  expect field.order_since(0).get(1) is some(4 | 5)
}

// Runs until a block opens its valve, in an outage that begins just too late to stop it.
fn Field.open_unheard(edit self, place: MachineId) {
  @run_until_opens(place)
  @in_flight.retain(packet => packet.message is not :watering(_, _))
  @lose_everything_for(30_000)
}

test "a block that watered unheard doesn't water again, even if it has forgotten" {
  var field = near_end_of_b(each(0..4))
  field.open_unheard(2)
  if each(false, true) { field.power_on(2) }
  expect field.first_blocks(6) == "ABCDEA"
}

test "nor does the order go back to a block that it had skipped" {
  var field = near_end_of_b(each(0..4))
  field.partition([2])
  field.open_unheard(3)
  field.mend_links()
  match each(Fate.unharmed, :restarted, :dead) {
    :restarted => field.power_on(3)
    :dead => field.power_off(3)
    else => {}
  }

  back_at = field.now
  expect field.first_blocks(7) == "ABDEABC"
  expect field.waterings[3].opened_at - back_at <= 3000
}

// Cuts E off in the second round, and restarts the others, who begin again from A.
fn forgotten_by_all_but_e(seed: Int) -> Field {
  var field = near_end_of_b(seed)
  field.run_until_opens(1)
  field.run_for(1000)
  field.partition([4])
  for place in 0..4 { field.power_on(place) }
  field.run_until_opens(0)
  expect field.first_blocks(8) == "ABCDEABA"
  field
}

test "a block that remembers a turn from before a power cut doesn't set the order back" (
  seed: Int,
) {
  var rng = random.new(seed), field = forgotten_by_all_but_e(seed)

  // It's back during a lease, or while it's being skipped, or along with everyone else.
  field.run_until_opens(1 + rng.below(3))
  field.run_for([100 + rng.below(9000), 10_000 + rng.below(500)][rng.below(2)])
  if rng.chance(0.5) { field.lose_everything_for(rng.below(60_000)) }
  field.mend_links()
  field.expect_rounds([0, 1, 2, 3, 4])
}

// Freezes E during its lease, and restarts the others, who begin again from A.
fn forgotten_while_e_is_frozen(seed: Int, frozen_for: Int) -> Field {
  var field = near_end_of_b(seed)
  field.run_until_opens(4)
  field.run_for(1000)
  field.freeze(4, frozen_for)
  for place in 0..4 { field.power_on(place) }
  field
}

test "a holder that was frozen through a power cut doesn't set the order back when it thaws" {
  // It thaws halfway through B's lease.
  var field = forgotten_while_e_is_frozen(0, 32_000)
  expect field.first_blocks(11) == "ABCDEABCDEA"
}

test "nor does one that thaws at any other moment" (seed: Int) {
  var rng = random.new(seed)

  // The others start watering after 17.3 s. Half the draws are near a handover, or E's skipping.
  near_handover = 17_000 + 10_000 * rng.below(5) + rng.below(1500)
  frozen_for = [near_handover, rng.below(70_000)][rng.below(2)]
  var field = forgotten_while_e_is_frozen(seed, frozen_for)
  field.run_for(frozen_for)
  field.expect_rounds([0, 1, 2, 3, 4])
}

test "no message from before a power cut changes the order while a valve is open" (seed: Int) {
  var rng = random.new(seed), field = Field(ring_of([1000; 4]), seed)

  // Record some rounds in which C is skipped.
  var recorded = Map<Message, Packet>()
  field.power_off(2)
  field.weather.min_delay = 5
  field.run_until_opens(3)
  while field.waterings.size < 8 {
    field.run_for(5)
    for packet in field.in_flight { recorded[packet.message] = packet }
  }

  field.in_flight.clear()
  for place in 0..4 { field.power_on(place) }
  field.run_until_opens(rng.below(4))
  expect field.waterings[8].turn == 1
  field.run_for(rng.below(1000))
  for _, late in recorded {
    var replayed = copy field
    for to in 0..4 {
      replayed.in_flight.push(Packet { ..late, to: :machine(to), arrives_at: field.now })
    }

    replayed.expect_rounds([0, 1, 2, 3])
  }
}

test "whatever storm came before an outage, the order goes on after it" (seed: Int) {
  var rng = random.new(seed)
  size = 2 + rng.below(6)
  leases: List<Span> = List.filled_by(size, _ => 1 + rng.below(8000))
  var field = Field(Ring { ..ring_of(leases), margin: 1 + rng.below(1000) }, seed)
  field.run_until_opens(0)
  for _ in 0..15 {
    place = rng.below(size)
    match rng.below(6) {
      0 => field.cut_link(place, rng.below(size))
      1 => field.partition([place, rng.below(size)])
      2 | 3 => field.mend_links()
      else => field.weather = draw_storm(edit rng)
    }

    field.run_for(rng.below(15_000))
  }

  field.lose_everything_for(max_lateness + 15_000)
  field.weather = Weather { max_delay: 1 + rng.below(480) }
  field.mend_links()
  count = field.waterings.size
  back_at = field.now
  field.expect_rounds(field.line_after(0))
  expect field.waterings[count].opened_at - back_at <= 3000
}

test "watering resumes in time even if a round trip takes nearly the whole timeout" {
  var field = near_end_of_b(0)
  skipped = each(0, 1)
  if skipped == 1 { field.power_off(2) }
  field.lose_everything_for(each(30_000, 30_050, 30_100, 30_150))
  for place in [2 + skipped, 4] { field.power_on(place) }
  field.lose_everything_for(30_000)
  field.weather = Weather { min_delay: 490, max_delay: 499 }
  back_at = field.now
  expect field.first_blocks(4) == ["ABCD", "ABDE"][skipped]
  expect field.waterings[2].opened_at - back_at <= 3000 + 1000 * skipped
}

test "a block that's back at the end of its timeout doesn't have to race the next one" {
  var field = near_end_of_b(0)
  field.partition([2])
  field.run_for(1990)
  field.mend_links()

  // Only its own messages are slow.
  for _ in 0..300 {
    field.run_for(1)
    for edit packet in field.in_flight {
      if packet.from == :machine(2)
          and packet.arrives_at < field.waterings[1].reserved_until + 1100 {
        packet.arrives_at += 100
      }
    }

    field.in_flight.sort_by(packet => -packet.arrives_at)
  }

  expect field.first_blocks(4) == "ABCD"
}

test "a large ring doesn't swamp itself, with a quorum or without one" {
  var field = Field(ring_of([1000; 40]))
  field.run_until_opens(1)
  for place in 2..22 { field.power_off(place) }
  field.power_off(0)
  field.run_for(10_000)

  // Calling in every interval, the 19 would send 19 * (40 + 19) * 5 = 5605 a second. Only
  // the first 8 do, and the rest call once, which makes 3009.
  field.sent = 0
  field.run_for(10_000)
  expect field.sent < 10 * 3100

  // One caller and its 20 answers take 300 a second.
  field.power_on(0)
  field.run_for(10_000)
  field.sent = 0
  field.run_for(10_000)
  expect field.sent < 10 * 400
  expect field.first_blocks(4) == "ABWX"
}

test "a crowd of blocks that can't hear takes no longer to skip than dead ones" {
  var field = Field(ring_of([1000; 24]))
  field.run_until_opens(1)
  field.run_for(500)
  skipped = each(1, 7, 8, 10)
  fates = List.filled_by(24, place => if 2 <= place < 2 + skipped { Fate.deaf } else { :unharmed })
  field.cut_one_way(fates)
  field.lose_everything_for(20_000 + 200 * each(0..5))
  back_at = field.now
  field.run_until_count(3)
  expect field.waterings[2].machine == 2 + skipped
  expect field.waterings[2].opened_at - back_at <= (3 + skipped) * 1000
}

fn check_broken_links(seed: Int, draws_leases: Bool) {
  var rng = random.new(seed)
  for _ in 0..10 {
    size = 4 + rng.below(2)
    leases: List<Span> = List.filled_by(size, _ => 1 + rng.below(2000))
    var field = Field(Ring { ..ring_of(leases), margin: 1 + rng.below(5000) }, rng.below(1 << 32))
    field.weather.max_delay = 1 + rng.below(100)
    field.draws_leases = draws_leases
    if draws_leases { field.restart_all() }
    for place in 0..size {
      for other in 0..place {
        if rng.chance(0.3) { field.break_links([(place, other)]) }
        if rng.chance(0.1) {
          (from, to) = [(place, other), (other, place)][rng.below(2)]
          field.cut_link(from, to)
        }
      }
    }

    live = field.reaching_a_quorum()
    if live.is_empty() { continue }
    field.run_until_count(1)
    field.expect_rounds(live)
  }
}

// In a larger ring, a block can still miss a turn. See rule 6 in NOTES.md.
test "whichever links are broken, every block that can reach a quorum waters in order" (seed: Int) {
  check_broken_links(seed, each(false, true))
}

test "so it does if a lease is so short that its release overtakes its request" {
  check_broken_links(573, true)
}
