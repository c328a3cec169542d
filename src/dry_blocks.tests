// That what befell a block earlier costs no live, unpaused block its turn.
import random
import ./command { Wish }
import ./examples { ring_of }
import ./field { Field, MachineId, Node, Packet }
import ./pauses { Scope }
import ./ring { Ring, Span }

const a = 0
const b = 1
const c = 2
const d = 3
const e = 4

test "pausing and resuming a block that has no quorum leaves the next its turn in every round" {
  ring = Ring { ..ring_of([1000; 5]), margin: 200, timeout: each(500, 100, 1000) }
  var field = Field.with_state_files(ring)
  field.break_links([(b, c), (b, d), (b, e), (c, e)])
  expect field.next_to_water(5) == [a, c, d, e, a]
  expect field.give_order(:block(b), :pause) == :confirmed([])
  field.run_until_opens(d)
  expect field.give_order(:block(b), :resume) == :confirmed([])
  field.run_until_opens(e)
  for _ in 0..10 { expect field.next_to_water(4) == [a, c, d, e] }
}

// Returns a ring that has begun to water, with about this share of its links broken.
fn draw_field(edit rng: random.Rng, size: Size, share_broken: F64) -> Field {
  loop {
    timeout = [100, 500, 1000][rng.below(3)]
    leases: List<Span> = List.filled_by(size, _ => (2 + rng.below(10)) * timeout)
    ring = Ring { ..ring_of(leases), margin: 1 + rng.below(2 * timeout), timeout }
    var field = Field.with_state_files(ring, rng.below(1 << 32))
    field.weather.max_delay = 1 + rng.below(timeout / 10)
    for place in 0..ring.size() {
      for other in 0..place {
        if rng.chance(share_broken) { field.break_links([(place, other)]) }
      }
    }

    if field.reaching_a_quorum().size >= 2 {
      field.run_until_count(1)
      return field
    }
  }
}

type Upset = frozen | delayed | restarted | paused | ring_paused | held_off

fn Field.begin_upset(edit self, upset: Upset, place: MachineId, time: Int) {
  match upset {
    :frozen => @freeze(place, time)
    :delayed => @machines[place].delayed_until = @now + time
    :restarted => @power_off(place)
    :paused => expect @give_order(:block(place), :pause) is :confirmed(_)
    :ring_paused => expect @give_order(:ring, :pause) is :confirmed(_)
    :held_off => {
      node = Node.machine(place)
      @replay([Packet { arrives_at: 0, from: node, to: node, file: 1, message: :notice }], 0)
    }
  }
}

fn Field.end_upset(edit self, upset: Upset, place: MachineId) {
  match upset {
    :restarted => @power_on(place)
    :paused => expect @give_order(:block(place), :resume) is :confirmed(_)
    :ring_paused => expect @give_order(:ring, :resume) is :confirmed(_)
    :frozen | :delayed | :held_off => {}
  }
}

test "whoever was upset earlier, every block that can reach a quorum waters in order" (seed: Int) {
  var rng = random.new(seed)
  for _ in 0..10 {
    // In a larger ring, a block can miss a turn by rule 6's second case in NOTES.md.
    var field = draw_field(edit rng, 4 + rng.below(2), 0.4)
    timeout = field.ring.timeout
    for place in 0..field.ring.size() {
      field.run_for(rng.below(5 * timeout))
      (upset, time) = (Upset.all[rng.below(Upset.all.size)], rng.below(20 * timeout))
      field.begin_upset(upset, place, time)
      field.run_for(time)
      field.end_upset(upset, place)
    }

    // Until then, a block may be without a quorum that it has afterward.
    field.run_for(field.ring.time_to_outlast(field.ring.longest_lease()))
    field.run_until_count(field.waterings.size + 1)
    for _ in 0..2 { field.expect_rounds(field.reaching_a_quorum()) }
  }
}

// Expects a round of just these blocks, with the pump never idle for longer than README.md says. A
// quorum is free from `free_at`, unless it has promised the pump since.
fn Field.expect_prompt_round(edit self, live: [MachineId], free_at: Int) {
  count = @waterings.size
  @expect_rounds(live)
  for at in count..@waterings.size {
    (last, next) = (@waterings[at - 1], @waterings[at])
    skipped = (next.machine - last.machine - 1).floor_mod(@ring.size())
    expect next.opened_at - max(free_at, last.reserved_until) <= (3 + skipped) * @ring.timeout
  }
}

test "whoever is paused, blocks that restart water as soon as the others can promise" (seed: Int) {
  var rng = random.new(seed)
  for _ in 0..10 {
    size = 3 + rng.below(5)
    var places: List<MachineId> = List.filled_by(size, place => place)
    rng.shuffle(edit places)
    restarted = places.split_off(size / 2 + 1)
    paused = places.filter(_ => rng.chance(0.8))
    leases: List<Span> = List.filled_by(size, place => if paused.has(place) { 20_000 } else { 500 })
    var field = Field.with_state_files(Ring { ..ring_of(leases), margin: 200, timeout: 100 }, seed)
    for place in paused { field.tell_all(:block(place), 1) }
    field.run_until_opens(restarted[0])
    field.run_for(10 + rng.below(480))

    is_power_cut = rng.chance(0.5)
    free_at = field.now + if is_power_cut { field.ring.time_to_outlast(500) } else { 0 }
    for place in reverse restarted {
      if is_power_cut { field.power_off(place) } else { field.stop(place) }
      if rng.chance(0.3) { field.machines[place].disk.state = none }
    }

    // Blocks that stayed off while another could water would rightly be skipped.
    if paused == places { field.run_for(rng.below([1, 2000][rng.below(2)])) }
    for place in restarted { field.power_on(place) }
    live = (places + restarted).filter(place => not paused.has(place))
    field.expect_prompt_round(live, max(free_at, field.now))
  }
}

test "so does one that has heard another ask for the pump, which was then paused" {
  var field = Field.with_state_files(Ring { ..ring_of([1000, 1000, 1000, 60_000]), timeout: 100 })
  field.machines[b].disk.delay = 50
  field.run_until_opens(a)
  field.run_for(999)
  field.power_on(c)
  field.run_for(30)
  expect field.machines[b].controller?.activity is some(:asking(_))
  for place in [a, b, d] { field.tell_all(:block(place), 1) }
  field.expect_prompt_round([c], field.now)
}

test "a block that read the holder's messages late is still next when the holder loses power" {
  ring = Ring { ..ring_of([1000, 6000, 1000, 1000, 1000]), margin: 200, timeout: 100 }
  var field = Field.with_state_files(ring)
  field.run_until_opens(a)
  field.run_for(700)
  thaws_after = each(2000, 1000)
  field.freeze(c, 300 + thaws_after)
  field.run_until_opens(b)
  field.run_for(thaws_after + 1000)
  field.power_off(b)
  expect field.next_to_water(5) == [c, d, e, a, c]
  expect field.waterings[2].opened_at - field.waterings[1].opened_at >= 6200
}

// Runs to the end of a turn in which the holder loses power, and returns who waters next. From now
// until some moment of that lease, one block is upset.
fn Field.next_after_upset(
  edit self,
  holder: MachineId,
  upset: Upset,
  place: MachineId,
) -> MachineId {
  lease = @ring.blocks[holder].lease
  back_at = @now + @rng.below(lease)
  @begin_upset(upset, place, back_at - @now)
  if @waterings.last()?.machine != holder { @run_until_opens(holder) }
  dies_at = @now + @rng.below(lease)
  for time in [back_at, dies_at].sorted() {
    @run_for(max(time - @now, 0))
    if time == dies_at { @power_off(holder) }
    if time == back_at { @end_upset(upset, place) }
  }

  @next_to_water(1)[0]
}

test "whoever was upset during a lease, the token that dies with it goes to the next in line" (
  seed: Int,
) {
  var rng = random.new(seed)
  for _ in 0..10 {
    var field = draw_field(edit rng, 4 + rng.below(4), [0.0, 0.2][rng.below(2)])
    holder = rng.choice(field.reaching_a_quorum()) else panic("two can")
    line = field.line_after(holder).filter(place => place != holder)
    next = line.first_where(place => field.reaches_a_quorum(place, absent: [holder])) else continue
    (upset, place) = ([Upset.frozen, :delayed, :restarted][rng.below(3)], line[rng.below(2)])

    // The upset comes as the holder asks for the pump, or as it opens.
    field.run_until_opens(holder)
    is_early = rng.chance(0.5) and field.reaches_a_quorum(holder, absent: [place])
    while is_early and field.machines[holder].controller?.activity is not some(:asking(_)) {
      expect field.step(field.now + 600_000)
    }

    // A promise for a request that came late runs out late, and a new controller makes none. A
    // block that needs that promise has no quorum yet.
    if upset is :frozen or field.reaches_a_quorum(next, absent: [holder, place]) {
      expect field.next_after_upset(holder, upset, place) == next
    }
  }
}

test "no pause that's over before a block is due costs it even one turn" (seed: Int) {
  var rng = random.new(seed)
  for _ in 0..10 {
    var field = draw_field(edit rng, 4 + rng.below(2), 0.4)
    (live, timeout) = (field.reaching_a_quorum(), field.ring.timeout)
    place = rng.below(field.ring.size())
    upset = [Upset.ring_paused, :paused][rng.below(2)]

    // A block that has a quorum is paused only for the rest of a turn.
    is_brief = upset is :paused and live.has(place)
    for _ in 0..3 {
      if is_brief { field.run_until_opens(place) }
      field.run_for(rng.below(if is_brief { timeout } else { 10 * timeout }))
      field.begin_upset(upset, place, 0)
      if not is_brief { field.run_for(rng.below(10 * timeout)) }
      field.end_upset(upset, place)
    }

    field.run_until_count(field.waterings.size + live.size)
    order = field.order_since(0)
    for at in 1..order.size {
      expect field.line_after(order[at - 1]).first_where(each => live.has(each)) == order[at]
    }
  }
}

// Only b tells d who is watering, so d never hears that a pause has shut a's valve.
test "a pause that cuts a lease short leaves the next block its turn, though a voter missed it" {
  var field = Field.with_state_files(ring_of([20_000; 4]))
  field.break_links([(a, b), (a, d), (c, d)])
  field.run_until_opens(b)
  field.run_until_opens(a)
  field.run_for(5000)
  count = field.waterings.size
  scope = each(Scope.ring, :block(a))
  for wish in Wish.all { expect field.give_order(scope, wish) == :confirmed([]) }
  field.run_until_count(count + 1)
  expect field.waterings[count].machine == b
}
