// One block's controller. It's given each message and the time, and says what to do, without using
// the network or a clock itself.
import ./bid { Bid, Wait }
import ./conduct {
  follows_protocol, forgets_no_order, frees_every_voter, is_paused_in, keeps_watering,
  reports_its_valve,
}
import ./keeper { Keeper, State }
import ./level { is_pause }
import ./ledger { Ledger }
import ./line { Line }
import ./message { Gossip, Memory, Message, Order, Receipt, Turn }
import ./pauses { Pauses }
import ./quorum { has_quorum }
import ./ring { Place, Ring, Span, notice_interval, with_drift }
import ./roll_call { RollCall }
import ./ticket { Ticket, Time, Uptime }
import ./token { Token, owner }
import ./truce { Truce }
import ./valve { Valve }
import ./voter { Voter }

pub type Activity =
  | waiting
  | calling(RollCall)  // The token is overdue, and this block is waiting for its place in line.
  | asking(Bid)
  | watering(Turn)

pub type Action =
  | send(to: Place, message: Message)
  | broadcast(Message)  // to the whole ring, including this controller
  | valve_opened(turn: Turn, at: Time)
  | valve_shut(turn: Turn, at: Time)

pub fn Action.message(self) -> Message? {
  match self {
    :send(_, message) | :broadcast(message) => message
    :valve_opened(_, _) | :valve_shut(_, _) => none
  }
}

// A turn whose valve a pause has shut, and until when the others would wait for it.
data ShortTurn { turn: Turn = 0, until: Time = 0 }

pub type Controller {
  pub readonly ring: Ring,
  pub readonly place: Place,
  pub readonly voter: Voter,
  pub readonly valve: Valve,
  pub readonly token: Token,
  pub readonly pauses: Pauses,
  pub readonly keeper: Keeper,
  pub readonly truce: Truce = Truce(),
  pub readonly activity: Activity = :waiting,
  line: Line = Line(),
  last_wait_end: Time = 0,  // when the wait of its last bid ended, or would have
  ledger: Ledger = Ledger(),
  own_turn: Turn? = none,  // this block's latest turn to water, as the ring now numbers it
  short_turn: ShortTurn = ShortTurn {},
  resumed_at: Time = 0,
  gossip_to: Place,  // who is next to be sent its pauses
  resend_at: Time = 0,
  spoke_at: Time = -notice_interval,  // when rings with other files last heard from it
  speak_at: Time? = none,             // when they next have to
  pub readonly actions: List<Action> = [],
  pub readonly last_opened: ProofOnly<Turn> = proof_only(0),  // as it was numbered at the time
}
  claim @valve.place == @place < @ring.blocks.size
    and @valve.covered_until.size == @ring.blocks.size
    and @pauses.blocks.size == @ring.blocks.size
  claim (@activity is :watering(_)) == (@valve.lease_end is not none)
  claim @last_opened <= @token.last_watered
  claim if @activity is :asking(bid) {
    bid.turn > @last_opened and owner(@ring, bid.turn) == @place
  }
  // A block that knows that it's paused doesn't water, or try to.
  claim if is_paused_in(@pauses, @place) { @activity is :waiting }
  claim every method { @valve.own_lease == old @valve.own_lease }
  // Nothing cuts short the time for which it holds off.
  claim every method { @truce.held_until >= old @truce.held_until }
  claim every pub method except [receive] { @pauses == old @pauses }
  // Any other method has to leave these alone, or else have claims like those that are listed.
  claim every pub method except [tick, receive, receive_from_other_ring, stop] {
    @ring == old @ring
      and @voter == old @voter
      and @valve == old @valve
      and (@actions == old @actions or @actions.is_empty())
  }

// Its clock starts at 0. `run` has to differ from that of every other start, on any controller.
// `saved` is what its state file holds, if it has one, and `own_lease` replaces the ring file's.
pub fn Controller.new(
  take ring: Ring,
  place: Place,
  run: u64,
  saved: State? = none,
  own_lease: Span? = none,
) -> Controller {
  require place < ring.size()
  require if saved is some(state) { state.pauses.blocks.size == ring.size() }

  // A voter that has restarted waits out no longer lease than that.
  require if own_lease is some(lease) { lease <= ring.longest_lease() }

  claim if saved is some(state) { result.pauses == state.pauses }
  claim result.valve.own_lease == own_lease

  start = saved else State { pauses: Pauses(ring), last_watered: 0 }
  voter = Voter(ring, 0)
  valve = Valve(ring, place, run, own_lease)

  // Each starts at a random place, so that no controller goes long without hearing from one.
  gossip_to = Int(run % u64(ring.size()))
  Controller {
    ring,
    place,
    voter,
    valve,
    token: Token(voter.bound_until, start.last_watered),
    pauses: start.pauses,
    keeper: Keeper(saved is not none),
    gossip_to,
  }
}

// Returns what has to be done, in order, since the last call.
pub fn Controller.take_actions(edit self) -> List<Action> { replace(edit @actions, []) }

// Returns what to put in the state file, if a save is due. `end_save` has to be told how it went.
pub fn Controller.begin_save(edit self, now: Uptime) -> State? {
  turn = match @activity {
    :asking(bid) if bid.has_begun_saving() => bid.turn
    else => @token.last_watered
  }

  @keeper.begin_save(@pauses, turn, now)
}

pub fn Controller.end_save(edit self, is_saved: Bool, now: Uptime) {
  @keeper.end_save(@ring, is_saved, now)
  :asking(bid) = edit @activity else return
  if not @keeper.has_yet_to_save(bid.turn) and bid.stop_waiting_for_save(now) { @resend_at = now }
}

// Returns the reply to an order that it has been given by `receive`.
pub fn Controller.receipt(self, order: Order) -> Receipt {
  // It says that a level is saved only if the last save to end succeeded, and had that level.
  claim if result.storage is :saved {
    @keeper.saved is some(state) and state.pauses.level(order.scope) == result.level
  }

  level = @pauses.level(order.scope)
  Receipt {
    command: order.command,
    run: @valve.run,
    level,
    storage: @keeper.storage(order.scope, level),
  }
}

// Returns when `tick` is next needed, unless a message comes first.
pub fn Controller.wake_at(self) -> Time {
  send_at = min(@resend_at, @speak_at else @resend_at)
  match @activity {
    :waiting => if @is_paused() { send_at } else { min(send_at, @call_at()) }
    :calling(_) | :asking(_) => send_at
    :watering(_) => min(send_at, @lease_end())
  }
}

// Does whatever is due.
pub fn Controller.tick(edit self, now: Uptime) {
  claim follows_protocol(old self, self, :nothing, now)
  claim reports_its_valve(old self, self, now)
  claim keeps_watering(old self, self, now)

  if @activity is :watering(ended) and not @valve.is_open(now) { @pass_token(ended, now) }
  @truce.note_lease(@lease_left(now), now)

  if @has_token() and not @is_paused() and @activity is :waiting | :calling(_) {
    @start_asking(@wait_with_token(now), now)
  }

  // If it can't water, the promises that it has would only hold up the others.
  if @activity is :asking(bid) and (now >= bid.gives_up_at(@ring) or @truce.is_held(now)) {
    @release(now)
    @start_calling(now)
  }

  if @waits_in_vain(now) { @token.stop_waiting(now) }
  if @activity is :waiting and not @is_paused() and now >= @call_at() { @start_calling(now) }

  prove reports_its_valve(old self, self, now)
  if now >= @resend_at {
    @resend(now)
    @resend_at = now + @ring.resend_interval()
    if @activity is :asking(bid) and bid.is_waiting(now) {
      @resend_at = min(@resend_at, bid.wait.until)
    }
  }

  prove reports_its_valve(old self, self, now)
  @keep_speaking(now)
}

pub fn Controller.receive(edit self, sender: Place, message: Message, now: Uptime) {
  proved require sender < @ring.size() and message.fits(@ring)

  claim follows_protocol(old self, self, :from_ring(sender, message), now)
  claim reports_its_valve(old self, self, now)
  claim keeps_watering(old self, self, now)

  // While it's holding off, it doesn't open its valve, or promise the pump.
  claim if now < old @truce.held_until {
    (@valve.lease_end is none or @valve.lease_end == old @valve.lease_end)
      and (@voter.promised is none or @voter == old @voter)
  }

  // It promises nothing to a block that it knows is paused.
  claim if message is :request(_, request, _) and is_paused_in(old @pauses, request.place) {
    @voter == old @voter
  }

  // It obeys just the orders and gossip that are for this run, and never goes back to an earlier
  // order.
  claim forgets_no_order(old @pauses, @pauses)
  claim match message {
    :order(order) if order.run == old @valve.run => @pauses.level(order.scope) >= order.level
    :gossip(gossip) if gossip.for_run == old @valve.run => forgets_no_order(gossip.pauses, @pauses)
    else => @pauses == old @pauses
  }

  last_watered = @token.last_watered
  match message {
    :token(turn) => @hear_token(sender, turn, now)
    :request(turn, request, longer_lease) => @hear_request(turn, request, longer_lease, now)
    :promise(request) => @hear_promise(sender, request, now)
    :watering(turn, left) => @hear_watering(sender, turn, left, now)
    :release(release) => @hear_release(release, now)
    :call(memory, call, is_backed) => @hear_call(sender, memory, call, is_backed, now)
    :answer(memory, call) => @hear_answer(sender, memory, call, now)
    :lapsed(turn, request) => @hear_lapsed(turn, request, now)
    :hold(turn) => if turn > @token.last_watered { @defer_to(turn, now) }
    :shut(turn) => @token.hear_lease_over(turn, now)
    :order(order) => if order.run == @valve.run {
      @obey(@pauses.raised(order.scope, order.level), now)
    }
    :gossip(gossip) => @hear_gossip(sender, gossip, now)
    :receipt(_) | :notice | :hello | :present => {}
  }

  @renumber_open_valve(now)
  prove follows_protocol(old self, self, :from_ring(sender, message), now)
  prove reports_its_valve(old self, self, now)

  if @token.last_watered != last_watered { @lose_place_in_line(now) }
  prove reports_its_valve(old self, self, now)
  @tick(now)
}

// The sender has this ring's key but another ring file, as when the grower is partway through
// changing it. Its promises don't count here, but its valve draws on the same pump.
// Returns a reply for the sender, whose address may not be in this ring's file.
pub fn Controller.receive_from_other_ring(edit self, message: Message, now: Uptime) -> Message? {
  claim follows_protocol(old self, self, :from_other_ring(message), now)
  claim reports_its_valve(old self, self, now)
  claim keeps_watering(old self, self, now)

  // That lease and the margin are waited out, even if this clock is 1% fast and that one 1% slow.
  claim if message is :watering(_, left) {
    @voter.promised is none and 99 * (@voter.bound_until - now) >= 101 * (left + @ring.margin)
  }

  // A notice is either told that this ring has the pump, or heeded until the next is due.
  claim if message is :token(_) | :request(_, _, _) | :call(_, _, true) | :watering(_, _) | :notice
      and result is not some(:watering(_, _)) {
    99 * (@truce.held_until - now)
      >= 101 * match message {
        :watering(_, left) => left + @ring.margin
        else => 200 + @ring.timeout
      }
  }

  // What a controller without a quorum sends holds nobody off.
  claim if message is :call(_, _, false) | :answer(_, _) | :hello | :present {
    @truce.held_until == old @truce.held_until and @voter == old @voter
  }

  // A reply is never replied to, so two rings can't keep each other talking.
  claim if result is some(reply) {
    reply is :watering(_, _) | :present and message is not :watering(_, _) | :present
  }

  @truce.hear_other_file(@ring, now)
  if edit @activity is :asking(bid) { bid.extend_wait(@truce.clear_at(@ring, now), now) }

  if message is :watering(_, left) {
    @voter.wait_out(@ring, left, now)
    @hold_off(now + @ring.time_to_outlast(left))
  }

  if message is :watering(_, _) | :present { return none }
  if @truce.has_pump(@ring, now) {
    return :watering(@token.last_watered, @lease_left(now) else 1)
  }

  if message.is_notice() { @hold_off(now + @ring.time_to_hear()) }
  :present
}

// Shuts the valve before the program ends, so that the ring needn't wait out the lease.
pub fn Controller.stop(edit self, now: Uptime) {
  claim follows_protocol(old self, self, :nothing, now)
  claim reports_its_valve(old self, self, now)

  // It gives back every promise, however recently it asked. It won't be there to be reminded.
  claim if old @activity is :asking(_) | :watering(_) {
    any action in @actions {
      action is :broadcast(:release(release)) and frees_every_voter(old @valve, release, now)
    }
  }

  match @activity {
    :waiting | :calling(_) => {}
    :asking(_) => @release(now)
    :watering(turn) => @pass_token(turn, now)
  }
}

// A paused block neither calls nor asks, so the others skip it as they would a dead one.
fn Controller.is_paused(self) -> Bool { @pauses.covers(@place) }

fn Controller.obey(edit self, take pauses: Pauses, now: Time) {
  proved require pauses.blocks.size == @ring.size()

  if pauses.covers(@place) {
    @stand_down(is_pause(pauses.ring), now)
  } else if @is_paused() {
    @resumed_at = now

    // The token has lain here through the pause, and its sender's notice may have ended long ago.
    if @has_token() { @truce.doubt_token() }
  }

  @pauses = pauses
}

fn Controller.stand_down(edit self, is_ring_paused: Bool, now: Time) {
  match @activity {
    :waiting | :calling(_) => @activity = :waiting
    :asking(_) => @release(now)
    :watering(turn) => {
      until = @lease_end() + @ring.margin + @ring.timeout
      @short_turn = ShortTurn { turn: @held_turn(), until }
      @token.hear_lease_over(@held_turn(), now)
      @resend_at = now

      // The next block may not have heard of the ring's pause yet. Given the token, it would spend
      // its turn in a moment.
      if is_ring_paused { @shut_valve(turn, now) } else { @pass_token(turn, now) }
    }
  }
}

// A controller that has just started knows of no holder, and counts on the others' calls to tell it
// that the pump is free. But paused blocks don't call, so if they make a quorum, it has to.
fn Controller.waits_in_vain(self, now: Time) -> Bool {
  knows_no_holder = @voter.promised is none and @token.stage is not :opened(_)
  now < @token.overdue_at
    and knows_no_holder
    and not @is_paused()
    and has_quorum(@pauses.blocks, is_pause)
}

fn Controller.call_at(self) -> Time {
  max(@token.call_at(@ring, @place, @resumed_at), @line.deferred_until)
}

fn Controller.has_token(self) -> Bool {
  @token.stage is :passed and owner(@ring, @token.turn) == @place
}

fn Controller.sent_token(self) -> Bool {
  @token.stage is :passed and owner(@ring, @token.turn - 1) == @place
}

// Returns whether it's this controller's job to give notice to rings with other files.
fn Controller.expects_water(self, now: Time) -> Bool {
  is_handing_over = @sent_token() and @token.is_worth_sending(@ring, now)
  is_next = @activity is :calling(_) and @line.is_next(now)
  @activity is :asking(_) | :watering(_)
    or ((is_handing_over or is_next) and not @truce.is_held(now))
}

// Returns from when rings with other files have to keep hearing from this controller, if they do.
fn Controller.speaks_from(self, now: Time) -> Time? {
  match @activity {
    :asking(bid) => bid.since
    _ if @expects_water(now) => now
    :waiting if @token.is_nearly_due(@ring, @place, 0) => @token.overdue_at
    :calling(roll) if @token.is_nearly_due(@ring, @place, roll.counted) => now
    else => none
  }
}

// Fills any gap in what it sends anyway.
fn Controller.keep_speaking(edit self, now: Time) {
  is_giving_notice = @expects_water(now)
  if not is_giving_notice { @truce.end_notice() }
  from = @speaks_from(now)
  if from is some(time) and now >= max(time, @spoke_at + notice_interval) {
    message: Message = match @activity {
      :watering(_) => @news_of_valve(now)
      else => if is_giving_notice { :notice } else { :hello }
    }

    @broadcast(message, now)
  }

  @speak_at = from.map(time => max(time, @spoke_at + notice_interval))
}

// Returns how much longer a valve of this ring is open, or none if none is known to be.
fn Controller.lease_left(self, now: Time) -> Span? {
  if @valve.is_open(now) { @lease_end() - now } else { @token.time_left(now) }
}

// It goes on calling, which is how it hears whether the other ring still has the pump.
fn Controller.hold_off(edit self, until: Time) {
  @truce.hold_off(until)
  @line.forget_backing()
  if edit @activity is :calling(roll) { _ = roll.take_backing() }
}

fn Controller.start_calling(edit self, now: Time) {
  proved require @activity is not :watering(_) and not @is_paused()

  @activity = :calling(RollCall(@ring, now))
  @resend_at = now
}

fn Controller.start_asking(edit self, wait: Wait, now: Time) {
  proved require @activity is not :watering(_) and not @is_paused()

  turn = @token.next_turn(@ring, @place)
  if @token.hear_claim(turn, now) {
    since = max(now, @valve.released_before)
    @activity = :asking(Bid(@ring, turn, since, wait))
    @resend_at = since
  }
}

// A handover needs no notice, since the last holder's runs on into this one's.
fn Controller.wait_with_token(self, now: Time) -> Wait {
  if @truce.doubts_token {
    Wait { reason: :giving_notice, until: now + @ring.time_to_reply() }
  } else {
    Wait { reason: :left_over, until: @last_wait_end }
  }
}

// It has been speaking for a timeout, which leaves only a fast clock to allow for, unless another
// file has replied.
fn Controller.wait_after_roll_call(self, now: Time) -> Wait {
  until = max(now + @ring.time_to_reply() - @ring.timeout, @truce.clear_at(@ring, now))
  Wait { reason: :giving_notice, until }
}

fn Controller.is_ahead(self, turn: Turn) -> Bool { turn < @token.next_turn(@ring, @place) }

// Lets another block go first, if its turn comes before this one's.
fn Controller.defer_to(edit self, turn: Turn, now: Time) {
  if not @is_ahead(turn) { return }
  @line.defer(@ring, now)
  if @activity is :asking(_) { @release(now) }
}

// A higher turn usually watered later. But if a quorum forgot the turn and began again from 1, the
// higher number is the stale one. The block that watered last can tell, from the age, and it then
// gives its own turn a number that's higher still.
fn Controller.hear_memory(edit self, memory: Memory, now: Time) {
  if memory.turn <= @token.last_watered { return }
  own = @token.memory(now)
  @token.hear_used(memory, now)
  if @valve.is_open(now) {
    @renumber_open_valve(now)
  } else if @own_turn == own.turn and memory.age > with_drift(own.age + @ring.timeout) {
    turn = @token.next_turn(@ring, @place)
    @own_turn = turn
    @token.hear_used(Memory { turn, age: own.age }, now)
  }
}

// An open valve is the latest to water, so a higher turn is stale, whichever message brought it.
fn Controller.renumber_open_valve(edit self, now: Time) {
  if not @valve.is_open(now) or @token.last_watered <= @held_turn() { return }
  turn = @token.next_turn(@ring, @place)
  @own_turn = turn
  @token.hear_watering(@ring, turn, @lease_end() - now, now)
}

// A token that's relayed to a controller that has just started may be from a holder that was
// stopped a while ago, and whose notice ended then.
fn Controller.hear_token(edit self, sender: Place, turn: Turn, now: Time) {
  is_relayed = owner(@ring, turn) != (sender + 1) % @ring.size()
  if is_relayed and now < @ring.timeout { @truce.doubt_token() }
  @token.hear_passed(turn, now)
}

// If the ring forgot the turn that's in this state file, the holder has to hear of it while its
// valve is open. At the handover, it would pass for the last to water.
fn Controller.hear_watering(edit self, sender: Place, turn: Turn, left: Span, now: Time) {
  if @token.stage is :remembered and turn < @token.last_watered {
    @actions.push(:send(sender, :answer(@token.memory(now), @valve.request(now))))
  }

  @token.hear_watering(@ring, turn, left, now)

  // Its calls would tell the others that the valve has shut.
  if @activity is :calling(_) and @token.time_left(now) is not none { @activity = :waiting }
}

fn Controller.hear_call(
  edit self,
  sender: Place,
  memory: Memory,
  call: Ticket,
  is_backed: Bool,
  now: Time,
) {
  @learn_from_call(memory, is_backed, now)
  if memory.turn < @token.last_watered or @token.time_left(now) is not none {
    @bring_up_to_date(call, now)
    return
  }

  if @pauses.covers(call.place) { return }
  turn = @token.next_turn(@ring, call.place)

  // The caller may not hear the front runner, but any two quorums share a controller that hears
  // both.
  if @line.is_behind_front_runner(turn, @token.last_watered, now) {
    @actions.push(:send(call.place, :hold(@line.front_runner)))
  } else {
    if is_backed { @follow_front_runner(sender, memory, call, now) }
    @answer_if_free(call, now)
  }

  @remind_holder()
  @join_roll_call(turn, is_backed, now)
}

// A call says who watered last, and that the caller takes that lease to be over. It may be over
// sooner than this block was told. A backed call settles that, since a quorum was free after the
// valve opened. A voter that has made no promise takes any caller's word.
fn Controller.learn_from_call(edit self, memory: Memory, is_backed: Bool, now: Time) {
  @hear_memory(memory, now)
  if is_backed or not @voter.is_bound(now) { @token.hear_lease_over(memory.turn, now) }
}

// A call that has been passed on already isn't passed on again.
fn Controller.follow_front_runner(
  edit self,
  sender: Place,
  memory: Memory,
  call: Ticket,
  now: Time,
) {
  turn = @token.next_turn(@ring, call.place)
  if turn != @line.front_runner and sender == call.place { @pass_call_on(memory, call) }
  @line.note_front_runner(@ring, turn, now)
}

fn Controller.answer_if_free(edit self, call: Ticket, now: Time) {
  if @voter.is_bound(now) or @truce.is_held(now) { return }
  @actions.push(:send(call.place, :answer(@token.memory(now), call)))
}

// This block has to call too, or the caller whose turn this is may skip it. It only lets a backed
// caller go first, since one that can't hear goes on calling forever.
fn Controller.join_roll_call(edit self, turn: Turn, is_backed: Bool, now: Time) {
  @token.stop_waiting(now)
  if is_backed { @defer_to(turn, now) }
  if @is_ahead(turn) and edit @activity is :calling(roll) { roll.hear_block_ahead() }
}

// The blocks that a new front runner would skip may not hear it. One that has restarted, or whose
// news came late, has no other way to tell that the token is overdue.
fn Controller.pass_call_on(edit self, memory: Memory, call: Ticket) {
  for turn in memory.turn + 1..@token.next_turn(@ring, call.place) {
    place = owner(@ring, turn)
    if not @pauses.covers(place) { @actions.push(:send(place, :call(memory, call, true))) }
  }
}

fn Controller.hear_answer(edit self, voter: Place, memory: Memory, call: Ticket, now: Time) {
  if memory.turn != @token.last_watered {
    @hear_memory(memory, now)
    return
  }

  if @truce.is_held(now) { return }
  :calling(roll) = edit @activity else return
  if call.run != @valve.run or not roll.hear_answer(@ring, voter, call.time, now) { return }
  @line.note_backing(@ring, now)
  if not @line.is_deferring(now) and @token.has_waited(@ring, @place, roll, now) {
    @start_asking(@wait_after_roll_call(now), now)
  }
}

fn Controller.hear_request(edit self, turn: Turn, request: Ticket, longer_lease: Span?, now: Time) {
  // This is what keeps a paused valve shut if its own controller hasn't heard the order.
  if @pauses.covers(request.place) { return }
  if @ledger.is_overtaken(request) { return }
  if not @token.hear_claim(turn, now) {
    @bring_up_to_date(request, now)
    return
  }

  if @ledger.lapsed_turn(@voter, request, now) is some(lapsed) and turn <= lapsed {
    @actions.push(:send(request.place, :lapsed(lapsed, request)))
  } else if not @truce.is_held(now) and @voter.promise(@ring, request, now, longer_lease) {
    @ledger.note_promise(turn)
    @actions.push(:send(request.place, :promise(request)))
  } else {
    @remind_holder()
  }

  @token.wait_until(@voter.bound_until)
  @defer_to(turn, now)
}

// A holder that didn't give its promise back during this block's roll call may have watered
// unheard, so its turn counts as used. The voter can't judge that, since the request may be old.
fn Controller.hear_lapsed(edit self, turn: Turn, request: Ticket, now: Time) {
  :asking(bid) = @activity else return
  if request.run == @valve.run and request.time >= bid.since {
    @token.hear_used(Memory { turn, age: 0 }, now)
  }
}

// The ticket's sender may be out of the holder's reach, so tell it who is watering, or last did.
fn Controller.bring_up_to_date(edit self, ticket: Ticket, now: Time) {
  news: Message = if @token.time_left(now) is some(left) {
    :watering(@token.turn, left)
  } else {
    :answer(@token.memory(now), ticket)
  }

  @actions.push(:send(ticket.place, news))
}

// The release may have been lost. A controller answers an unwanted promise with another.
fn Controller.remind_holder(edit self) {
  if @voter.promised is some(earlier) { @actions.push(:send(earlier.place, :promise(earlier))) }
}

fn Controller.hear_promise(edit self, voter: Place, request: Ticket, now: Time) {
  is_own = request.run == @valve.run
  match edit @activity {
    :waiting | :calling(_) => if is_own {
      @actions.push(:send(voter, :release(@valve.release(now))))
    }
    :asking(bid) => {
      if is_own { bid.hear_promise(voter, request) }
      if bid.is_waiting(now) or @truce.is_held(now) { return }
      @valve.hear_promise(@ring, voter, request)
      @save_or_open(now)
    }
    :watering(_) => {}
  }
}

// Takes a bid's next step, if a quorum's promises allow. The turn is saved first, or a power cut as
// the valve opens would have it water twice.
fn Controller.save_or_open(edit self, now: Time) {
  :asking(bid) = edit @activity else return
  if @keeper.has_yet_to_save(bid.turn) and not bid.has_begun_saving() {
    if @valve.could_open(@ring, now) { bid.wait_for_save(@ring, now) }
  } else {
    @try_open(now)
  }
}

fn Controller.try_open(edit self, now: Time) {
  :asking(bid) = @activity else return
  if not @valve.try_open(@ring, now) { return }
  turn = bid.turn
  @last_wait_end = bid.wait.until
  @activity = :watering(turn)
  @own_turn = turn
  @last_opened = proof_only(turn)
  @truce.note_opening()
  @token.hear_watering(@ring, turn, @valve.lease(@ring), now)
  @actions.push(:valve_opened(turn, now))
  @resend_at = now
}

fn Controller.hear_release(edit self, release: Ticket, now: Time) {
  @voter.hear_release(release, now)
  @ledger.note_release(release)

  // The block that asked has given up. Those that never heard it haven't been waiting for it.
  if @token.stage is :claimed and not @voter.is_bound(now) {
    @token.stop_waiting(now)
    @line.stop_deferring(now)
  }
}

fn Controller.hear_gossip(edit self, sender: Place, gossip: Gossip, now: Time) {
  if gossip.for_run == @valve.run { @obey(@pauses.merged(gossip.pauses), now) }
  if gossip.pauses != @pauses { @send_gossip(sender, gossip.from_run) }
}

fn Controller.send_gossip(edit self, to: Place, for_run: u64) {
  @actions.push(:send(to, :gossip(Gossip { from_run: @valve.run, for_run, pauses: @pauses })))
}

// Any message may be lost, so whatever is still true is said again in every interval.
fn Controller.resend(edit self, now: Time) {
  @gossip_to_next()
  @resend_token(now)
  @resend_short_turn(now)
  match edit @activity {
    :waiting => {}
    :calling(roll) => if @line.is_deferring(now) {
      roll.pause(now)
    } else if roll.try_call(@ring, now) {
      call = Message.call(@token.memory(now), @valve.request(now), roll.take_backing())
      @broadcast(call, now)
    }
    :asking(bid) =>
      @broadcast(:request(bid.turn, @valve.request(now), @valve.longer_lease(@ring)), now)
    :watering(_) => @broadcast(@news_of_valve(now), now)
  }
}

fn Controller.news_of_valve(self, now: Time) -> Message {
  :watering(@held_turn(), @lease_end() - now)
}

fn Controller.broadcast(edit self, message: Message, now: Time) {
  if message.is_notice() { @truce.note_notice(now) }
  if message.is_notice() or not @expects_water(now) { @spoke_at = now }
  @actions.push(:broadcast(message))
}

fn Controller.shut_valve(edit self, turn: Turn, now: Time) {
  // If the controller was held up, the valve's own timer has already shut it.
  @actions.push(:valve_shut(turn, min(now, @lease_end())))
  @release(now)
}

fn Controller.pass_token(edit self, turn: Turn, now: Time) {
  lease_end = @lease_end()
  @shut_valve(turn, now)

  // The ring may have gone on without it, and even begun again. So it waits and calls, since a call
  // says how old its turn is, and a token doesn't.
  if now >= lease_end + @ring.margin + @ring.timeout { return }
  next = @held_turn() + 1
  @token.hear_passed(next, now)
  @actions.push(:broadcast(:token(next)))
}

fn Controller.release(edit self, now: Time) {
  if @activity is :asking(bid) { @last_wait_end = bid.wait.until }
  @activity = :waiting
  @actions.push(:broadcast(:release(@valve.release(now))))
}

fn Controller.held_turn(self) -> Turn { @own_turn else panic("watering needs a turn") }

fn Controller.lease_end(self) -> Time { @valve.lease_end else panic("watering needs a lease") }

fn Controller.gossip_to_next(edit self) {
  if not @pauses.has_orders() { return }

  // It doesn't know the other's run, so it gives its own.
  @send_gossip(@gossip_to, @valve.run)
  @gossip_to = (@gossip_to + 1) % @ring.size()
}

// The others pass it on too, in case its sender has died or can't reach its owner.
fn Controller.resend_token(edit self, now: Time) {
  if not @token.is_worth_sending(@ring, now) { return }
  token = Message.token(@token.turn)
  if @sent_token() {
    @broadcast(token, now)
  } else {
    @actions.push(:send(owner(@ring, @token.turn), token))
  }
}

// Whoever hasn't heard that a pause has shut the valve is still waiting out the lease.
fn Controller.resend_short_turn(edit self, now: Time) {
  if now < @short_turn.until and @short_turn.turn == @token.last_watered {
    @actions.push(:broadcast(:shut(@short_turn.turn)))
  }
}

// The ring has moved on, so other blocks are ahead of this one now.
fn Controller.lose_place_in_line(edit self, now: Time) {
  @line.stop_deferring(now)
  match @activity {
    :calling(_) => @activity = :waiting
    :asking(_) => @release(now)
    :waiting | :watering(_) => {}
  }
}
