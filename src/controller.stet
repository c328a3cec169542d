// One block's controller. It's given each message and the time, and says what to do, without using
// the network or a clock itself.
//
// This file has its state, the calls that the server makes, and what's claimed of them. Each of its
// jobs has a part in controller/.
part controller/turns
part controller/calling
part controller/watering
part controller/voting
part controller/pausing
part controller/notice

import ./bid { Bid, Wait }
import ./conduct {
  follows_protocol, forgets_no_order, frees_every_voter, is_paused_in, keeps_watering,
  reports_its_valve,
}
import ./keeper { Keeper, State }
import ./ledger { Ledger }
import ./level { is_pause }
import ./line { Line }
import ./message { Gossip, Memory, Message, Order, Receipt, Turn }
import ./pauses { Pauses }
import ./quorum { has_quorum }
import ./ring { Place, Ring, Span, notice_interval, with_drift }
import ./roll_call { RollCall }
import ./ticket { Ticket, Time, Uptime }
import ./token { Token, owner }
import ./truce { Truce }
import ./valve { Valve }
import ./voter { Voter }

pub type Activity =
  | waiting
  | calling(RollCall)  // The token is overdue, and this block is waiting for its place in line.
  | asking(Bid)
  | watering(Turn)

pub type Action =
  | send(to: Place, message: Message)
  | broadcast(Message)  // to the whole ring, including this controller
  | valve_opened(turn: Turn, at: Time)
  | valve_shut(turn: Turn, at: Time)

pub fn Action.message(self) -> Message? {
  match self {
    :send(_, message) | :broadcast(message) => message
    :valve_opened(_, _) | :valve_shut(_, _) => none
  }
}

pub type Controller {
  pub readonly ring: Ring,
  pub readonly place: Place,
  pub readonly voter: Voter,
  pub readonly valve: Valve,
  pub readonly token: Token,
  pub readonly pauses: Pauses,
  pub readonly keeper: Keeper,
  pub readonly truce: Truce = Truce(),
  pub readonly activity: Activity = :waiting,
  pub readonly actions: List<Action> = [],
  pub readonly last_opened: ProofOnly<Turn> = proof_only(0),  // as it was numbered at the time
  resend_at: Time = 0,
  // for calling
  line: Line = Line(),
  // for watering
  last_wait_end: Time = 0,  // when the wait of its last bid ended, or would have
  own_turn: Turn? = none,   // this block's latest turn to water, as the ring now numbers it
  // for voting
  ledger: Ledger = Ledger(),
  // for pausing
  short_turn: ShortTurn = ShortTurn {},
  resumed_at: Time = 0,
  gossip_to: Place,                   // who is next to be sent its pauses
  // for giving notice
  spoke_at: Time = -notice_interval,  // when rings with other files last heard from it
  speak_at: Time? = none,             // when they next have to
}
  claim @valve.place == @place < @ring.blocks.size
    and @valve.covered_until.size == @ring.blocks.size
    and @pauses.blocks.size == @ring.blocks.size
  claim (@activity is :watering(_)) == (@valve.lease_end is not none)
  claim @last_opened <= @token.last_watered
  claim if @activity is :asking(bid) {
    bid.turn > @last_opened and owner(@ring, bid.turn) == @place
  }
  // A block that knows that it's paused doesn't water, or try to.
  claim if is_paused_in(@pauses, @place) { @activity is :waiting }
  claim every method { @valve.own_lease == old @valve.own_lease }
  // Nothing cuts short the time for which it holds off.
  claim every method { @truce.held_until >= old @truce.held_until }
  claim every pub method except [receive] { @pauses == old @pauses }
  // Any other method has to leave these alone, or else have claims like those that are listed.
  claim every pub method except [tick, receive, receive_from_other_ring, stop] {
    @ring == old @ring
      and @voter == old @voter
      and @valve == old @valve
      and (@actions == old @actions or @actions.is_empty())
  }

// Its clock starts at 0. `run` has to differ from that of every other start, on any controller.
// `saved` is what its state file holds, if it has one, and `own_lease` replaces the ring file's.
pub fn Controller.new(
  take ring: Ring,
  place: Place,
  run: u64,
  saved: State? = none,
  own_lease: Span? = none,
) -> Controller {
  require place < ring.size()
  require if saved is some(state) { state.pauses.blocks.size == ring.size() }

  // A voter that has restarted waits out no longer lease than that.
  require if own_lease is some(lease) { lease <= ring.longest_lease() }

  claim if saved is some(state) { result.pauses == state.pauses }
  claim result.valve.own_lease == own_lease

  start = saved else State { pauses: Pauses(ring), last_watered: 0 }
  voter = Voter(ring, 0)
  valve = Valve(ring, place, run, own_lease)

  // Each starts at a random place, so that no controller goes long without hearing from one.
  gossip_to = Int(run % u64(ring.size()))
  Controller {
    ring,
    place,
    voter,
    valve,
    token: Token(voter.bound_until, start.last_watered),
    pauses: start.pauses,
    keeper: Keeper(saved is not none),
    gossip_to,
  }
}

// Returns what has to be done, in order, since the last call.
pub fn Controller.take_actions(edit self) -> List<Action> { replace(edit @actions, []) }

// Returns what to put in the state file, if a save is due. `end_save` has to be told how it went.
pub fn Controller.begin_save(edit self, now: Uptime) -> State? {
  turn = match @activity {
    :asking(bid) if bid.has_begun_saving() => bid.turn
    else => @token.last_watered
  }

  @keeper.begin_save(@pauses, turn, now)
}

pub fn Controller.end_save(edit self, is_saved: Bool, now: Uptime) {
  @keeper.end_save(@ring, is_saved, now)
  :asking(bid) = edit @activity else return
  if not @keeper.has_yet_to_save(bid.turn) and bid.stop_waiting_for_save(now) { @resend_at = now }
}

// Returns the reply to an order that it has been given by `receive`.
pub fn Controller.receipt(self, order: Order) -> Receipt {
  // It says that a level is saved only if the last save to end succeeded, and had that level.
  claim if result.storage is :saved {
    @keeper.saved is some(state) and state.pauses.level(order.scope) == result.level
  }

  level = @pauses.level(order.scope)
  Receipt {
    command: order.command,
    run: @valve.run,
    level,
    storage: @keeper.storage(order.scope, level),
  }
}

// Returns when `tick` is next needed, unless a message comes first.
pub fn Controller.wake_at(self) -> Time {
  send_at = min(@resend_at, @speak_at else @resend_at)
  match @activity {
    :waiting => if @is_paused() { send_at } else { min(send_at, @call_at()) }
    :calling(_) | :asking(_) => send_at
    :watering(_) => min(send_at, @lease_end())
  }
}

// Does whatever is due.
pub fn Controller.tick(edit self, now: Uptime) {
  claim follows_protocol(old self, self, :nothing, now)
  claim reports_its_valve(old self, self, now)
  claim keeps_watering(old self, self, now)

  if @activity is :watering(ended) and not @valve.is_open(now) { @pass_token(ended, now) }
  @truce.note_lease(@lease_left(now), now)

  if @has_token() and not @is_paused() and @activity is :waiting | :calling(_) {
    @start_asking(@wait_with_token(now), now)
  }

  // If it can't water, the promises that it has would only hold up the others.
  if @activity is :asking(bid) and (now >= bid.gives_up_at(@ring) or @truce.is_held(now)) {
    @release(now)
    @start_calling(now)
  }

  if @waits_in_vain(now) { @token.stop_waiting(now) }
  if @activity is :waiting and not @is_paused() and now >= @call_at() { @start_calling(now) }

  prove reports_its_valve(old self, self, now)
  if now >= @resend_at {
    @resend(now)
    @resend_at = now + @ring.resend_interval()
    if @activity is :asking(bid) and bid.is_waiting(now) {
      @resend_at = min(@resend_at, bid.wait.until)
    }
  }

  prove reports_its_valve(old self, self, now)
  @keep_speaking(now)
}

pub fn Controller.receive(edit self, sender: Place, message: Message, now: Uptime) {
  proved require sender < @ring.size() and message.fits(@ring)

  claim follows_protocol(old self, self, :from_ring(sender, message), now)
  claim reports_its_valve(old self, self, now)
  claim keeps_watering(old self, self, now)

  // While it's holding off, it doesn't open its valve, or promise the pump.
  claim if now < old @truce.held_until {
    (@valve.lease_end is none or @valve.lease_end == old @valve.lease_end)
      and (@voter.promised is none or @voter == old @voter)
  }

  // It promises nothing to a block that it knows is paused.
  claim if message is :request(_, request, _) and is_paused_in(old @pauses, request.place) {
    @voter == old @voter
  }

  // It obeys just the orders and gossip that are for this run, and never goes back to an earlier
  // order.
  claim forgets_no_order(old @pauses, @pauses)
  claim match message {
    :order(order) if order.run == old @valve.run => @pauses.level(order.scope) >= order.level
    :gossip(gossip) if gossip.for_run == old @valve.run => forgets_no_order(gossip.pauses, @pauses)
    else => @pauses == old @pauses
  }

  last_watered = @token.last_watered
  match message {
    :token(turn) => @hear_token(sender, turn, now)
    :request(turn, request, longer_lease) => @hear_request(turn, request, longer_lease, now)
    :promise(request) => @hear_promise(sender, request, now)
    :watering(turn, left) => @hear_watering(sender, turn, left, now)
    :release(release) => @hear_release(release, now)
    :call(memory, call, is_backed) => @hear_call(sender, memory, call, is_backed, now)
    :answer(memory, call) => @hear_answer(sender, memory, call, now)
    :lapsed(turn, request) => @hear_lapsed(turn, request, now)
    :hold(turn) => if turn > @token.last_watered { @defer_to(turn, now) }
    :shut(turn) => @token.hear_lease_over(turn, now)
    :order(order) => if order.run == @valve.run {
      @obey(@pauses.raised(order.scope, order.level), now)
    }
    :gossip(gossip) => @hear_gossip(sender, gossip, now)
    :receipt(_) | :notice | :hello | :present => {}
  }

  @renumber_open_valve(now)
  prove follows_protocol(old self, self, :from_ring(sender, message), now)
  prove reports_its_valve(old self, self, now)

  if @token.last_watered != last_watered { @lose_place_in_line(now) }
  prove reports_its_valve(old self, self, now)
  @tick(now)
}

// The sender has this ring's key but another ring file, as when the grower is partway through
// changing it. Its promises don't count here, but its valve draws on the same pump.
// Returns a reply for the sender, whose address may not be in this ring's file.
pub fn Controller.receive_from_other_ring(edit self, message: Message, now: Uptime) -> Message? {
  claim follows_protocol(old self, self, :from_other_ring(message), now)
  claim reports_its_valve(old self, self, now)
  claim keeps_watering(old self, self, now)

  // That lease and the margin are waited out, even if this clock is 1% fast and that one 1% slow.
  claim if message is :watering(_, left) {
    @voter.promised is none and 99 * (@voter.bound_until - now) >= 101 * (left + @ring.margin)
  }

  // A notice is either told that this ring has the pump, or heeded until the next is due.
  claim if message is :token(_) | :request(_, _, _) | :call(_, _, true) | :watering(_, _) | :notice
      and result is not some(:watering(_, _)) {
    99 * (@truce.held_until - now)
      >= 101 * match message {
        :watering(_, left) => left + @ring.margin
        else => 200 + @ring.timeout
      }
  }

  // What a controller without a quorum sends holds nobody off.
  claim if message is :call(_, _, false) | :answer(_, _) | :hello | :present {
    @truce.held_until == old @truce.held_until and @voter == old @voter
  }

  // A reply is never replied to, so two rings can't keep each other talking.
  claim if result is some(reply) {
    reply is :watering(_, _) | :present and message is not :watering(_, _) | :present
  }

  @truce.hear_other_file(@ring, now)
  if edit @activity is :asking(bid) { bid.extend_wait(@truce.clear_at(@ring, now), now) }

  if message is :watering(_, left) {
    @voter.wait_out(@ring, left, now)
    @hold_off(now + @ring.time_to_outlast(left))
  }

  if message is :watering(_, _) | :present { return none }
  if @truce.has_pump(@ring, now) {
    return :watering(@token.last_watered, @lease_left(now) else 1)
  }

  if message.is_notice() { @hold_off(now + @ring.time_to_hear()) }
  :present
}

// Shuts the valve before the program ends, so that the ring needn't wait out the lease.
pub fn Controller.stop(edit self, now: Uptime) {
  claim follows_protocol(old self, self, :nothing, now)
  claim reports_its_valve(old self, self, now)

  // It gives back every promise, however recently it asked. It won't be there to be reminded.
  claim if old @activity is :asking(_) | :watering(_) {
    any action in @actions {
      action is :broadcast(:release(release)) and frees_every_voter(old @valve, release, now)
    }
  }

  match @activity {
    :waiting | :calling(_) => {}
    :asking(_) => @release(now)
    :watering(turn) => @pass_token(turn, now)
  }
}

// Any message may be lost, so whatever is still true is said again in every interval.
fn Controller.resend(edit self, now: Time) {
  @gossip_to_next()
  @resend_token(now)
  @resend_short_turn(now)
  match edit @activity {
    :waiting => {}
    :calling(roll) => if @line.is_deferring(now) {
      roll.pause(now)
    } else if roll.try_call(@ring, now) {
      call = Message.call(@token.memory(now), @valve.request(now), roll.take_backing())
      @broadcast(call, now)
    }
    :asking(bid) =>
      @broadcast(:request(bid.turn, @valve.request(now), @valve.longer_lease(@ring)), now)
    :watering(_) => @broadcast(@news_of_valve(now), now)
  }
}
