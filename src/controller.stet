// One block's controller. It's given each message and the time, and says what to do, without using
// the network or a clock itself.
import ./message { Message, Turn }
import ./ring { Place, Ring }
import ./ticket { Ticket, Time }
import ./token { Token, owner }
import ./valve { Valve }
import ./voter { Voter }

pub type Activity = waiting | asking(Turn) | watering(Turn)

pub type Action =
  | send(to: Place, message: Message)
  | broadcast(Message)  // to the whole ring, including this controller
  | valve_opened(turn: Turn, at: Time)
  | valve_shut(turn: Turn, at: Time)

pub type Controller {
  pub readonly ring: Ring,
  pub readonly place: Place,
  pub readonly voter: Voter,
  pub readonly valve: Valve,
  pub readonly token: Token,
  pub readonly activity: Activity = :waiting,
  resend_at: Time = 0,
  actions: List<Action> = [],
}

// Its clock starts at 0. `run` has to differ from that of every other start, on any controller.
pub fn Controller.new(take ring: Ring, place: Place, run: u64) -> Controller {
  voter = Voter(ring, 0)
  valve = Valve(ring, place, run)
  Controller { ring, place, voter, valve, token: Token(voter.bound_until) }
}

// Returns what has to be done, in order, since the last call.
pub fn Controller.take_actions(edit self) -> List<Action> { replace(edit @actions, []) }

// Returns when `tick` is next needed, unless a message comes first.
pub fn Controller.wake_at(self) -> Time {
  match @activity {
    :waiting => min(@resend_at, @token.next_claim(@ring, @place).1)
    :asking(_) => @resend_at
    :watering(_) => min(@resend_at, @lease_end())
  }
}

// Does whatever is due.
pub fn Controller.tick(edit self, now: Time) {
  if @activity is :watering(ended) and not @valve.is_open(now) { @pass_token(ended, now) }

  (turn, due) = @token.next_claim(@ring, @place)
  if @activity is :waiting and now >= due and @token.hear_claim(@ring, turn, 0, now) {
    @activity = :asking(turn)
    @resend_at = now
  }

  if now >= @resend_at {
    @resend(now)
    @resend_at = now + @ring.resend_interval()
  }
}

pub fn Controller.receive(edit self, sender: Place, message: Message, now: Time) {
  match message {
    :token(turn) => @token.hear_passed(turn, now)
    :request(turn, request) => @hear_request(turn, request, now)
    :promise(request) => @hear_promise(sender, request, now)
    :watering(turn, left) => @token.hear_watering(@ring, turn, left, now)
    :release(release) => @voter.hear_release(release, now)
  }

  // The ring has moved on, so give way before the promises to this controller hold it up.
  if @activity is :asking(turn) and not (@token.turn == turn and @token.stage is :claimed) {
    @release(now)
  }

  @tick(now)
}

// The sender has this ring's key but another ring file, as when the grower is partway through
// changing it. Its promises don't count here, but its valve draws on the same pump.
pub fn Controller.receive_from_other_ring(edit self, message: Message, now: Time) {
  if message is :watering(_, left) { @voter.wait_out(@ring, left, now) }
}

// Shuts the valve before the program ends, so that the ring needn't wait out the lease.
pub fn Controller.stop(edit self, now: Time) {
  match @activity {
    :waiting => {}
    :asking(_) => @release(now)
    :watering(turn) => @pass_token(turn, now)
  }
}

fn Controller.hear_request(edit self, turn: Turn, request: Ticket, now: Time) {
  if not @token.hear_claim(@ring, turn, @voter.bound_until, now) {
    // The requester may be out of the holder's reach, so tell it that the pump is in use.
    if @token.time_left(now) is some(left) {
      @actions.push(:send(request.place, :watering(@token.turn, left)))
    }
  } else if @voter.promise(@ring, request, now) {
    @actions.push(:send(request.place, :promise(request)))
  } else if @voter.promised is some(earlier) {
    // The release may have been lost. A controller answers an unwanted promise with another.
    @actions.push(:send(earlier.place, :promise(earlier)))
  }
}

fn Controller.hear_promise(edit self, voter: Place, request: Ticket, now: Time) {
  match @activity {
    :waiting => if request.run == @valve.run {
      @actions.push(:send(voter, :release(@valve.release(now))))
    }
    :asking(turn) => {
      @valve.hear_promise(@ring, voter, request)
      if @valve.try_open(@ring, now) {
        @activity = :watering(turn)
        @token.hear_watering(@ring, turn, @ring.blocks[@place].lease, now)
        @actions.push(:valve_opened(turn, now))
        @resend_at = now
      }
    }
    :watering(_) => {}
  }
}

fn Controller.resend(edit self, now: Time) {
  match @activity {
    :waiting => if @token.stage is :passed {
      // The others pass it on too, in case its sender has died or can't reach its owner.
      token = Message.token(@token.turn)
      is_sender = owner(@ring, @token.turn - 1) == @place
      @actions.push(
        if is_sender { :broadcast(token) } else { :send(owner(@ring, @token.turn), token) }
      )
    }
    :asking(turn) => @actions.push(:broadcast(:request(turn, @valve.request(now))))
    :watering(turn) => @actions.push(:broadcast(:watering(turn, @lease_end() - now)))
  }
}

fn Controller.pass_token(edit self, turn: Turn, now: Time) {
  // If the controller was held up, the valve's own timer has already shut it.
  @actions.push(:valve_shut(turn, min(now, @lease_end())))
  @release(now)
  @token.hear_passed(turn + 1, now)
  @actions.push(:broadcast(:token(turn + 1)))
}

fn Controller.release(edit self, now: Time) {
  @activity = :waiting
  @actions.push(:broadcast(:release(@valve.release(now))))
}

fn Controller.lease_end(self) -> Time { @valve.lease_end else panic("watering needs a lease") }
