// What one call of a controller may do, for the claims in controller.stet. Nothing here runs in the
// program.
import ./controller { Action, Controller }
import ./message { Message }
import ./pauses { Pauses }
import ./ring { Place }
import ./ticket { Ticket, Uptime }
import ./token { owner }
import ./valve { Valve }
import ./voter { Voter }

spec fn count_reports(actions: [Action]) -> Int {
  actions.count(action => action is :valve_opened(_, _) | :valve_shut(_, _))
}

// The valve opens or shuts exactly when the controller reports that it does. It opens for one
// lease, in a turn that's this block's and later than any that it has had.
pub spec fn reports_its_valve(before: Controller, after: Controller, now: Uptime) -> Bool {
  was = before.valve.lease_end
  end = after.valve.lease_end
  opens = was is none and end is not none
  (was is none or end is none or end == was)
    and (opens or after.last_opened == before.last_opened)
    and before.actions.is_prefix_of(after.actions)
    and count_reports(after.actions)
      == count_reports(before.actions) + if end == was { 0 } else { 1 }
    and every i in before.actions.size..after.actions.size {
      match after.actions[i] {
        :valve_opened(turn, at) => opens
          and at == now
          and end is some(time)
          and time == now + (before.valve.own_lease else before.ring.blocks[before.place].lease)
          and owner(before.ring, turn) == before.place
          and before.last_opened < turn == after.last_opened
        :valve_shut(_, at) => end is none and was is some(time) and at == min(now, time)
        :send(_, _) | :broadcast(_) => true
      }
    }
}

// An open valve stays open for its whole lease, unless its block is paused.
pub spec fn keeps_watering(before: Controller, after: Controller, now: Uptime) -> Bool {
  if before.valve.lease_end is some(end)
      and now < end
      and not is_paused_in(after.pauses, after.place) {
    after.valve.lease_end == end
  }
}

pub spec fn is_paused_in(pauses: Pauses, place: Place) -> Bool {
  pauses.ring % 2 == 1 or (pauses.blocks.get(place) is some(level) and level % 2 == 1)
}

pub spec fn forgets_no_order(before: Pauses, after: Pauses) -> Bool {
  after.ring >= before.ring and every place, level in before.blocks {
    after.blocks.get(place) is some(later) and later >= level
  }
}

// What a controller is given, besides the time.
pub type Input = nothing | from_ring(sender: Place, message: Message) | from_other_ring(Message)

// The voter and the valve change only by their own methods, given just what was heard and the time.
// Each request, promise and release that's sent comes from them. So a call is a few of the steps
// that safety.stet allows.
pub spec fn follows_protocol(
  before: Controller,
  after: Controller,
  input: Input,
  now: Uptime,
) -> Bool {
  voter = voter_after(before, input, now)
  told = valve_told(before, input)
  valve = valve_after(before, input, now)
  released = valve_released(before, now)
  after.ring == before.ring
    and (after.voter == before.voter or after.voter == voter)
    and (after.valve == before.valve
      or after.valve == told
      or after.valve == valve
      or after.valve == released)
    and every action in after.actions {
      before.actions.has(action) or match action.message() {
        some(:request(_, request, longer_lease)) => request == before.valve.request(now)
          and longer_lease == before.valve.longer_lease(before.ring)
        some(:release(release)) =>
          release == before.valve.request(released.released_before) and after.valve == released
        // It's either a reminder of the latest promise, or one that the voter has just made.
        some(:promise(request)) => before.voter.promised == request
          or (granted(before, input, now) == request and after.voter == voter)
        else => true
      }
    }
}

// Whoever has promised the pump for any request that this valve has made is free on hearing this.
pub spec fn frees_every_voter(valve: Valve, release: Ticket, now: Uptime) -> Bool {
  every voter: Voter, asked_at: Size, heard_at: Size {
    if asked_at <= now and voter.promised == valve.request(asked_at) {
      is_freed(voter, release, heard_at)
    }
  }
}

fn is_freed(voter: Voter, release: Ticket, now: Size) -> Bool {
  claim never panics

  var told = voter
  told.hear_release(release, now)
  not told.is_bound(now)
}

// Returns the voter as it would be, if it were told of the input.
pub fn voter_after(controller: Controller, input: Input, now: Uptime) -> Voter {
  claim never panics

  ring = controller.ring
  var voter = controller.voter
  match input {
    :from_ring(_, :request(_, request, longer_lease)) if request.place < ring.size() =>
      _ = voter.promise(ring, request, now, longer_lease)
    :from_ring(_, :release(release)) => voter.hear_release(release, now)
    :from_other_ring(:watering(_, left)) => voter.wait_out(ring, left, now)
    else => {}
  }

  voter
}

// Returns the request, if the input is one that the voter would promise the pump for.
fn granted(controller: Controller, input: Input, now: Uptime) -> Ticket? {
  claim never panics

  :from_ring(_, :request(_, request, longer_lease)) = input else return none
  ring = controller.ring
  var voter = controller.voter
  if request.place < ring.size() and voter.promise(ring, request, now, longer_lease) {
    request
  } else {
    none
  }
}

// Returns the valve as it would be, if it were told of the input.
pub fn valve_told(controller: Controller, input: Input) -> Valve {
  claim never panics

  ring = controller.ring
  var valve = copy controller.valve
  if input is :from_ring(sender, :promise(request)) and sender < ring.size() {
    valve.hear_promise(ring, sender, request)
  }

  valve
}

// Returns the valve as it would be, if it were told of the input and then tried to open.
pub fn valve_after(controller: Controller, input: Input, now: Uptime) -> Valve {
  claim never panics

  ring = controller.ring
  var valve = copy controller.valve
  if input is :from_ring(sender, :promise(request)) and sender < ring.size() {
    valve.hear_promise(ring, sender, request)
    _ = valve.try_open(ring, now)
  }

  valve
}

pub fn valve_released(controller: Controller, now: Uptime) -> Valve {
  claim never panics

  var valve = copy controller.valve
  _ = valve.release(now)
  valve
}
