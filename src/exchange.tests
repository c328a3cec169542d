// What one controller says in reply to each message. The ring has several ways to recover from most
// faults, so a simulated one still waters in order if just one of these is broken.
import ./controller { Action, Controller }
import ./examples { ring_of }
import ./keeper { State }
import ./level { Level }
import ./message { Gossip, Memory, Message, Order }
import ./pauses { Pauses, Scope }
import ./ring { Place, Ring }
import ./ticket { Ticket, Time }

// By this time, a controller that started at 0 is free to promise the pump.
const later = 100_000

fn ticket_of(place: Place, time: Time = later) -> Ticket { Ticket { place, run: u64(place), time } }

fn Controller.hear(edit self, sender: Place, message: Message, now: Time = later) -> List<Action> {
  @receive(sender, message, now)
  @take_actions()
}

// Returns the third of five blocks, which has just heard the token go to the second.
fn waiting() -> Controller {
  var controller = Controller(ring_of([7000; 5]), 2, 2)
  _ = controller.hear(0, :token(2))
  controller
}

fn asking() -> Controller {
  var controller = waiting()
  expect controller.hear(1, :token(3)).has(:broadcast(:request(3, ticket_of(2), none)))
  controller
}

// Gives it a quorum's promises, and returns whether its valve is then open.
fn Controller.opens(edit self) -> Bool {
  for voter in 0..3 { _ = @hear(voter, :promise(ticket_of(2))) }
  @valve.is_open(later)
}

// Runs it with a quorum that answers every call, and returns when it first sends such a message.
fn Controller.time_of_first(edit self, from: Time, is_wanted: fn(Message) -> Bool) -> Time {
  for now in from..from + 30_000 by 10 {
    @tick(now)
    var actions = @take_actions()
    while actions.pop() is some(action) {
      :broadcast(message) = action else continue
      if is_wanted(message) { return now }
      :call(memory, call, _) = message else continue
      for voter in 0..3 { actions.extend(@hear(voter, :answer(memory, call), now)) }
    }
  }

  panic("it was never sent")
}

fn is_call(message: Message) -> Bool { message is :call(_, _, _) }

fn is_request(message: Message) -> Bool { message is :request(_, _, _) }

test "a block that's stopped while it asks gives its promises back" {
  var controller = asking()
  stopped_at = later + each(0, 1)
  controller.stop(stopped_at)
  expect controller.take_actions() == [:broadcast(:release(ticket_of(2, stopped_at + 1)))]
}

test "a request gives the block's own lease only if that's longer than in the ring file" {
  lease = each(6999, 7000, 7001)
  var controller = Controller(ring_of([9000, 7000, 7000]), 2, 2, own_lease: lease)
  expect controller.hear(1, :token(3))
    .has(:broadcast(:request(3, ticket_of(2), if lease == 7001 { 7001 } else { none })))
}

test "a block that has just given promises back asks as soon as a request can count" {
  var controller = waiting()
  expect controller.hear(0, :promise(ticket_of(2, 0)))
    == [:send(0, :release(ticket_of(2, later + 1)))]
  expect controller.hear(1, :token(3)).is_empty() and controller.wake_at() == later + 1
  controller.tick(later + 1)
  expect controller.take_actions() == [:broadcast(:request(3, ticket_of(2, later + 1), none))]
}

test "a block that's asking gives way to a block ahead of it, but not to one behind" {
  var controller = waiting()
  asked_at = controller.time_of_first(later, is_request)
  release = Action.broadcast(:release(ticket_of(2, asked_at + 1)))
  expect not controller.hear(3, :request(4, ticket_of(3), none), asked_at).has(release)
  expect controller.hear(1, :request(2, ticket_of(1), none), asked_at).has(release)
}

test "a block that hears that its turn has been used stops asking, and doesn't water" {
  var unaware = asking(), told = asking()
  expect told.hear(3, :watering(4, 1)).has(:broadcast(:release(ticket_of(2, later + 1))))
  expect unaware.opens() and not told.opens()
}

test "only a refusal of its present request makes a block take a turn as used" {
  var controller = asking()
  for stale in [ticket_of(2, later - 1), Ticket { ..ticket_of(2), run: 99 }] {
    _ = controller.hear(0, :lapsed(4, stale))
    expect controller.token.last_watered == 2
  }

  _ = controller.hear(0, :lapsed(4, ticket_of(2)))
  expect controller.token.last_watered == 4
}

test "a block that has promised the pump answers no call, and reminds the holder instead" {
  var controller = waiting()
  memory = Memory { turn: 1, age: 0 }
  call = Message.call(memory, ticket_of(3), false)
  expect controller.hear(3, call) == [:send(3, :answer(memory, ticket_of(3)))]

  promise = Action.send(1, :promise(ticket_of(1)))
  expect controller.hear(1, :request(2, ticket_of(1), none)) == [promise]
  expect controller.hear(3, :request(4, ticket_of(3), none)) == [promise]
  expect controller.hear(3, call) == [promise]
}

test "a request that its own release has overtaken gets no promise, and any other does" {
  var controller = waiting()
  _ = controller.hear(1, :release(ticket_of(1, later + 1)))
  expect controller.hear(1, :request(2, ticket_of(1), none)).is_empty()
  other = each(ticket_of(1, later + 1), Ticket { ..ticket_of(1), run: 99 })
  expect controller.hear(1, :request(2, other, none)) == [:send(1, :promise(other))]
}

test "it calls the ring only once that promise has run out, or been given back" {
  var silent = waiting()
  _ = silent.hear(1, :request(2, ticket_of(1), none))
  var released = copy silent
  released_at = later + each(100, 2000)
  _ = released.hear(1, :release(ticket_of(1, later + 1)), released_at)
  expect silent.time_of_first(later, is_call) == later + 10_510
  expect released.time_of_first(released_at, is_call) == released_at + 200
}

test "a caller or a requester that's out of date is told who is watering, or last did" {
  var controller = waiting()
  _ = controller.hear(1, :watering(2, 7000))
  stale: Message =
    each(:request(1, ticket_of(0), none), :call(Memory { turn: 0, age: 0 }, ticket_of(0), false))
  expect controller.hear(0, stale, later + 1000) == [:send(0, :watering(2, 6000))]

  // The age goes by when that valve opened, and not by when the token came.
  _ = controller.hear(1, :token(3), later + 7000)
  expect controller.hear(0, stale, later + 7000)
    == [:send(0, :answer(Memory { turn: 2, age: 7000 }, ticket_of(0)))]
}

test "a holder says how long it has left" {
  var controller = asking()
  expect controller.opens()
  controller.tick(later + 500)
  expect controller.take_actions() == [:broadcast(:watering(3, 6500))]
}

test "a holder that hears of a forgotten turn still hands the token to the next block" {
  var controller = asking()
  expect controller.opens()
  _ = controller.hear(4, :call(Memory { turn: 50, age: 0 }, ticket_of(4), false))
  controller.tick(later + 7000)
  expect controller.take_actions().has(:broadcast(:token(54)))
}

test "a holder that was held up hands the token on, unless the ring may have gone on" {
  var controller = asking()
  expect controller.opens()
  late_by = each(2999, 3000)
  controller.tick(later + 7000 + late_by)
  expect controller.take_actions().has(:broadcast(:token(4))) == (late_by == 2999)
}

test "a block doesn't ask while a backed block ahead has its timeout, even on a late answer" {
  var controller = waiting(), undisturbed = waiting()
  due = undisturbed.time_of_first(later, is_request)
  last_call = controller.time_of_first(later, message => {
    message is :call(_, call, _) and call.time == due
  })

  memory = Memory { turn: 1, age: 0 }
  _ = controller.hear(1, :call(memory, ticket_of(1), true), last_call)
  for voter in 0..3 {
    _ = controller.hear(voter, :answer(memory, ticket_of(2, due)), last_call)
  }

  // The pause is a gap in its roll call, which can cost it one more timeout.
  expect 1000 <= controller.time_of_first(last_call, is_request) - last_call <= 2000
}

test "a caller is told to hold back while a block ahead of it keeps calling with a quorum" {
  var controller = waiting()
  memory = Memory { turn: 1, age: 0 }
  _ = controller.hear(3, :call(memory, ticket_of(3), true))
  behind = Message.call(memory, ticket_of(4), true)
  expect controller.hear(4, behind) == [:send(4, :hold(4))]
  expect controller.hear(1, :call(memory, ticket_of(1), false))
    == [:send(1, :answer(memory, ticket_of(1)))]
  expect controller.hear(4, behind, later + 499).has(:send(4, :hold(4)))
  expect controller.hear(4, behind, later + 500)
    .has(:send(4, :answer(Memory { turn: 1, age: 500 }, ticket_of(4))))
}

test "a block that's told to hold back does, unless that turn is over or isn't ahead of its own" {
  var controller = waiting()
  turn = each(1, 2, 3)
  _ = controller.hear(0, :hold(turn))
  expect controller.time_of_first(later, is_call) == later + if turn == 2 { 1000 } else { 200 }
}

test "it stops holding back for a block ahead once that block has watered" {
  var controller = Controller(ring_of([7000; 5]), 2, 2)
  _ = controller.hear(0, :call(Memory { turn: 0, age: 0 }, ticket_of(0), true))
  _ = controller.hear(0, :token(2))
  expect controller.time_of_first(later, is_call) == later + 200
}

const foreign_call: Message = :call(Memory { turn: 0, age: 0 }, ticket_of(9), false)

test "another ring is told of an open valve, until a timeout after it has shut" {
  var controller = waiting()
  expect controller.receive_from_other_ring(foreign_call, later) == :present
  _ = controller.hear(1, :watering(2, 7000))
  expect controller.receive_from_other_ring(foreign_call, later + 500) == :watering(2, 6500)

  // The holder is stopped early.
  _ = controller.hear(1, :token(3), later + 600)
  expect controller.receive_from_other_ring(foreign_call, later + 1599) == :watering(2, 1)
  expect controller.receive_from_other_ring(foreign_call, later + 1600) == :present
}

test "a block that's told of another ring's open valve doesn't water, and gives its promises back" {
  var controller = asking()
  for voter in 0..2 { _ = controller.hear(voter, :promise(ticket_of(2))) }
  expect controller.receive_from_other_ring(:watering(9, 1), later) is none
  expect controller.hear(2, :promise(ticket_of(2)))
    .has(:broadcast(:release(ticket_of(2, later + 1))))
  expect controller.valve.lease_end is none and controller.activity is :calling(_)
}

test "a block that hears that another ring is about to water answers no call and promises nothing" {
  var controller = waiting()
  _ = controller.receive_from_other_ring(:notice, later)
  now = later + each(1236, 1237)
  is_free = now == later + 1237
  call = Message.call(Memory { turn: 1, age: 0 }, ticket_of(3), false)
  expect controller.hear(3, call, now).any(action => action is :send(3, :answer(_, _))) == is_free
  expect controller.hear(1, :request(2, ticket_of(1), none), now)
      .has(:send(1, :promise(ticket_of(1))))
    == is_free
}

test "however long its timeout, a holder speaks five times a second" {
  var controller = Controller(Ring { ..ring_of([7000; 5]), timeout: 10_000 }, 2, 2)
  _ = controller.hear(1, :token(3))
  expect controller.opens()
  for elapsed in 200..7000 by 200 {
    _ = controller.take_actions()
    expect controller.wake_at() == later + elapsed
    controller.tick(later + elapsed)
    expect controller.take_actions() == [:broadcast(:watering(3, 7000 - elapsed))]
  }
}

test "the block that's first in line says hello a timeout before it asks" {
  var controller = waiting()
  expect controller.hear(0, :answer(Memory { turn: 2, age: 0 }, ticket_of(2)))
    == [:broadcast(:hello)]
  expect controller.time_of_first(later, is_request) == later + 1000
}

test "a block that has nearly waited its turn goes on saying hello while it holds back" {
  var controller = waiting()
  paused_at = controller.time_of_first(later, message => {
    message is :call(_, call, _) and call.time == later + 1200
  })

  _ = controller.hear(0, :hold(2), paused_at)
  for elapsed in 200..1000 by 200 {
    expect controller.time_of_first(paused_at + elapsed - 200, message => message is :hello)
      == paused_at + elapsed
  }
}

// Gives it a quorum's promises for each request from this one on, and returns when its valve opens.
fn Controller.time_of_opening(edit self, asked_at: Time) -> Time {
  for voter in 0..3 { _ = @hear(voter, :promise(ticket_of(2, asked_at)), asked_at) }
  if @valve.is_open(asked_at) { return asked_at }
  expect @activity is :asking(_)
  now = @wake_at()
  @tick(now)
  expect @take_actions() == [:broadcast(:request(3, ticket_of(2, now), none))]
  @time_of_opening(now)
}

test "a block that hears of another ring file before it opens first gives a timeout's notice" {
  var controller = waiting()
  _ = controller.hear(0, :answer(Memory { turn: 2, age: 0 }, ticket_of(2)))
  (hears_early, hears_late) = each((false, false), (true, false), (false, true))
  if hears_early { _ = controller.receive_from_other_ring(:present, later) }
  asked_at = controller.time_of_first(later, is_request)
  if hears_late { _ = controller.receive_from_other_ring(:present, asked_at) }

  // It said hello at first, and its first backed call came 400 ms later.
  expect controller.time_of_opening(asked_at)
    == later + if hears_early or hears_late { 1411 } else { 1011 }
}

test "a block that has just started waits a timeout on a relayed token, but keeps its turn" {
  var controller = Controller(ring_of([7000; 5]), 2, 2)
  (sender, heard_at, delay) = each((4, 999, 1011), (4, 1000, 0), (1, 999, 0))
  _ = controller.hear(sender, :token(3), heard_at)
  expect controller.time_of_opening(heard_at) == heard_at + delay
}

test "so does one that has held off, but only until it has watered" {
  var controller = waiting()
  _ = controller.receive_from_other_ring(:notice, later)
  _ = controller.hear(1, :token(3), later + 2000)
  expect controller.time_of_opening(later + 2000) == later + 3011

  controller.tick(later + 20_000)
  _ = controller.hear(1, :token(8), later + 30_000)
  expect controller.time_of_opening(later + 30_000) == later + 30_000
}

test "a block that gave way during its notice waits out the rest, even if it's handed the token" {
  var controller = waiting()
  _ = controller.hear(0, :answer(Memory { turn: 2, age: 0 }, ticket_of(2)))
  _ = controller.receive_from_other_ring(:present, later)
  asked_at = controller.time_of_first(later, is_request)
  _ = controller.hear(1, :watering(7, 100), asked_at)
  _ = controller.hear(1, :token(8), asked_at + 100)
  expect controller.activity is :asking(bid) and bid.turn == 8 and bid.wait.until == later + 1411
}

fn order_of(scope: Scope, level: Level, run: u64 = 2) -> Message {
  :order(Order { command: 7, run, scope, level })
}

test "a paused block's calls and requests get no answer, and those of the others do" {
  var controller = waiting()
  _ = controller.hear(0, order_of(:block(1), 1))
  place = each(1, 3)
  call = Message.call(Memory { turn: 1, age: 0 }, ticket_of(place), true)
  expect controller.hear(place, call).is_empty() == (place == 1)
  expect controller.hear(place, :request(place + 1, ticket_of(place), none)).is_empty()
    == (place == 1)
}

test "a block that's paused while it asks gives its promises back, and doesn't water" {
  var controller = asking()
  expect controller.hear(0, order_of(each(Scope.ring, :block(2)), 1))
    == [:broadcast(:release(ticket_of(2, later + 1)))]
  expect not controller.opens()
}

test "an order for another run of the controller isn't obeyed" {
  var controller = asking()
  _ = controller.hear(0, order_of(:ring, 1, run: 99))
  expect controller.opens()
}

test "a block that was handed the token during a pause gives a timeout's notice once it's resumed" {
  var controller = waiting()
  _ = controller.hear(0, order_of(:ring, 1))
  _ = controller.hear(1, :token(3))
  _ = controller.hear(0, order_of(:ring, 2))
  expect controller.activity is :asking(bid) and bid.turn == 3 and not controller.opens()
}

test "gossip is obeyed only by the run that it's for, and answered only if the two then differ" {
  var controller = waiting()
  none_yet = copy controller.pauses
  gossip = Gossip { from_run: 4, for_run: 99, pauses: Pauses { ..none_yet, ring: 2 } }
  expect controller.hear(4, :gossip(gossip))
    == [:send(4, :gossip(Gossip { from_run: 2, for_run: 4, pauses: none_yet }))]
  expect controller.hear(4, :gossip(Gossip { ..gossip, for_run: 2 })).is_empty()
  expect controller.pauses == gossip.pauses
}

test "a block that has to wait before it opens keeps its promises past a timeout only with a quorum" {
  var controller = waiting()
  _ = controller.receive_from_other_ring(:notice, later - 2000)
  _ = controller.hear(1, :token(3))
  voters = each(2, 3)
  for voter in 0..voters { _ = controller.hear(voter, :promise(ticket_of(2))) }
  expect controller.time_of_first(later, message => message is :release(_))
    == later + if voters == 3 { 2020 } else { 1000 }
}

test "a backed call is passed on once, to the unpaused blocks that its caller would skip" {
  var controller = waiting()
  _ = controller.hear(0, order_of(:block(3), 1))
  call = Message.call(Memory { turn: 1, age: 0 }, ticket_of(4), true)
  answer = Action.send(4, :answer(Memory { turn: 1, age: 0 }, ticket_of(4)))
  var relayed_to = copy controller
  expect controller.hear(4, call) == [:send(1, call), :send(2, call), answer]
  expect controller.hear(4, call) == [answer] and relayed_to.hear(0, call) == [answer]
}

test "a call that knows of an open valve shows that it has shut, if it's backed or the voter is free" {
  var controller = waiting()
  (turn, is_backed, is_bound) = (each(1, 2), each(false, true), each(false, true))
  if is_bound { _ = controller.hear(1, :request(2, ticket_of(1), none)) }
  _ = controller.hear(1, :watering(2, 7000))
  _ = controller.hear(3, :call(Memory { turn, age: 0 }, ticket_of(3), is_backed))
  expect (controller.token.time_left(later) is none) == (turn == 2 and (is_backed or not is_bound))
}

test "a new controller calls at once if the paused make a quorum, until it hears of an open valve" {
  blocks: List<Level> = [1, 0, 0, 1, each(1, 2)]
  saved = State { pauses: Pauses { ring: 0, blocks }, last_watered: 2 }
  var controller = Controller(ring_of([7000; 5]), 2, 2, saved)
  for now in [0, 200] { controller.tick(now) }
  expect (controller.activity is :calling(_)) == (blocks[4] == 1)
  _ = controller.hear(1, :watering(2, 7000), 300)
  expect controller.activity is :waiting
}
