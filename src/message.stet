// What controllers say to each other, and to the grower's command.
import ./level { Level }
import ./pauses { Pauses, Scope }
import ./ring { Ring, Span }
import ./ticket { Ticket }

// Turns are numbered from 1, and go around the ring, so each belongs to just one block.
pub type Turn = Size

// The latest turn that a controller knows to have watered, and how long ago it opened, at least.
pub data Memory { turn: Turn, age: Size }

pub data Order {
  command: u64,  // drawn at random each time that the grower gives an order
  // The controller's run. No other obeys it, so a recording is no use once that run has ended.
  run: u64,
  scope: Scope,
  level: Level,
}

pub type Storage = no_file | unsaved | saved

// A controller's reply to an order: the level that it's now obeying, and whether that's saved.
pub data Receipt { command: u64, run: u64, level: Level, storage: Storage }

// All the orders that the sender knows of. As with an order, only the run that it's for obeys it.
// Whoever knows otherwise replies with its own, so three of these bring two controllers to agree.
pub data Gossip { from_run: u64, for_run: u64, pauses: Pauses }

pub type Message =
  | token(Turn)  // The turn before this one is over, and its valve is shut.
  // The turn's owner asks for the pump. It gives its lease if that's longer than in the ring file.
  | request(turn: Turn, ticket: Ticket, longer_lease: Span?)
  | promise(Ticket)                   // The sender has promised the pump for this request.
  | watering(turn: Turn, left: Span)  // The turn's valve is open, for this much longer.
  | release(Ticket)                   // The sender's valve is shut, and it gives its promises back.
  // The sender has heard of no valve since this one, and asks who could promise it the pump.
  // It's backed if a quorum has answered it since its last call.
  | call(memory: Memory, ticket: Ticket, is_backed: Bool)
  // The sender could promise the caller the pump, or else it knows of a later turn.
  | answer(memory: Memory, ticket: Ticket)
  // The request is refused, because this turn's promise was never given back.
  | lapsed(Turn, Ticket)
  // The caller has to hold back, because this earlier turn's owner has a quorum.
  | hold(Turn)
  | shut(Turn)    // A pause has shut this turn's valve.
  | order(Order)  // from the grower's command
  | gossip(Gossip)
  | receipt(Receipt)
  // The rest are for controllers with another ring file.
  | notice   // The sender's ring is about to water.
  | hello    // The sender may ask for the pump in a timeout, if it gets a quorum.
  | present  // The sender has another ring file than the message that it's replying to.

// Returns whether the message shows that the sender's ring is watering, or is about to. A ring that
// has no quorum sends none of these, once its last token has gone unanswered.
pub fn Message.is_notice(self) -> Bool {
  match self {
    :token(_) | :request(_, _, _) | :watering(_, _) | :notice => true
    :call(_, _, is_backed) => is_backed
    :promise(_) | :release(_) | :answer(_, _) | :lapsed(_, _) | :hold(_) | :hello | :present =>
      false
    :shut(_) | :order(_) | :gossip(_) | :receipt(_) => false
  }
}

// No ring gets this far, and they leave room to keep counting.
const max_turn = 1 << 53
const max_age = 1 << 53

// Returns whether a controller of this ring could have sent the message.
pub fn Message.fits(self, ring: Ring) -> Bool {
  match self {
    :token(turn) | :watering(turn, _) | :hold(turn) | :shut(turn) => turn <= max_turn
    :request(_, _, some(lease)) if lease > ring.longest_lease() => false
    :request(turn, request, _) | :lapsed(turn, request) =>
      turn <= max_turn and request.place < ring.size()
    :call(memory, call, _) | :answer(memory, call) =>
      memory.turn <= max_turn and memory.age <= max_age and call.place < ring.size()
    :promise(ticket) | :release(ticket) => ticket.place < ring.size()
    :order(order) => if order.scope is :block(place) { place < ring.size() } else { true }
    :gossip(gossip) => gossip.pauses.blocks.size == ring.size()
    :receipt(_) | :notice | :hello | :present => true
  }
}
