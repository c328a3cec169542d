// The bytes of each message, as PROTOCOL.md lays them out, for the claims in wire.stet. Nothing
// here runs in the program.
import ./level { Level }
import ./message { Gossip, Memory, Message, Order, Receipt }
import ./ticket { Ticket }
import ./wire { Envelope }

pub spec fn envelope_bytes(envelope: Envelope) -> List<u8> {
  [1]
    + big_endian_bytes(envelope.fingerprint, 8)
    + [u8(envelope.sender)]
    + message_bytes(envelope.message)
}

pub spec fn message_bytes(message: Message) -> List<u8> {
  match message {
    :token(turn) => [1] + count_bytes(turn)
    :request(turn, request, none) => [2] + count_bytes(turn) + ticket_bytes(request)
    :request(turn, request, some(lease)) =>
      [17] + count_bytes(turn) + ticket_bytes(request) + big_endian_bytes(lease, 4)
    :promise(request) => [3] + ticket_bytes(request)
    :watering(turn, left) => [4] + count_bytes(turn) + big_endian_bytes(left, 4)
    :release(release) => [5] + ticket_bytes(release)
    :call(memory, call, is_backed) =>
      [6] + memory_bytes(memory) + ticket_bytes(call) + [if is_backed { 1 } else { 0 }]
    :answer(memory, call) => [7] + memory_bytes(memory) + ticket_bytes(call)
    :lapsed(turn, request) => [8] + count_bytes(turn) + ticket_bytes(request)
    :hold(turn) => [9] + count_bytes(turn)
    :notice => [10]
    :hello => [11]
    :present => [12]
    :shut(turn) => [13] + count_bytes(turn)
    :order(order) => [14] + order_bytes(order)
    :gossip(gossip) => [15] + gossip_bytes(gossip)
    :receipt(receipt) => [16] + receipt_bytes(receipt)
  }
}

pub spec fn count_bytes(count: Int) -> List<u8> { big_endian_bytes(count, 8) }

pub spec fn ticket_bytes(ticket: Ticket) -> List<u8> {
  [u8(ticket.place)] + big_endian_bytes(ticket.run, 8) + count_bytes(ticket.time)
}

pub spec fn memory_bytes(memory: Memory) -> List<u8> {
  count_bytes(memory.turn) + count_bytes(memory.age)
}

pub spec fn order_bytes(order: Order) -> List<u8> {
  big_endian_bytes(order.command, 8)
    + big_endian_bytes(order.run, 8)
    + big_endian_bytes(if order.scope is :block(place) { place + 1 } else { 0 }, 2)
    + count_bytes(order.level)
}

pub spec fn gossip_bytes(gossip: Gossip) -> List<u8> {
  big_endian_bytes(gossip.from_run, 8)
    + big_endian_bytes(gossip.for_run, 8)
    + count_bytes(gossip.pauses.ring)
    + levels_bytes(gossip.pauses.blocks)
}

pub spec fn levels_bytes(levels: [Level]) -> List<u8> {
  claim result.size == 8 * levels.size

  first = levels.first() else return []
  count_bytes(first) + levels_bytes(levels[1..])
}

pub spec fn receipt_bytes(receipt: Receipt) -> List<u8> {
  storage: u8 = match receipt.storage {
    :no_file => 0
    :unsaved => 1
    :saved => 2
  }

  big_endian_bytes(receipt.command, 8)
    + big_endian_bytes(receipt.run, 8)
    + count_bytes(receipt.level)
    + [storage]
}
