// A message as a signed datagram. PROTOCOL.md has the layout.
import cursor
import sha256
import ./layout {
  count_bytes, envelope_bytes, gossip_bytes, levels_bytes, memory_bytes, order_bytes, receipt_bytes,
  ticket_bytes,
}
import ./level { Level }
import ./message { Gossip, Memory, Message, Order, Receipt, Storage }
import ./pauses { Levels, Pauses, Scope }
import ./ring { Place, Span, max_blocks }
import ./ticket { Ticket }

const version: u8 = 1
const signature_size = 32

table Kind     | code: u8 {
  token        | 1
  request      | 2
  promise      | 3
  watering     | 4
  release      | 5
  call         | 6
  answer       | 7
  lapsed       | 8
  hold         | 9
  notice       | 10
  hello        | 11
  present      | 12
  shut         | 13
  order        | 14
  gossip       | 15
  receipt      | 16
  long_request | 17
}

pub data Envelope {
  fingerprint: u64,  // of the sender's ring file
  sender: Place,
  message: Message,
}

pub type Rejection = bad_signature | malformed

// The datagram of any receipt is this long.
pub const receipt_size: Int =
  sealed_size(:receipt(Receipt { command: 0, run: 0, level: 0, storage: :saved }))

// No message is longer than the gossip of the largest ring.
const longest_message: Message = :gossip(Gossip {
  from_run: 0,
  for_run: 0,
  pauses: Pauses { ring: 0, blocks: List.filled(max_blocks, 0) },
})

// A controller drops any longer datagram unread, and doesn't count it as ignored.
pub const max_datagram_size: Int = sealed_size(longest_message).round_up(100)

fn sealed_size(message: Message) -> Int {
  encode(Envelope { fingerprint: 0, sender: 0, message }).size + signature_size
}

pub fn seal(key: [u8], envelope: Envelope) -> List<u8> {
  require key.size > 0
  claim never panics

  var bytes = encode(envelope)
  bytes.extend(sha256.hmac(key, bytes).to_send())
  bytes
}

pub fn open(key: [u8], datagram: [u8]) -> Envelope fails Rejection {
  // Anyone can send a datagram.
  claim never panics

  // Nothing is accepted unless it's signed with the ring's key.
  claim if succeeds {
    size = datagram.size - signature_size
    size >= 0 and sha256.verify(key, datagram[..size], datagram[size..])
  }

  size = datagram.size - signature_size
  if size < 0 or not sha256.verify(key, datagram[..size], datagram[size..]) { fail :bad_signature }
  decode(datagram[..size]) catch _ { fail :malformed }
}

// The safety proof takes it that a message arrives as it was sent.
pub proof fn reads_back(key: [u8], envelope: Envelope) {
  require key.size > 0
  claim open(key, seal(key, envelope)) == envelope
}

fn encode(envelope: Envelope) -> List<u8> {
  claim result == envelope_bytes(envelope)

  var bytes: List<u8> = [version]
  bytes.put_be64(envelope.fingerprint)
  bytes.push(u8(envelope.sender))
  match envelope.message {
    :token(turn) => {
      bytes.push(Kind.token.code)
      bytes.put_be64(u64(turn))
    }
    :request(turn, request, none) => {
      bytes.push(Kind.request.code)
      bytes.put_be64(u64(turn))
      put_ticket(edit bytes, request)
    }
    :request(turn, request, some(lease)) => {
      bytes.push(Kind.long_request.code)
      bytes.put_be64(u64(turn))
      put_ticket(edit bytes, request)
      bytes.put_be32(u32(lease))
    }
    :promise(request) => {
      bytes.push(Kind.promise.code)
      put_ticket(edit bytes, request)
    }
    :watering(turn, left) => {
      bytes.push(Kind.watering.code)
      bytes.put_be64(u64(turn))
      bytes.put_be32(u32(left))
    }
    :release(release) => {
      bytes.push(Kind.release.code)
      put_ticket(edit bytes, release)
    }
    :call(memory, call, is_backed) => {
      bytes.push(Kind.call.code)
      put_memory(edit bytes, memory)
      put_ticket(edit bytes, call)
      bytes.push(if is_backed { 1 } else { 0 })
    }
    :answer(memory, call) => {
      bytes.push(Kind.answer.code)
      put_memory(edit bytes, memory)
      put_ticket(edit bytes, call)
    }
    :lapsed(turn, request) => {
      bytes.push(Kind.lapsed.code)
      bytes.put_be64(u64(turn))
      put_ticket(edit bytes, request)
    }
    :hold(turn) => {
      bytes.push(Kind.hold.code)
      bytes.put_be64(u64(turn))
    }
    :notice => bytes.push(Kind.notice.code)
    :hello => bytes.push(Kind.hello.code)
    :present => bytes.push(Kind.present.code)
    :shut(turn) => {
      bytes.push(Kind.shut.code)
      bytes.put_be64(u64(turn))
    }
    :order(order) => {
      bytes.push(Kind.order.code)
      put_order(edit bytes, order)
    }
    :gossip(gossip) => {
      bytes.push(Kind.gossip.code)
      put_gossip(edit bytes, gossip)
    }
    :receipt(receipt) => {
      bytes.push(Kind.receipt.code)
      put_receipt(edit bytes, receipt)
    }
  }

  bytes
}

fn put_ticket(edit bytes: List<u8>, ticket: Ticket) {
  claim bytes == old bytes + ticket_bytes(ticket)

  bytes.push(u8(ticket.place))
  bytes.put_be64(ticket.run)
  bytes.put_be64(u64(ticket.time))
}

fn put_memory(edit bytes: List<u8>, memory: Memory) {
  claim bytes == old bytes + memory_bytes(memory)

  bytes.put_be64(u64(memory.turn))
  bytes.put_be64(u64(memory.age))
}

fn put_order(edit bytes: List<u8>, order: Order) {
  claim bytes == old bytes + order_bytes(order)

  bytes.put_be64(order.command)
  bytes.put_be64(order.run)
  bytes.put_be16(if order.scope is :block(place) { u16(place + 1) } else { 0 })
  bytes.put_be64(u64(order.level))
}

fn put_gossip(edit bytes: List<u8>, gossip: Gossip) {
  claim bytes == old bytes + gossip_bytes(gossip)

  bytes.put_be64(gossip.from_run)
  bytes.put_be64(gossip.for_run)
  bytes.put_be64(u64(gossip.pauses.ring))
  put_levels(edit bytes, gossip.pauses.blocks)
}

fn put_levels(edit bytes: List<u8>, levels: Levels) {
  claim bytes == old bytes + levels_bytes(levels)

  for level in levels { bytes.put_be64(u64(level)) }
}

fn put_receipt(edit bytes: List<u8>, receipt: Receipt) {
  claim bytes == old bytes + receipt_bytes(receipt)

  bytes.put_be64(receipt.command)
  bytes.put_be64(receipt.run)
  bytes.put_be64(u64(receipt.level))
  bytes.push(u8(Int(receipt.storage)))
}

fn decode(bytes: [u8]) -> Envelope {
  claim every sent: Envelope {
    if bytes == envelope_bytes(sent) { succeeds and result == sent }
  }

  var input = cursor.new(bytes)
  if input.u8() != version { fail Rejection.malformed }
  fingerprint = input.be64()
  sender = input.u8()
  code = input.u8()
  kind = Kind.all.first_where(each => each.code == code) else fail Rejection.malformed
  message: Message = match kind {
    :token => :token(read_count(edit input))
    :request => :request(read_count(edit input), read_ticket(edit input), none)
    :long_request =>
      :request(read_count(edit input), read_ticket(edit input), read_span(edit input))
    :promise => :promise(read_ticket(edit input))
    :watering => :watering(read_count(edit input), read_span(edit input))
    :release => :release(read_ticket(edit input))
    :call => :call(read_memory(edit input), read_ticket(edit input), input.u8() != 0)
    :answer => :answer(read_memory(edit input), read_ticket(edit input))
    :lapsed => :lapsed(read_count(edit input), read_ticket(edit input))
    :hold => :hold(read_count(edit input))
    :notice => :notice
    :hello => :hello
    :present => :present
    :shut => :shut(read_count(edit input))
    :order => :order(read_order(edit input))
    :gossip => :gossip(read_gossip(edit input))
    :receipt => :receipt(read_receipt(edit input))
  }

  if not input.is_at_end() { fail Rejection.malformed }
  Envelope { fingerprint, sender, message }
}

fn read_count(edit input: cursor.Cursor) -> Size {
  claim every sent: Size {
    if (old input.rest).starts_with(count_bytes(sent)) {
      succeeds and result == sent and old input.rest == count_bytes(sent) + input.rest
    }
  }

  Size.of(input.be64()) else fail Rejection.malformed
}

fn read_span(edit input: cursor.Cursor) -> Span {
  Span.of(input.be32()) else fail Rejection.malformed
}

fn read_ticket(edit input: cursor.Cursor) -> Ticket {
  claim every sent: Ticket {
    if (old input.rest).starts_with(ticket_bytes(sent)) {
      succeeds and result == sent and old input.rest == ticket_bytes(sent) + input.rest
    }
  }

  Ticket { place: input.u8(), run: input.be64(), time: read_count(edit input) }
}

fn read_memory(edit input: cursor.Cursor) -> Memory {
  claim every sent: Memory {
    if (old input.rest).starts_with(memory_bytes(sent)) {
      succeeds and result == sent and old input.rest == memory_bytes(sent) + input.rest
    }
  }

  Memory { turn: read_count(edit input), age: read_count(edit input) }
}

fn read_order(edit input: cursor.Cursor) -> Order {
  claim every sent: Order {
    if (old input.rest).starts_with(order_bytes(sent)) {
      succeeds and result == sent and old input.rest == order_bytes(sent) + input.rest
    }
  }

  Order {
    command: input.be64(),
    run: input.be64(),
    scope: read_scope(edit input),
    level: read_count(edit input),
  }
}

fn read_scope(edit input: cursor.Cursor) -> Scope {
  number = input.be16()
  if number == 0 { :ring } else { :block(Place.of(number - 1) else fail Rejection.malformed) }
}

fn read_gossip(edit input: cursor.Cursor) -> Gossip {
  claim every sent: Gossip {
    if old input.rest == gossip_bytes(sent) {
      succeeds and result == sent and input.rest.is_empty()
    }
  }

  from_run = input.be64()
  for_run = input.be64()
  Gossip {
    from_run,
    for_run,
    pauses: Pauses { ring: read_count(edit input), blocks: read_levels(edit input) },
  }
}

// They fill the rest of the message.
fn read_levels(edit input: cursor.Cursor) -> Levels {
  claim every sent: Levels {
    if old input.rest == levels_bytes(sent) {
      succeeds and result == sent and input.rest.is_empty()
    }
  }

  var levels = List<Level>()
  while not input.is_at_end() and levels.size < max_blocks {
    invariant every sent: Levels {
      if old input.rest == levels_bytes(sent) {
        levels.is_prefix_of(sent) and input.rest == levels_bytes(sent[levels.size..])
      }
    }

    levels.push(read_count(edit input))
  }

  levels
}

fn read_receipt(edit input: cursor.Cursor) -> Receipt {
  claim every sent: Receipt {
    if (old input.rest).starts_with(receipt_bytes(sent)) {
      succeeds and result == sent and old input.rest == receipt_bytes(sent) + input.rest
    }
  }

  command = input.be64()
  run = input.be64()
  level = read_count(edit input)
  storage = Storage.all.get(input.u8()) else fail Rejection.malformed
  Receipt { command, run, level, storage }
}
