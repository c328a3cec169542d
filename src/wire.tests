import codec

const key = "a key for the tests"

const sample: Envelope = Envelope {
  fingerprint: 0x0102030405060708,
  sender: 2,
  message: :request(9, Ticket { place: 2, run: 0xaabb, time: 0x1234 }, none),
}

fn signed(bytes: [u8]) -> List<u8> { concat([bytes, sha256.hmac(key, bytes).to_send()]) }

test "every message reads back" (envelope: Envelope) {
  expect open(key, seal(key, envelope)) == envelope
}

test "every message fits what its receiver reads" (envelope: Envelope) {
  size = seal(key, envelope).size
  expect size <= sealed_size(longest_message) <= max_datagram_size
  if envelope.message is :receipt(_) { expect size == receipt_size }
}

expect (receipt_size, sealed_size(longest_message), max_datagram_size) == (68, 2115, 2200)

test "the layout is the one in PROTOCOL.md" {
  fields = ["01", "0102030405060708", "02", "02", "0000000000000009"]
  ticket_fields = ["02", "000000000000aabb", "0000000000001234"]
  expect codec.hex(encode(sample)) == fields.join("") + ticket_fields.join("")

  long = Envelope {
    ..sample,
    message: :request(9, Ticket { place: 2, run: 0xaabb, time: 0x1234 }, 0x5678),
  }

  expect codec.hex(encode(long))
    == fields[..3].join("") + "11" + fields[4] + ticket_fields.join("") + "00005678"
}

test "another key, a changed bit or a missing end is rejected" {
  datagram = seal(key, sample)
  expect open("some other key here", datagram) fails :bad_signature
  for at in 0..datagram.size {
    var changed = copy datagram
    changed[at] ^= 1
    expect open(key, changed) fails :bad_signature
    expect open(key, datagram[..at]) fails :bad_signature
  }
}

test "a signed datagram that isn't a message is rejected" {
  bytes = encode(sample)
  expect open(key, signed(bytes + [0])) fails :malformed
  for size in 0..bytes.size { expect open(key, signed(bytes[..size])) fails :malformed }

  // The version, the kind, and the top bytes of the turn and the time.
  for at in [0, 10, 11, 28] {
    var changed = copy bytes
    changed[at] = 0xff
    expect open(key, signed(changed)) fails :malformed
  }
}
