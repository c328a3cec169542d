// The grower's status request, and its reply. Both are plain text.
import ./ring { Place, Ring }

// A request is padded with spaces to this size, and no reply is longer. Otherwise a forged sender
// could use the controllers to flood someone else.
pub const request_size = 512

pub fn request() -> Text { "status".pad_end(request_size) }

pub fn is_request(datagram: [u8]) -> Bool {
  datagram.size >= request_size and datagram.trim() == "status"
}

pub fn report(ring: Ring, place: Place) -> Text {
  block = ring.blocks[place]
  """
    block: {block.name} ({place + 1} of {ring.size()})
    lease: {Duration.from_ms(block.lease)}

    """
}
