// The grower's status request, and its reply. Both are plain text.
import addr
import ./controller { Controller }
import ./level { is_pause }
import ./ticket { Time }
import ./token { owner }

// A request is padded with spaces, and its reply is no longer. Otherwise a forged sender could use
// the controllers to flood someone else.
const min_request_size = 512

// This is enough for the longest report.
pub const request_size = 640

pub fn request() -> Text { "status".pad_end(request_size) }

pub fn is_request(datagram: [u8]) -> Bool {
  claim never panics
  claim if result { datagram.size >= min_request_size }

  datagram.size >= min_request_size and datagram.trim() == "status"
}

// Counts of the datagrams that were ignored since the start. They show a grower which setting
// differs.
pub data Ignored { unsigned: Int = 0, other_ring: Int = 0 }

// `rival` is the controller with another ring file that last made this one hold off.
pub fn report(controller: Controller, ignored: Ignored, rival: addr.Endpoint?, now: Time) -> Text {
  block = controller.ring.blocks[controller.place]
  """
    block: {block.name} ({controller.place + 1} of {controller.ring.size()})
    lease: {describe_lease(controller)}
    valve: {describe_valve(controller, rival, now)}
    token: {describe_token(controller, now)}
    pump: {describe_promise(controller, now)}
    ignored: {ignored.unsigned} without the key, {ignored.other_ring} from another ring file
    paused: {describe_pauses(controller)}

    """
}

fn describe_lease(controller: Controller) -> Text {
  in_file = Duration.from_ms(controller.ring.blocks[controller.place].lease)
  own = controller.valve.own_lease else return "{in_file}"
  "{Duration.from_ms(own)} (ring file {in_file})"
}

fn describe_valve(controller: Controller, rival: addr.Endpoint?, now: Time) -> Text {
  if controller.valve.lease_end is some(end) and controller.valve.is_open(now) {
    "open for {Duration.from_ms(end - now)} more"
  } else if controller.truce.is_held(now) and rival is some(address) {
    "shut, holding off for another ring file at {address}"
  } else if controller.activity is :calling(_) | :asking(_) {
    "shut, until a quorum promises the pump"
  } else {
    "shut"
  }
}

fn describe_token(controller: Controller, now: Time) -> Text {
  token = controller.token
  name = controller.ring.blocks[owner(controller.ring, token.turn)].name
  match token.stage {
    :unknown => "not seen since this controller started"
    :remembered => "turn {token.turn}, last held by {name}"
    :passed => "turn {token.turn}, passed to {name}"
    :claimed => "turn {token.turn}, claimed by {name}"
    :opened(shuts_at) if now < shuts_at => "turn {token.turn}, held by {name}"
    :opened(_) if is_pause(controller.pauses.ring) => "turn {token.turn}, last held by {name}"
    :opened(_) => "turn {token.turn}, overdue from {name}"
  }
}

fn describe_promise(controller: Controller, now: Time) -> Text {
  voter = controller.voter
  if not voter.is_bound(now) { return "not promised" }
  left = Duration.from_ms(voter.bound_until - now)
  request = voter.promised else return "may be in use by an unknown holder for {left} more"
  "promised to {controller.ring.blocks[request.place].name} for up to {left} more"
}

fn describe_pauses(controller: Controller) -> Text {
  pauses = controller.pauses
  is_own = is_pause(pauses.blocks[controller.place])
  others = pauses.blocks.count(is_pause) - if is_own { 1 } else { 0 }
  "ring {yes_or_no(is_pause(pauses.ring))}, this block {yes_or_no(is_own)}, other blocks {others}"
}

fn yes_or_no(answer: Bool) -> Str {
  if answer { "yes" } else { "no" }
}
