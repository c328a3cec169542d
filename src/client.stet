// The grower's commands, which ask a controller for its status or give the ring an order.
import error
import net
import printf
import queue
import settings
import tasks
import ./command { Command, Outcome, Wish }
import ./config { Config }
import ./pauses { Scope }
import ./ring { Place }
import ./status
import ./wire { Envelope }

const attempts = 5

// A write only waits if the system's buffer is full, and the order is sent again anyway.
const write_limit = 1ms

pub fn print_status(address: settings.Peer, timeout: Duration) {
  :ok(socket) =
    Udp.connect(address.host, address.port) else fail error.other("can't reach the controller")
  for _ in 0..attempts {
    _ = Udp.write(socket, status.request())
    var reply = List<u8>()
    if tasks.limit_waits(timeout, () => Udp.receive(socket, edit reply, status.request_size))
        is :ok(_, _) {
      // A reply isn't signed, so it mustn't be able to control the terminal.
      for line in reply.utf8_lossy().lines() { Console.print(printf.replace_control_chars(line)) }
      return
    }
  }

  fail error.other("the controller didn't answer")
}

pub fn give_order(config: Config, key: settings.Secret, scope: Scope, wish: Wish) -> Outcome {
  // So it can't pass for a controller in the safety proof.
  claim before wire.seal(_, envelope) { envelope.message is :order(_) }

  var sockets = List<net.Socket?>()
  for address in config.addresses { sockets.push(connect(address)) }
  id = Random.bytes(8).be64(0) else panic("there are 8 bytes")
  var command = Command(config.ring, id, scope, wish, Clock.now())
  queue.Queue<(Place, List<u8>)>.new(sockets.size).with_handle(
    inbox => tasks.cancel_when(
      () => exchange(edit command, config, key, sockets, () => queue.pop(inbox)),
      () => {
        _ = tasks.map_index(sockets.size, max_tasks: sockets.size, place => {
          if sockets[place] is some(socket) {
            while receive(socket) is some(datagram) and queue.put(inbox, (place, datagram)) {}
          }
        })
      },
    )
  )
}

// Returns none if there's no route to the controller, which then counts as not answering.
fn connect(address: settings.Peer) -> net.Socket? {
  match Udp.connect(address.host, address.port) {
    :ok(socket) => socket
    :too_many => fail error.other("can't open a socket for every controller")
    else => none
  }
}

// Returns none once it's canceled.
fn receive(socket: net.Socket) -> List<u8>? {
  loop {
    var datagram = List<u8>()
    match Udp.receive(socket, edit datagram, wire.receipt_size) {
      :ok(_, _) => return datagram
      :refused => {}  // The controller is dead, but may yet start.
      :closed | :timed_out | :canceled | :malformed => return none
    }
  }
}

fn exchange(
  edit command: Command,
  config: Config,
  key: settings.Secret,
  sockets: [net.Socket?],
  next_datagram: fn() -> tasks.Next<(Place, List<u8>)>,
) -> Outcome {
  started = Clock.monotonic()
  loop {
    now = (Clock.monotonic() - started).ms()
    if command.outcome(now) is some(outcome) { return outcome }
    for (place, order) in command.take_orders(now) {
      socket = sockets[place] else continue
      envelope = Envelope { fingerprint: config.fingerprint, sender: 0, message: :order(order) }
      datagram = wire.seal(key.expose(), envelope)
      _ = tasks.limit_waits(write_limit, () => Udp.write(socket, datagram))
    }

    wait = Duration.from_ms(command.wake_at() - now)
    :ok((place, datagram)) = tasks.limit_waits(wait, next_datagram) else continue
    Envelope { fingerprint, sender, message } = wire.open(key.expose(), datagram) catch _ {
      continue
    }

    if fingerprint == config.fingerprint and sender == place and message is :receipt(receipt) {
      command.hear(place, receipt, (Clock.monotonic() - started).ms())
    }
  }
}
