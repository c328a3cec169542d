// Connects a controller to its UDP socket, its clock, its state file and its output.
import addr
import error
import net
import serving
import settings
import tasks
import ./backlog { Backlog }
import ./config { Config }
import ./controller { Controller }
import ./message { Message }
import ./ring { Place, Span }
import ./saver { Saves }
import ./state_file
import ./status
import ./ticket { Time }
import ./wire { Envelope, max_datagram_size }

// A send only waits if the system's buffer is full. Losing the message is better than falling
// behind.
const send_limit = 20ms

// How long a controller that's stopped waits for its state file.
const last_save_limit = 2s

type Server {
  config: Config,
  key: settings.Secret,
  socket: net.Socket,
  started: MonotonicTime,
  controller: Controller,
  backlog: Backlog = Backlog(),
  ignored: status.Ignored = status.Ignored {},
  rival: addr.Endpoint? = none,        // whose message last made the controller hold off
  opened_on: Moment = Moment.epoch(),  // the date of the valve's last `open` line
}
  claim every method { @started == old @started }

// Serves until SIGTERM or Ctrl-C.
pub fn run(
  take config: Config,
  place: Place,
  take key: settings.Secret,
  state_path: Path?,
  own_lease: Span?,
) {
  // These claims say that the controller is used as installation.stet uses one.
  //
  // Each start needs its own run number, so all 64 bits are drawn afresh.
  claim before Controller.new(_, _, run_id, _, _) {
    last Random.bytes(8) returned drawn and drawn.be64(0) == run_id
  }

  claim before Controller.new(ring, own_place, _, _, lease) {
    ring == config.ring and own_place == place and lease == own_lease and not Controller.new called
  }

  // Its clock starts once it has the address, which the block's last controller must have given up.
  claim before Server.now(server) {
    net.listen_udp returned _ and after net.listen_udp returned _ {
      any Clock.monotonic returned reading { reading == server.started }
    }
  }

  // It hears only what was signed with the key, and as its own ring's only if the files match.
  claim before wire.open(used_key, _) { used_key == key.expose().bytes }
  claim before Controller.receive(_, sender, message, now) {
    is_current(now)
      and last wire.open returned heard
      and heard == Envelope { fingerprint: config.fingerprint, sender, message }
  }

  claim before Controller.receive_from_other_ring(_, message, now) {
    is_current(now) and last wire.open returned heard and heard.message == message
  }

  claim before Controller.tick(_, now) { is_current(now) }
  claim before Controller.stop(_, now) { is_current(now) }

  // Nothing is signed but what the controller said, under its own place.
  claim before wire.seal(_, envelope) {
    envelope.fingerprint == config.fingerprint
      and envelope.sender == place
      and (is_action(envelope.message)
        or is_reply(envelope.message)
        or is_receipt(envelope.message))
  }

  // A bad state file is refused even if the address is taken.
  if state_path is some(path) { _ = state_file.open(path, config, place) }

  address = config.addresses[place]
  _serving = serving.begin()
  socket = net.listen_udp(address.host, address.port)

  // Only now has the block's last controller certainly finished with the file.
  file: state_file.StateFile? = if state_path is some(path) {
    state_file.open(path, config, place)
  } else {
    none
  }

  run_id = Random.bytes(8).be64(0) else panic("there are 8 bytes")
  controller = Controller(config.ring, place, run_id, file?.state(), own_lease)
  var server = Server { config, key, socket, started: Clock.monotonic(), controller }
  server.print(server.date_of(0), "listening")
  with Saves = saver.Tray() {
    tasks.cancel_when(() => server.serve_until_stopped(), () => saver.run(file))
  }
}

// The clock was read after the last datagram came. A promise that was timed from an earlier reading
// could run out before the lease does.
spec fn is_current(now: Time) -> Bool {
  last Server.now returned now and after Udp.receive returned _ { Server.now called }
}

spec fn is_action(message: Message) -> Bool {
  last Controller.take_actions returned actions
    and any action in actions { action.message() == message }
}

spec fn is_reply(message: Message) -> Bool {
  last Controller.receive_from_other_ring returned reply and reply == message
}

spec fn is_receipt(message: Message) -> Bool {
  last Controller.receipt returned receipt and message == :receipt(receipt)
}

// Leases are timed by the monotonic clock, so setting the date can't affect them.
fn Server.now(self) -> Time {
  claim last Clock.monotonic returned reading and result == (reading - @started).ms()

  (Clock.monotonic() - @started).ms()
}

fn Server.serve_until_stopped(edit self) {
  tasks.cancel_when(() => @serve(), () => { _ = Signal.wait_for_term() })
  @controller.stop(@now())
  @perform_actions()
  tasks.limit_waits(last_save_limit, () => {
    @keep_saving()
    while @is_saving() and saver.wait_for_end() { @keep_saving() }
  })
}

fn Server.serve(edit self) {
  // A flood can't keep the controller from ending its lease, or from saying so.
  claim before Udp.receive(_, _, _) {
    after Udp.receive returned _ { Controller.tick called and Server.perform_actions called }
  }

  while not tasks.is_canceled() {
    @keep_saving()
    wait = Duration.from_ms(max(@controller.wake_at() - @now(), 1))
    var datagram = List<u8>()
    received = tasks.limit_waits(wait, () => @receive(edit datagram))
    @controller.tick(@now())
    @backlog.note_waking(@config.ring, @now())
    match received {
      :ok(_, sender) => @handle_datagram(datagram, sender)
      :refused | :timed_out | :canceled => {}
      :closed | :malformed => fail error.other("the socket failed")
    }

    @perform_actions()
  }
}

// The end of a save cancels the wait.
fn Server.receive(self, edit datagram: List<u8>) -> Udp.receive {
  if not @is_saving() {
    return Udp.receive(@socket, edit datagram, max_datagram_size)
  }

  tasks.cancel_when(
    () => Udp.receive(@socket, edit datagram, max_datagram_size),
    () => { _ = saver.wait_for_end() },
  )
}

fn Server.is_saving(self) -> Bool { @controller.keeper.saving is not none }

fn Server.keep_saving(edit self) {
  if not @controller.keeper.has_file { return }
  if Saves.take_outcome() is some(is_saved) { @controller.end_save(is_saved, @now()) }
  if @controller.begin_save(@now()) is some(state) { Saves.begin(state) }
}

fn Server.handle_datagram(edit self, datagram: [u8], peer: net.Peer) {
  if status.is_request(datagram) {
    report = status.report(@controller, @ignored, @rival, @now())
    @reply(peer, report.first_bytes(datagram.size))
    return
  }

  Envelope { fingerprint, sender, message } = wire.open(@key.expose(), datagram) catch e {
    match e {
      :bad_signature => @ignored.unsigned += 1
      :malformed => @ignored.other_ring += 1
    }

    return
  }

  ring = @controller.ring
  if fingerprint == @config.fingerprint and sender < ring.size() and message.fits(ring) {
    if @backlog.is_stale(message, @now()) { return }
    @controller.receive(sender, message, @now())
    if message is :order(order) {
      // A paused valve's line is printed before the command hears back.
      @perform_actions()
      @reply(peer, @seal(:receipt(@controller.receipt(order))))
    }
  } else {
    @ignored.other_ring += 1
    held_until = @controller.truce.held_until
    reply = @controller.receive_from_other_ring(message, @now())
    if @controller.truce.held_until > held_until { @rival = peer.endpoint() }
    if reply is some(news) { @reply(peer, @seal(news)) }
  }
}

fn Server.perform_actions(edit self) {
  for action in @controller.take_actions() {
    match action {
      :send(to, message) => @send(to, @seal(message))
      :broadcast(message) => {
        datagram = @seal(message)
        for to in 0..@config.ring.size() { @send(to, datagram) }
      }
      // A Time is rounded down, which could date an opening before the last holder's shutting.
      :valve_opened(turn, at) => {
        @opened_on = @date_of(at + 1)
        @print(@opened_on, "valve open, turn {turn}")
      }
      // It may have shut in the millisecond that it opened, or the date may have been set back.
      :valve_shut(turn, at) => @print(max(@date_of(at), @opened_on), "valve shut, turn {turn}")
    }
  }
}

fn Server.seal(self, message: Message) -> List<u8> {
  envelope = Envelope { fingerprint: @config.fingerprint, sender: @controller.place, message }
  wire.seal(@key.expose(), envelope)
}

// A send that fails is one more lost message, which the protocol allows for. But SIGTERM mustn't
// cancel one, since the controller won't be there to say it again.
fn Server.send(self, to: Place, datagram: [u8]) {
  address = @config.addresses[to]
  _ = tasks.uncanceled(send_limit, () => Udp.send(@socket, address.host, address.port, datagram))
}

fn Server.reply(self, peer: net.Peer, datagram: [u8]) {
  _ = tasks.uncanceled(send_limit, () => Udp.reply(@socket, peer, datagram))
}

// A line is dated by when its event happened, which is earlier than now if the process was held up.
// It's never later than now, or a shutting could be dated after the next holder's opening.
fn Server.date_of(self, at: Time) -> Moment {
  ago = Clock.monotonic() - (@started + Duration.from_ms(at))
  Clock.now() - max(ago, 0s)
}

fn Server.print(self, date: Moment, event: Str) {
  Console.print("{date} {@config.ring.blocks[@controller.place].name}: {event}")
}
