// These tests run the real main as north, in a ring of three. The test plays east, datagram by
// datagram, and south is dead. So north can only water with east's promise.
import sha256
import server/scenarios {
  Checkpoint, checkpoint, main_host, move_clock, power_loss, run_command, send_sigterm, start,
  udp_connect_to, udp_listen_at, wait, write_bytes,
}
import ./machines { key, valve_changes, with_north }
import ./message { Order }
import ./ring_json { Entry, RingJson }
import ./ticket { Ticket }

with scenarios

// North's lease ends just after a resend, so a controller that oversleeps is noticed.
const ring_file: RingJson = RingJson {
  blocks: [
    Entry { name: "north", address: "127.0.0.1:8090", lease: "2.01" },
    Entry { name: "east", address: "127.0.0.1:8091", lease: "3" },
    Entry { name: "south", address: "127.0.0.1:8092", lease: "1" },
  ],
  margin: "1",
  timeout: "2",
}

data East { fingerprint: u64 }

// Runs a scene from when north first calls the ring.
fn playing_east(scene: fn(East)) {
  with_north(ring_file, () => {
    udp_listen_at("east", 8091)
    udp_connect_to("east", 8090)
    scene(East { fingerprint: next_envelope().fingerprint })
  })
}

fn next_envelope() -> Envelope { wire.open(key, write_bytes("east", [], 30s).bytes()) }

fn send_datagram(datagram: [u8]) { _ = write_bytes("east", datagram, 1ms) }

fn East.seal(self, message: Message) -> List<u8> {
  wire.seal(key, Envelope { fingerprint: @fingerprint, sender: 1, message })
}

fn East.send(self, message: Message) { send_datagram(@seal(message)) }

// Answers north's calls until it asks for the pump, and returns that request.
fn East.wait_for_request(self) -> Ticket {
  for _ in 0..1000 {
    match next_envelope().message {
      :call(memory, call, _) => @send(:answer(memory, call))
      :request(_, request, _) => return request
      else => {}
    }
  }

  panic("north never asked for the pump")
}

// Returns whether this datagram makes north open its valve.
fn opens_valve(datagram: [u8]) -> Bool {
  since = checkpoint()
  send_datagram(datagram)
  wait(10ms)
  since.output().contains("valve open")
}

test "a promise from before a restart doesn't open the valve, and a new one does" {
  playing_east(east => {
    // By the restarted clock, this request will seem to be new.
    wait(10s)
    earlier = east.wait_for_request()
    if each(false, true) { power_loss() } else { send_sigterm() }
    start([])

    request = east.wait_for_request()
    expect request.time < earlier.time
    expect not opens_valve(east.seal(:promise(earlier)))
    expect opens_valve(east.seal(:promise(request)))
  })
}

test "only a promise with the ring's key and file, from one of its blocks, opens the valve" {
  playing_east(east => {
    promise = Message.promise(east.wait_for_request())
    genuine = Envelope { fingerprint: east.fingerprint, sender: 1, message: promise }
    unsigned = east.seal(promise)[..28]
    var next_version = copy unsigned
    next_version[0] = 2
    next_version.extend(sha256.hmac(key, next_version).to_send())
    impostors: List<List<u8>> = [
      copy unsigned,
      wire.seal("not-the-key-of-this-ring", genuine),
      wire.seal(key, Envelope { ..genuine, fingerprint: east.fingerprint ^ 1 }),
      wire.seal(key, Envelope { ..genuine, sender: 3 }),
      next_version,
    ]

    for impostor in impostors { expect not opens_valve(impostor) }
    expect opens_valve(wire.seal(key, genuine))
    expect run_command("--ring ring.json --block north --status").stdout
      .contains("\nignored: 2 without the key, 3 from another ring file\n")
  })
}

fn exact_date_of(since: Checkpoint, event: Str) -> Moment {
  valve_changes(since).first_where(change => change.event.contains(event))?.at
    else panic("it wasn't printed")
}

// In whole milliseconds, since a scene's dates have made-up microseconds.
fn date_of(since: Checkpoint, event: Str) -> Int { exact_date_of(since, event).ms() }

test "the valve's lines have their true dates, and its controller notices when the lease ends" {
  playing_east(east => {
    promise = east.seal(:promise(east.wait_for_request()))
    wait(130ms)
    since = checkpoint()
    promised_at = Clock.now().ms()
    expect opens_valve(promise)
    expect date_of(since, "valve open") == promised_at

    // A steady stream of junk mustn't keep the controller from its timers.
    is_flooded = each(false, true)
    while not since.output().contains("valve shut") {
      expect Clock.now().ms() <= promised_at + 2011
      if is_flooded { send_datagram("junk") }
      wait(1ms)
    }

    expect date_of(since, "valve shut") == promised_at + 2010
  })
}

test "a line that's printed late, after a freeze, has its true date" {
  playing_east(east => {
    since = checkpoint()
    expect opens_valve(east.seal(:promise(east.wait_for_request())))
    main_host().pause(10s)
    wait(11s)
    expect date_of(since, "valve shut") == date_of(since, "valve open") + 2010
  })
}

type Ending = lease | pause | stop

// If a line were dated after it's printed, the next holder's opening could be dated before it.
test "however and whenever a valve shuts, its lines are dated in order, and never ahead" {
  playing_east(east => {
    request = east.wait_for_request()
    since = checkpoint()
    ending = each(Ending.all)
    open_for = each(0ms, 1ms, 500ms)
    set_back = if open_for == 0ms { 0s } else { each(0s, 1h) }

    // What's sent while north is held up is all read in one millisecond.
    main_host().pause(5ms)
    east.send(:promise(request))
    if open_for > 0ms { wait(4ms + open_for) }
    move_clock(-set_back)
    match ending {
      :lease => wait(3s)
      :pause => east.send(:order(Order { command: 1, run: request.run, scope: :ring, level: 1 }))
      :stop => {
        if open_for == 0ms { wait(4ms) }
        send_sigterm()
      }
    }

    while not since.output().contains("valve shut") { wait(1ms) }
    expect exact_date_of(since, "valve open") <= exact_date_of(since, "valve shut")
    expect date_of(since, "valve shut") <= (Clock.now() + set_back).ms()
  })
}

// Returns what north has sent that east hasn't read yet.
fn unread_messages() -> List<Message> {
  var messages = List<Message>()
  loop {
    datagram = write_bytes("east", [], 100ms).bytes()
    if datagram.is_empty() { return messages }
    messages.push(wire.open(key, datagram).message)
  }
}

test "SIGTERM hands the token on, even if it comes just as the lease ends" {
  playing_east(east => {
    expect opens_valve(east.seal(:promise(east.wait_for_request())))

    // The signal is waiting when north next runs, before the lease's end or after it.
    main_host().pause(each(1s, 1999ms, 2s, 2001ms, 3s))
    send_sigterm()
    var sent = unread_messages()
    sent.dedup()  // A resend of the token may fall due too.
    expect sent.last_items(2) is [:release(_), :token(2)]
  })
}
