// These tests run the real main as north, in a ring of three. The test plays east, datagram by
// datagram, and south is dead. So north can only water with east's promise.
import server/scenarios {
  Checkpoint, checkpoint, kill, power_loss, send_sigterm, start, udp_connect_to, udp_listen_at,
  wait, write_bytes, write_bytes_until,
}
import ./main as program
import ./ticket { Ticket }

with scenarios

const key = "a-key-for-the-tests"

const ring_file = `{"margin_seconds": 1, "timeout_seconds": 2, "blocks": [`
  + `{"name": "north", "address": "127.0.0.1:8090", "lease_seconds": 2},`
  + `{"name": "east", "address": "127.0.0.1:8091", "lease_seconds": 3},`
  + `{"name": "south", "address": "127.0.0.1:8092", "lease_seconds": 1}]}`

data East { fingerprint: u64 }

// Runs a scene from when north first calls the ring.
fn with_north(scene: fn(East)) {
  scenarios.run(
    program.main,
    settings: ["RING_KEY={key}", "--ring", "ring.json", "--block", "north"],
    files: [("ring.json", ring_file)],
    () => {
      udp_listen_at("east", 8091)
      udp_connect_to("east", 8090)
      scene(East { fingerprint: next_envelope().fingerprint })
    },
  )
}

fn next_envelope() -> Envelope { wire.open(key, write_bytes("east", [], 30s).bytes()) }

fn send_datagram(datagram: [u8]) { _ = write_bytes("east", datagram, 1ms) }

fn East.seal(self, message: Message) -> List<u8> {
  wire.seal(key, Envelope { fingerprint: @fingerprint, sender: 1, message })
}

fn East.send(self, message: Message) { send_datagram(@seal(message)) }

// Answers north's calls until it asks for the pump, and returns that request.
fn East.wait_for_request(self) -> Ticket {
  for _ in 0..1000 {
    match next_envelope().message {
      :call(memory, call, _) => @send(:answer(memory, call))
      :request(_, request) => return request
      else => {}
    }
  }

  panic("north never asked for the pump")
}

// Returns whether this datagram makes north open its valve.
fn opens_valve(datagram: [u8]) -> Bool {
  since = checkpoint()
  send_datagram(datagram)
  wait(10ms)
  since.output().contains("valve open")
}

test "a promise from before a restart doesn't open the valve, and a new one does" {
  with_north(east => {
    // By the restarted clock, this request will seem to be new.
    wait(10s)
    earlier = east.wait_for_request()
    if each(false, true) { power_loss() } else { send_sigterm() }
    start([])

    request = east.wait_for_request()
    expect request.time < earlier.time
    expect not opens_valve(east.seal(:promise(earlier)))
    expect opens_valve(east.seal(:promise(request)))
  })
}
