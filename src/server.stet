// One controller's UDP server.
import error
import net
import serving
import tasks
import ./config { Config }
import ./ring { Place }
import ./status

const max_datagram_size = 1024

// Serves until SIGTERM or Ctrl-C.
pub fn run(config: Config, place: Place) {
  address = config.addresses[place]
  _serving = serving.begin()
  socket = net.listen_udp(address.host, address.port)
  Console.line("{config.ring.blocks[place].name} is listening")
  tasks.cancel_when(() => serve(socket, config, place), () => { _ = Signal.wait_for_term() })
}

fn serve(socket: net.Socket, config: Config, place: Place) {
  while not tasks.is_canceled() {
    var datagram = List<u8>()
    match Udp.receive(socket, edit datagram, max_datagram_size) {
      :ok(_, sender) => if status.is_request(datagram) {
        _ = Udp.reply(socket, sender, status.report(config.ring, place))
      }
      :refused | :timed_out | :canceled => {}
      :closed | :malformed => fail error.other("the socket failed")
    }
  }
}
