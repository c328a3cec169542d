// Asks a controller for its status, for the grower.
import error
import printf
import settings
import tasks
import ./status

const attempts = 5

pub fn print_status(address: settings.Peer, timeout: Duration) {
  :ok(socket) =
    Udp.connect(address.host, address.port) else fail error.other("can't reach the controller")
  for _ in 0..attempts {
    _ = Udp.write(socket, status.request())
    var reply = List<u8>()
    if tasks.limit_waits(timeout, () => Udp.receive(socket, edit reply, status.request_size))
        is :ok(_, _) {
      // A reply isn't signed, so it mustn't be able to control the terminal.
      for line in reply.utf8_lossy().lines() { Console.print(printf.replace_control_chars(line)) }
      return
    }
  }

  fail error.other("the controller didn't answer")
}
