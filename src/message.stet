// What controllers say to each other.
import ./ring { Span }
import ./ticket { Ticket }

// Turns are numbered from 1, and go around the ring, so each belongs to just one block.
pub type Turn = Size

pub type Message =
  | token(Turn)                       // The turn before this one is over, and its valve is shut.
  | request(Turn, Ticket)             // The turn's owner asks for the pump.
  | promise(Ticket)                   // The sender has promised the pump for this request.
  | watering(turn: Turn, left: Span)  // The turn's valve is open, for this much longer.
  | release(Ticket)                   // The sender's valve is shut, and it gives its promises back.
