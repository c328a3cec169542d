// The grower's side of one order. Like a controller, it's given each reply and the time, and says
// what to send.
//
// It first sends level 0, which changes nothing, to learn each controller's run and level. Once a
// quorum with state files has answered, it picks the order's level, and sends that until it's
// saved.
import ./level { Level, pause_after, pause_ended_by, resume_after }
import ./message { Order, Receipt }
import ./pauses { Scope }
import ./quorum { has_quorum }
import ./ring { Place, Ring, with_drift }
import ./ticket { Time, Uptime }

// This leaves time for the last wait, and to start and end, within twenty.
const timeouts_until_giving_up = 15

pub type Wish = pause | resume

pub type Outcome = confirmed(unanswered: List<Place>) | unconfirmed

// What a command knows of one controller.
pub data Contact {
  run: u64 = 0,
  has_file: Bool = false,  // whether it has said that it has a state file
  obeyed: Level? = none,   // the highest level that it has reported, if it has answered
  saved: Level? = none,    // the highest that it has reported as saved
  sent: Order? = none,     // the last that it was sent
}

fn Contact.hear(edit self, receipt: Receipt) {
  Receipt { run, level, storage, .. } = receipt
  @run = run
  @obeyed = max(@obeyed else level, level)
  if storage is not :no_file { @has_file = true }
  if storage is :saved { @saved = max(@saved else level, level) }
}

fn Contact.has_obeyed(self, level: Level) -> Bool { @obeyed is some(highest) and highest >= level }

fn Contact.has_saved(self, level: Level) -> Bool { @saved is some(highest) and highest >= level }

pub type Command {
  pub readonly ring: Ring,
  id: u64,
  pub readonly scope: Scope,
  pub readonly wish: Wish,
  pub readonly date: Moment,             // when it was given, by the grower's machine
  pub readonly contacts: List<Contact>,  // by place
  pub readonly goal: Level? = none,
  pub readonly saved_at: Time? = none,  // when a quorum was known to have saved the goal
  resend_at: Time = 0,
}
  claim @contacts.size == @ring.blocks.size
  claim if @goal is some(goal) {
    (goal % 2 == 1) == (@wish is :pause) and has_quorum(@contacts, contact => contact.has_file)
  }
  claim if @saved_at is not none {
    @goal is some(goal) and has_quorum(@contacts, contact => reaches(contact.saved, goal))
  }
  claim every method except [hear] {
    identical(self, Command { ..old self, contacts: @contacts, resend_at: @resend_at })
      and every place, contact in @contacts {
        contact == Contact { ..(old @contacts)[place], sent: contact.sent }
      }
  }

spec fn reaches(reported: Level?, level: Int) -> Bool {
  reported is some(highest) and highest >= level
}

// Each millisecond since 1970 has a level for a pause, and then one for the resume that ends it.
spec fn is_older(level: Int, date_ms: Int) -> Bool { level <= 2 * date_ms }

// Its clock starts at 0. `id` has to differ from that of every other command.
pub fn Command.new(ring: Ring, id: u64, scope: Scope, wish: Wish, date: Moment) -> Command {
  claim result.date == date
  claim result.goal is none
    and every contact in result.contacts { not contact.has_file and contact.saved is none }

  Command { ring, id, scope, wish, date, contacts: List.filled(ring.size(), Contact {}) }
}

pub fn Command.hear(edit self, place: Place, receipt: Receipt, now: Uptime) {
  // Only a controller's own receipt for this command counts, and only if it says that it has saved.
  claim every other, contact in @contacts {
    contact.saved == (old @contacts)[other].saved
      or (other == place
        and receipt.command == @id
        and receipt.storage is :saved
        and contact.saved == receipt.level)
  }

  claim every other, contact in @contacts {
    contact.has_file == (old @contacts)[other].has_file
      or (other == place and receipt.command == @id and receipt.storage is not :no_file)
  }

  claim if receipt.command == @id { reaches(@contacts[place].obeyed, receipt.level) }
  claim if old @goal is not none { @goal == old @goal }

  // An order is below none that it has heard of. A pause is also above the resume of any of them.
  claim if old @goal is none and @goal is some(goal) {
    every contact in @contacts {
      if contact.obeyed is some(level) {
        if @wish is :pause { goal > level + level % 2 } else { goal >= level }
      }
    }
  }

  // A pause is above any order that's older than its date, heard of or not. And if those that it
  // has heard of are older, so is this one, a millisecond later.
  claim if old @goal is none and @goal is some(goal) {
    has_heard_only_older = every contact in @contacts {
      if contact.obeyed is some(level) { is_older(level, @date.ms()) }
    }

    (if @wish is :pause { not is_older(goal, @date.ms()) })
      and if has_heard_only_older { is_older(goal, @date.ms() + 1) }
  }

  claim @saved_at == old @saved_at or @saved_at == now

  if receipt.command != @id { return }
  @contacts[place].hear(receipt)
  if @goal is none and has_quorum(@contacts, contact => contact.has_file) {
    highest = @contacts.filter_map(contact => contact.obeyed).max() else panic("one has answered")
    @goal = if @wish is :pause { pause_after(highest, @date) } else { resume_after(highest) }
  }

  if @saved_at is none and @goal is some(goal) and is_saved_by_quorum(@contacts, goal) {
    @saved_at = now
  }
}

fn is_saved_by_quorum(contacts: [Contact], level: Level) -> Bool {
  has_quorum(contacts, contact => contact.has_saved(level))
}

// A new resume isn't sent until a quorum has saved the pause that it ends. So any later command
// hears of that pause, even if it misses the resume, and can get above them both.
fn Command.level_to_send(self) -> Level {
  goal = @goal else return 0
  pause = pause_ended_by(goal) else return goal
  is_new = @contacts.all(contact => contact.obeyed != goal)
  if is_new and not is_saved_by_quorum(@contacts, pause) { pause } else { goal }
}

// Returns what's due to be sent, and to whom. An order is repeated until its receipt says that it's
// saved.
pub fn Command.take_orders(edit self, now: Uptime) -> List<(Place, Order)> {
  // It changes nothing until a quorum with state files has answered.
  claim every sent in result {
    sent.1.scope == @scope
      and (sent.1.level == 0 or has_quorum(@contacts, contact => contact.has_file))
  }

  is_resending = now >= @resend_at
  if is_resending { @resend_at = now + @ring.resend_interval() }
  level = @level_to_send()
  var orders = List<(Place, Order)>()
  for place, edit contact in @contacts {
    order = Order { command: @id, run: contact.run, scope: @scope, level }
    is_done = @goal is some(goal) and contact.has_saved(goal)
    if not is_done and (is_resending or contact.sent != order) {
      contact.sent = order
      orders.push((place, order))
    }
  }

  orders
}

// Returns when there's next something to do, unless a receipt comes first.
pub fn Command.wake_at(self) -> Time { min(@resend_at, @ends_at()) }

// Returns none until the command is over.
pub fn Command.outcome(self, now: Uptime) -> Outcome? {
  // An order is confirmed only if everyone has saved it, or a quorum had two timeouts ago.
  claim if result is some(:confirmed(_)) {
    @goal is some(goal)
      and (@contacts.all(contact => reaches(contact.saved, goal))
        or (has_quorum(@contacts, contact => reaches(contact.saved, goal))
          and @saved_at is some(time)
          and now > time + 2 * @ring.timeout))
  }

  if @goal is some(goal) and @contacts.all(contact => contact.has_saved(goal)) {
    return :confirmed([])
  }

  if now < @ends_at() { return none }
  (some(level), some(_)) = (@goal, @saved_at) else return :unconfirmed
  places: List<Place> = List.filled_by(@ring.size(), place => place)
  :confirmed(places.filter(place => not @contacts[place].has_obeyed(level)))
}

// A block that hasn't saved the pause could open on promises from before the quorum did, for up to
// a timeout. The second timeout is because a slow controller needs two round trips.
fn Command.ends_at(self) -> Time {
  if @saved_at is some(time) {
    time + with_drift(2 * @ring.timeout)
  } else {
    timeouts_until_giving_up * @ring.timeout
  }
}
