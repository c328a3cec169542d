// The grower's side of one order. Like a controller, it's given each reply and the time, and says
// what to send.
//
// It first sends level 0, which changes nothing, to learn each controller's run and level. Once a
// quorum with state files has answered, it picks the order's level, and sends that until it's
// saved.
import ./level { Level, pause_after, pause_ended_by, resume_after }
import ./message { Order, Receipt }
import ./pauses { Scope }
import ./quorum { has_quorum }
import ./ring { Place, Ring, with_drift }
import ./ticket { Time, Uptime }

// This leaves time for the last wait, and to start and end, within twenty.
const timeouts_until_giving_up = 15

pub type Wish = pause | resume

pub type Outcome = confirmed(unanswered: List<Place>) | unconfirmed

pub type Command {
  pub readonly ring: Ring,
  id: u64,
  pub readonly scope: Scope,
  pub readonly wish: Wish,
  pub readonly date: Moment,  // when it was given, by the grower's machine
  runs: List<u64>,            // by place, as are the other lists
  // The highest level that each controller has reported, or -1. The second leaves out the reports
  // of those with no state file, and the third those of a level that wasn't saved yet.
  pub readonly obeyed: List<Int>,
  pub readonly obeyed_with_file: List<Int>,
  pub readonly saved: List<Int>,
  pub readonly goal: Level? = none,
  pub readonly saved_at: Time? = none,  // when a quorum was known to have saved the goal
  sent: List<Order?>,
  resend_at: Time = 0,
}
  claim @obeyed.size == @obeyed_with_file.size == @saved.size == @ring.blocks.size
  claim if @goal is some(goal) {
    (goal % 2 == 1) == (@wish is :pause) and has_quorum(@obeyed_with_file, each => each >= 0)
  }
  claim if @saved_at is not none {
    @goal is some(goal) and has_quorum(@saved, each => each >= goal)
  }
  claim every method except [hear] {
    identical(self, Command { ..old self, sent: @sent, resend_at: @resend_at })
  }

// Its clock starts at 0. `id` has to differ from that of every other command.
pub fn Command.new(ring: Ring, id: u64, scope: Scope, wish: Wish, date: Moment) -> Command {
  claim result.date == date
  claim result.goal is none and every level in result.obeyed_with_file + result.saved { level < 0 }

  unheard = List.filled(ring.size(), -1)
  Command {
    ring,
    id,
    scope,
    wish,
    date,
    runs: List.filled(ring.size(), 0),
    obeyed: unheard,
    obeyed_with_file: unheard,
    saved: unheard,
    sent: List.filled(ring.size(), none),
  }
}

pub fn Command.hear(edit self, place: Place, receipt: Receipt, now: Uptime) {
  // Only a controller's own receipt for this command counts, and only if it says that it has saved.
  claim every other, level in @saved {
    level == (old @saved)[other]
      or (other == place
        and receipt.command == @id
        and receipt.storage is :saved
        and level == receipt.level)
  }

  claim every other, level in @obeyed_with_file {
    level == (old @obeyed_with_file)[other]
      or (other == place and receipt.command == @id and receipt.storage is not :no_file)
  }

  claim if receipt.command == @id { @obeyed[place] >= receipt.level }
  claim if old @goal is not none { @goal == old @goal }

  // An order is below none that it has heard of. A pause is also above the resume of any of them.
  claim if old @goal is none and @goal is some(goal) {
    every level in @obeyed {
      if @wish is :pause { goal > level + level % 2 } else { goal >= level }
    }
  }

  // A pause is above any order that's older than its date, heard of or not. And if those that it
  // has heard of are older, so is this one, a millisecond later.
  claim if old @goal is none and @goal is some(goal) {
    (if @wish is :pause { not is_older(goal, @date.ms()) })
      and if @obeyed.all(level => is_older(level, @date.ms())) { is_older(goal, @date.ms() + 1) }
  }

  claim @saved_at == old @saved_at or @saved_at == now

  if receipt.command != @id { return }
  level = receipt.level
  @runs[place] = receipt.run
  @obeyed[place] = max(@obeyed[place], level)
  if receipt.storage is not :no_file {
    @obeyed_with_file[place] = max(@obeyed_with_file[place], level)
  }

  if receipt.storage is :saved { @saved[place] = max(@saved[place], level) }

  if @goal is none and has_quorum(@obeyed_with_file, each => each >= 0) {
    highest = @obeyed.max() else panic("a ring isn't empty")
    @goal = if @wish is :pause { pause_after(highest, @date) } else { resume_after(highest) }
  }

  if @saved_at is none and @goal is some(goal) and has_quorum(@saved, each => each >= goal) {
    @saved_at = now
  }
}

// Each millisecond since 1970 has a level for a pause, and then one for the resume that ends it.
spec fn is_older(level: Int, date_ms: Int) -> Bool { level <= 2 * date_ms }

// A new resume isn't sent until a quorum has saved the pause that it ends. So any later command
// hears of that pause, even if it misses the resume, and can get above them both.
fn Command.level_to_send(self) -> Level {
  goal = @goal else return 0
  pause = pause_ended_by(goal) else return goal
  if @obeyed.has(goal) or has_quorum(@saved, each => each >= pause) { goal } else { pause }
}

// Returns what's due to be sent, and to whom. An order is repeated until its receipt says that it's
// saved.
pub fn Command.take_orders(edit self, now: Uptime) -> List<(Place, Order)> {
  // It changes nothing until a quorum with state files has answered.
  claim every sent in result {
    sent.1.scope == @scope
      and (sent.1.level == 0 or has_quorum(@obeyed_with_file, each => each >= 0))
  }

  is_resending = now >= @resend_at
  if is_resending { @resend_at = now + @ring.resend_interval() }
  level = @level_to_send()
  var orders = List<(Place, Order)>()
  for place in 0..@ring.size() {
    order = Order { command: @id, run: @runs[place], scope: @scope, level }
    is_done = @goal is some(goal) and @saved[place] >= goal
    if not is_done and (is_resending or @sent[place] != order) {
      @sent[place] = order
      orders.push((place, order))
    }
  }

  orders
}

// Returns when there's next something to do, unless a receipt comes first.
pub fn Command.wake_at(self) -> Time { min(@resend_at, @ends_at()) }

// Returns none until the command is over.
pub fn Command.outcome(self, now: Uptime) -> Outcome? {
  // An order is confirmed only if everyone has saved it, or a quorum had two timeouts ago.
  claim if result is some(:confirmed(_)) {
    @goal is some(goal)
      and (@saved.all(level => level >= goal)
        or (has_quorum(@saved, each => each >= goal)
          and @saved_at is some(time)
          and now > time + 2 * @ring.timeout))
  }

  if @goal is some(goal) and @saved.all(level => level >= goal) { return :confirmed([]) }
  if now < @ends_at() { return none }
  (some(level), some(_)) = (@goal, @saved_at) else return :unconfirmed
  places: List<Place> = List.filled_by(@ring.size(), place => place)
  :confirmed(places.filter(place => @obeyed[place] < level))
}

// A block that hasn't saved the pause could open on promises from before the quorum did, for up to
// a timeout. The second timeout is because a slow controller needs two round trips.
fn Command.ends_at(self) -> Time {
  if @saved_at is some(time) {
    time + with_drift(2 * @ring.timeout)
  } else {
    timeouts_until_giving_up * @ring.timeout
  }
}
