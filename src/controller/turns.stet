// How a controller follows the token, and which turn watered last.
part of controller

fn Controller.has_token(self) -> Bool {
  @token.stage is :passed and owner(@ring, @token.turn) == @place
}

fn Controller.sent_token(self) -> Bool {
  @token.stage is :passed and owner(@ring, @token.turn - 1) == @place
}

// A token that's relayed to a controller that has just started may be from a holder that was
// stopped a while ago, and whose notice ended then.
fn Controller.hear_token(edit self, sender: Place, turn: Turn, now: Time) {
  is_relayed = owner(@ring, turn) != (sender + 1) % @ring.size()
  if is_relayed and now < @ring.timeout { @truce.doubt_token() }
  @token.hear_passed(turn, now)
}

// The others pass it on too, in case its sender has died or can't reach its owner.
fn Controller.resend_token(edit self, now: Time) {
  if not @token.is_worth_sending(@ring, now) { return }
  token = Message.token(@token.turn)
  if @sent_token() {
    @broadcast(token, now)
  } else {
    @actions.push(:send(owner(@ring, @token.turn), token))
  }
}

// If the ring forgot the turn that's in this state file, the holder has to hear of it while its
// valve is open. At the handover, it would pass for the last to water.
fn Controller.hear_watering(edit self, sender: Place, turn: Turn, left: Span, now: Time) {
  if @token.stage is :remembered and turn < @token.last_watered {
    @actions.push(:send(sender, :answer(@token.memory(now), @valve.request(now))))
  }

  @token.hear_watering(@ring, turn, left, now)

  // Its calls would tell the others that the valve has shut.
  if @activity is :calling(_) and @token.time_left(now) is not none { @activity = :waiting }
}

// A higher turn usually watered later. But if a quorum forgot the turn and began again from 1, the
// higher number is the stale one. The block that watered last can tell, from the age, and it then
// gives its own turn a number that's higher still.
fn Controller.hear_memory(edit self, memory: Memory, now: Time) {
  if memory.turn <= @token.last_watered { return }
  own = @token.memory(now)
  @token.hear_used(memory, now)
  if @valve.is_open(now) {
    @renumber_open_valve(now)
  } else if @own_turn == own.turn and memory.age > with_drift(own.age + @ring.timeout) {
    turn = @token.next_turn(@ring, @place)
    @own_turn = turn
    @token.hear_used(Memory { turn, age: own.age }, now)
  }
}

// An open valve is the latest to water, so a higher turn is stale, whichever message brought it.
fn Controller.renumber_open_valve(edit self, now: Time) {
  if not @valve.is_open(now) or @token.last_watered <= @held_turn() { return }
  turn = @token.next_turn(@ring, @place)
  @own_turn = turn
  @token.hear_watering(@ring, turn, @lease_end() - now, now)
}

// The ticket's sender may be out of the holder's reach, so tell it who is watering, or last did.
fn Controller.bring_up_to_date(edit self, ticket: Ticket, now: Time) {
  news: Message = if @token.time_left(now) is some(left) {
    :watering(@token.turn, left)
  } else {
    :answer(@token.memory(now), ticket)
  }

  @actions.push(:send(ticket.place, news))
}

// Returns how much longer a valve of this ring is open, or none if none is known to be.
fn Controller.lease_left(self, now: Time) -> Span? {
  if @valve.is_open(now) { @lease_end() - now } else { @token.time_left(now) }
}
